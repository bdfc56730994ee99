// The tools along the bottom of the window.
import icons { Icon }
import ../bay
import ../gestures { Tool }
import ../play
import ../rules/haul_out { Kind }
import ../words
import ./clock { ClockControls }
import ./walruses { Figure }

pub view Dock() {
  <footer class="dock">
    <div class="hints">
      <p class="hint for-keys">
        "Arrows move, and faster with Shift. Space presses, and then lets go."
      </p>
      <p class="hint">{gestures.tool.hint}</p>
    </div>
    <ClockControls/>
    <div class="bar">
      <div class="tools" role="group" aria-label="Tools">
        for tool in Tool.all {
          <button aria-pressed={gestures.tool == tool} on.click={gestures.choose(tool)}>
            match tool {
              :draw => <Icon name={icons.pencil}/>
              :push => <Icon name={icons.hand}/>
              :slice => <Icon name={icons.slice}/>
              :drop => <Icon name={icons.arrow_down_to_line}/>
            }
            {tool.label}
          </button>
        }
      </div>
      <HerdControls/>
    </div>
  </footer>
}

view HerdControls() {
  <div class="herd">
    <div class="kinds" role="group" aria-label="Which walrus">
      for kind in Kind.all {
        <button
          aria-label="A {kind.name}"
          aria-pressed={play.kind == kind}
          on.click={play.choose_kind(kind)}
        >
          <svg viewBox="-58 -62 114 66" width={kind.length / 5} aria-hidden="true">
            <Figure kind={kind}/>
          </svg>
          <small>{words.weight(kind.kilograms, play.units)}</small>
        </button>
      }
    </div>
    <button class="call" on.click={play.call_walrus()}>"Call a walrus"</button>
    <button disabled={bay.sea.walruses.is_empty()} on.click={play.shoo_walruses()}>"Shoo"</button>
  </div>
}
