// The buttons that act on the chosen floe, and those for the page as a whole.
import icons { Icon }
import ../bay
import ../commands { run }
import ../play

pub view Actions() {
  live has_no_ice = bay.sea.floes.is_empty()

  <div class="actions">
    <div role="group" aria-label="The ice">
      <button class="small" disabled={@has_no_ice} on.click={run(:dunk)}>"Dunk"</button>
      <button class="small" disabled={@has_no_ice} on.click={run(:roll)}>"Roll"</button>
      <button class="small" disabled={@has_no_ice} on.click={run(:split)}>"Split"</button>
      <button class="small" disabled={@has_no_ice} on.click={run(:melt)}>"Melt"</button>
    </div>
    <div>
      <button class="small" aria-pressed={play.shows_physics} on.click={run(:physics)}>
        "Physics"
      </button>
      <button
        class="small icon units"
        aria-label="Units"
        aria-describedby="units"
        on.click={run(:units)}
      >
        <span id="units">{play.units.symbol}</span>
      </button>
      <button
        class="small icon"
        aria-label="Undo"
        disabled={not bay.can_undo}
        on.click={run(:undo)}
      >
        <Icon name={icons.undo_2}/>
      </button>
      <button
        class="small icon"
        aria-label="Redo"
        disabled={not bay.can_redo}
        on.click={run(:redo)}
      >
        <Icon name={icons.redo_2}/>
      </button>
      <button class="small icon how" aria-label="How it works" on.click={run(:help)}>"?"</button>
    </div>
  </div>
}
