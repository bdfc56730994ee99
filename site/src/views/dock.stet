// The tools along the bottom of the window.
import icons { Icon }
import ../gestures { Tool }

pub view Dock() {
  <footer class="dock">
    <p class="hint">{gestures.tool.hint}</p>
    <div class="bar">
      <div class="tools" role="group" aria-label="Tools">
        for tool in Tool.all {
          <button aria-pressed={gestures.tool == tool} on.click={gestures.choose(tool)}>
            match tool {
              :draw => <Icon name={icons.pencil}/>
              :push => <Icon name={icons.hand}/>
              :slice => <Icon name={icons.slice}/>
            }
            {tool.label}
          </button>
        }
      </div>
    </div>
  </footer>
}
