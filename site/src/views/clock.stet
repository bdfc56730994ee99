// The controls for the sea's time.
import icons { Icon }
import ../commands { run }
import ../pace

pub view ClockControls() {
  <div class="clock" role="group" aria-label="The clock">
    <button class="pause" on.click={run(:pause)}>
      <Icon name={if pace.is_paused { icons.play } else { icons.pause }}/>
      <span>if pace.is_paused { "Play" } else { "Pause" }</span>
    </button>
    <button class="icon" aria-label="Forward" on.click={run(:forward)}>
      <Icon name={icons.step_forward}/>
    </button>
    <button class="speed" aria-label="Speed" aria-describedby="speed" on.click={run(:speed)}>
      <span id="speed">{pace.speed.label}</span>
    </button>
  </div>
}
