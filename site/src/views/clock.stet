// The controls for the sea's time.
import icons { Icon }
import ../bay
import ../commands { run }
import ../pace
import ../words

pub view ClockControls() {
  live label = if pace.is_paused { "Play" } else { "Pause" }

  <div class="clock dark" role="group" aria-label="The clock">
    <button
      class="icon"
      aria-label="Back"
      disabled={bay.timeline.is_at_start()}
      on.click={run(:back)}
    >
      <Icon name={icons.step_back}/>
    </button>
    <button class="pause" aria-label={@label} on.click={run(:pause)}>
      <Icon name={if pace.is_paused { icons.play } else { icons.pause }}/>
      <span class="word">{@label}</span>
    </button>
    <button class="icon" aria-label="Forward" on.click={run(:forward)}>
      <Icon name={icons.step_forward}/>
    </button>
    <button class="speed" aria-label="Speed" aria-describedby="speed" on.click={run(:speed)}>
      <span class="word">"Speed"</span>
      <strong id="speed">{pace.speed.label}</strong>
    </button>
    <Slider/>
  </div>
}

// Its value is in tenths of a second, up to 0 for the present.
view Slider() {
  live tenths_ago = bay.timeline.tenths_ago()

  // With no range at all, the thumb would sit at the wrong end.
  live range = max(bay.timeline.tenths_recorded(), 1)

  <div class="time">
    <input
      type="range"
      aria-label="Time"
      aria-valuetext={words.time_ago(@tenths_ago)}
      min={-@range}
      max="0"
      value={-@tenths_ago}
      on.input={pace.slide_to(-value)}
      on.keydown={if event.key.starts_with("Arrow") { event.stop_propagation() }}
    />
    <span aria-hidden="true">{words.time_ago(@tenths_ago)}</span>
  </div>
}

// Frames the window whenever the sea isn't running live.
pub view TimeFrame() {
  live is_past = bay.timeline.is_in_the_past()
  label = state_label(pace.is_paused, @is_past) else return

  <div class="time-frame" class.past={@is_past}><strong>{label}</strong></div>
}

table state_label(is_paused: Bool, is_past: Bool) -> Str? {
  false | false => none
  true  | false => "Paused"
  true  | true  => "In the past"
  false | true  => "Replaying"
}
