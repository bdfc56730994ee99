// The crosshair that the keys steer, for someone who has no pointer.
import ./bay
import ./gestures
import ./play
import ./rules/polygon { Point, point }

// An arrow key moves it this many meters, or the second with Shift.
const step = 0.1
const stride = 1.0

var steered_to = point(0.0, -3.0)
pub live spot = play.camera.in_sight(@steered_to)

// The arrows work wherever the focus is, apart from the slider. They bring it to the sea, so that
// Space goes there too.
pub fn steer(event: KeyEvent) {
  if event.ctrl or event.alt or event.meta { return }
  direction = match event.key {
    "ArrowLeft" => point(-1.0, 0.0)
    "ArrowRight" => point(1.0, 0.0)
    "ArrowUp" => point(0.0, -1.0)
    "ArrowDown" => point(0.0, 1.0)
    else => return
  }

  event.prevent_default()
  Window.focus("sea")
  move_by(direction * (if event.shift { stride } else { step }))
}

fn move_by(meters: Point) {
  claim bay.timeline.has_as_much_ice_as(old bay.timeline)

  @steered_to = @spot + meters
  gestures.move(:keys, @spot)
  play.note_use()
}

// Space or Enter takes hold, and the next one lets go.
pub fn click(event: KeyEvent) {
  if event.key is not " " | "Enter" { return }
  event.prevent_default()
  if not event.repeat { press_or_release() }
}

fn press_or_release() {
  claim old gestures.gesture is :drawing(_) or bay.timeline.has_as_much_ice_as(old bay.timeline)

  if gestures.gesture is :idle {
    gestures.press(:keys, @spot)
  } else {
    gestures.release(:keys, @spot)
  }
}
