// Whether the sea's clock is running, and how fast.
import ./bay

pub table Speed | label: Str | rate: F64 {
  normal        | "1×"       | 1.0
  fast          | "4×"       | 4.0
  slow          | "¼×"       | 0.25
}

pub var is_paused = false
pub var speed = Speed.normal

// The sea's seconds that pass in each real one.
pub live rate = if @is_paused { 0.0 } else { @speed.rate }

pub fn toggle_pause() { @is_paused = not @is_paused }

pub fn change_speed() { @speed = Speed.all[(Int(@speed) + 1) % Speed.all.size] }

pub fn forward() {
  @is_paused = true
  bay.forward()
}
