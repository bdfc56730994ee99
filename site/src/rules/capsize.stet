// Notices when the chosen floe turns over, and cries out.
import ./floe { Floe }
import ./sea { Sea }

const turned_over_degrees = 50.0

// Ice counts as still while it's turning slower than this many radians a second.
const spin_at_rest = 0.01

// It looks ten times in each of the sea's seconds, and a cry lasts for three of them.
const ticks_between_looks = 6
const ticks_in_a_cry = 180

pub type Lookout {
  watched_id: Int? = none,
  // The angle at which the floe was last still. It's none for the rest of a roll.
  upright: F64? = none,
  cry_x: F64? = none,
  ticks_to_next_look: Int = 0,
}

pub fn Lookout.new() -> Lookout { Lookout {} }

pub fn Lookout.step(edit self, sea: Sea) {
  chosen = sea.chosen()
  if chosen?.id != @watched_id { self = Lookout { watched_id: chosen?.id } }
  if @ticks_to_next_look == 0 {
    @cry_x = if chosen is some(ice) and @sees_roll(ice) { ice.motion.at.x } else { none }
    @ticks_to_next_look = if @cry_x is none { ticks_between_looks } else { ticks_in_a_cry }
  }

  @ticks_to_next_look -= 1
}

// How far across the sea the cry is, if there's one about the chosen floe.
pub fn Lookout.cry(self, sea: Sea) -> F64? {
  if sea.chosen()?.id == @watched_id { @cry_x } else { none }
}

// Returns true once for each roll.
fn Lookout.sees_roll(edit self, ice: Floe) -> Bool {
  if ice.motion.spin.abs() < spin_at_rest { @upright = ice.motion.angle }

  upright = @upright else return false
  if (ice.motion.angle - upright).to_degrees().abs() < turned_over_degrees { return false }
  @upright = none
  true
}
