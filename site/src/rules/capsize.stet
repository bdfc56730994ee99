// Notices when a floe turns over.
import ./floe { Floe }

const turned_over_degrees = 50.0
const calm_spin = 0.01

// `upright` is the angle at which the floe was last still. It's none for the rest of a roll.
pub type Lookout { upright: F64? = none }

pub fn Lookout.new() -> Lookout { Lookout {} }

// Returns true once for each roll.
pub fn Lookout.sees_roll(edit self, ice: Floe) -> Bool {
  if ice.motion.spin.abs() < calm_spin { @upright = ice.motion.angle }

  upright = @upright else return false
  if (ice.motion.angle - upright).to_degrees().abs() < turned_over_degrees { return false }
  @upright = none
  true
}
