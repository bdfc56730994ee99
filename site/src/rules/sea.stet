// Everything that's in the sea, and all that can happen to it.
import ./floe { Floe }
import ./polygon { Point }

// The sea always moves on by this many seconds at a time, so it acts alike on every screen.
pub const tick = 1.0 / 60.0

pub type Sea {
  pub readonly floes: List<Floe> = [],
  // The meters from the middle to either side of what can be seen.
  pub half_width: F64,
  next_id: Int = 0,
}

pub fn Sea.new(half_width: F64) -> Sea { Sea { half_width } }

pub fn Sea.add_ice(edit self, outline: [Point]) {
  @floes.push(Floe(@next_id, outline, floe.weigh(outline)))
  @next_id += 1
}

pub fn Sea.step(edit self) {
  for edit ice in @floes {
    ice.feel_forces([], tick)
    keep_in_sight(edit ice, @half_width)
    ice.motion.advance(tick)
  }
}

// A current carries strays back. It pushes at the center of weight, so it never tips anything.
fn keep_in_sight(edit ice: Floe, half_width: F64) {
  bounds = polygon.bounds(ice.outline())
  beyond = max(bounds.high.x - half_width, 0.0) - max(-half_width - bounds.low.x, 0.0)
  ice.motion.velocity.x -= beyond.clamp(-3.0, 3.0) * tick
}
