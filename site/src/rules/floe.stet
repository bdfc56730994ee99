// One piece of ice, and how it moves.
import ./polygon { Point, is_possible_length, is_possible_speed, point, turn }
import ./water { gravity }

// Weights are whole kilograms.
pub type Weight = Int where 1 <= it <= 1_000_000_000

// Drag is a rate for each second, with one part that's constant and one that grows with speed.
const drift_drag = 0.7
const plunge_drag = 0.45
const roll_drag = 0.4
const whirl_drag = 0.7

// `at` is the ice's center of weight. Angles are clockwise, in radians.
pub data Motion { at: Point, angle: F64 = 0.0, velocity: Point = point(0.0, 0.0), spin: F64 = 0.0 }

// Something that rests on the ice.
pub data Load { kilograms: F64, at: Point }

// The one load that acts as all of these do together.
pub fn combined(loads: [Load]) -> Load {
  var kilograms = 0.0, moment = point(0.0, 0.0)
  for load in loads {
    kilograms += load.kilograms
    moment += load.at * load.kilograms
  }

  Load { kilograms, at: moment / kilograms }
}

pub type Floe {
  pub readonly id: Int,
  pub readonly weight: Weight,
  // The outline before it's turned, around its center of weight.
  pub readonly shape: List<Point>,
  bare_inertia: F64,
  // These include what the ice is carrying, so that a push from other ice has to move that too.
  pub readonly mass: F64,
  inertia: F64,
  pub motion: Motion,
}

pub spec fn total_weight(floes: [Floe]) -> Int { floes.sum(ice => ice.weight) }

// Whether these are the same pieces of ice, however they've moved.
pub spec fn are_same_ice(now: [Floe], before: [Floe]) -> Bool {
  now.size == before.size and every at in 0..now.size {
    now[at].id == before[at].id
      and now[at].weight == before[at].weight
      and identical(now[at].shape, before[at].shape)
  }
}

// Whether these pieces of ice are in the same places, whatever their speeds.
pub spec fn lie_alike(now: [Floe], before: [Floe]) -> Bool {
  are_same_ice(now, before) and every at in 0..now.size {
    identical(now[at].motion.at, before[at].motion.at)
      and identical(now[at].motion.angle, before[at].motion.angle)
  }
}

// Whether an outline is too small or too thin to be a piece of its own.
pub fn is_crumb(outline: [Point]) -> Bool {
  area = polygon.area(outline)
  not (area >= 0.12 and area >= 0.06 * polygon.perimeter(outline))
}

fn kilograms_of(outline: [Point]) -> F64 {
  polygon.area(outline) * water.slab_thickness * water.ice_density
}

pub fn weigh(outline: [Point]) -> Weight {
  Weight(kilograms_of(outline).round().to_int_clamped(1, 1_000_000_000))
}

pub fn Floe.new(id: Int, outline: [Point], weight: Weight) -> Floe {
  claim result.id == id and result.weight == weight

  center = polygon.centroid(outline) else panic("a floe needs an outline with some area")
  shaped(id, weight, outline.map(corner => corner - center), Motion { at: center })
}

fn shaped(id: Int, weight: Weight, take shape: List<Point>, motion: Motion) -> Floe {
  inertia = F64(weight) * polygon.spread(shape)
  Floe { id, weight, shape, bare_inertia: inertia, mass: F64(weight), inertia, motion }
}

// What's kept of a floe from one visit to the next.
pub data KeptFloe { id: Int, weight: Weight, shape: List<Point>, motion: Motion }

pub fn Floe.kept(self) -> KeptFloe {
  KeptFloe { id: @id, weight: @weight, shape: @shape, motion: @motion }
}

pub fn KeptFloe.floe(self) -> Floe { shaped(@id, @weight, @shape, @motion) }

// Whether drawing, slicing and floating could have left a floe like this.
pub fn KeptFloe.is_sound(self) -> Bool {
  center = polygon.centroid(@shape) else return false

  // Each slice rounds off up to half a kilogram, and moving an outline shifts its area by a hair.
  weighs_right = F64(@weight).is_near(kilograms_of(@shape), 0.01 * F64(@weight))
  weighs_right
    and not is_crumb(@shape.map(corner => corner * 1.001))
    and center.length() < 0.001
    and @shape.all(corner => is_possible_length(corner.length()))
    and not polygon.crosses_itself(@shape)
    and is_possible_length(@motion.at.length())
    and is_possible_speed(@motion.velocity.length())
    and is_possible_speed(@motion.spin)
    and @motion.angle.abs() <= 1e9
}

pub fn Floe.to_world(self, spot: Point) -> Point { @motion.at + spot.rotate(turn(@motion.angle)) }

pub fn Floe.to_local(self, spot: Point) -> Point {
  (spot - @motion.at).rotate(turn(-@motion.angle))
}

// The outline as it lies in the sea now.
pub fn Floe.outline(self) -> List<Point> {
  rotation = turn(@motion.angle)
  @shape.map(corner => @motion.at + corner.rotate(rotation))
}

pub fn Floe.contains(self, spot: Point) -> Bool { polygon.contains(@shape, @to_local(spot)) }

pub fn Floe.lift(self) -> water.Lift? { water.lift(@outline()) }

// How much of the ice is under water, from 0 to 1.
pub fn Floe.wet_share(self) -> F64 {
  polygon.area(water.underwater(@outline())) / polygon.area(@shape)
}

pub fn Floe.velocity_at(self, spot: Point) -> Point {
  @motion.velocity + (spot - @motion.at).perpendicular() * @motion.spin
}

// Gives the ice a sudden push, in kilogram meters a second.
pub fn Floe.push(edit self, impulse: Point, spot: Point) {
  @motion.velocity += impulse / @mass
  @motion.spin += (spot - @motion.at).cross(impulse) / @inertia
}

// The speed that a push of 1 gives to `spot`, in the direction of that push.
pub fn Floe.give(self, direction: Point, spot: Point) -> F64 {
  lever = (spot - @motion.at).cross(direction)
  1.0 / @mass + lever * lever / @inertia
}

// Speeds the ice up by its weight, its loads and its lift, and slows it by the water's drag.
pub fn Floe.feel_forces(edit self, loads: [Load], seconds: F64) {
  // The only lift that it feels is that of its own outline, as it lies in the sea now.
  claim identical(
    @motion,
    (old self).motion_under(water.lift((old self).outline()), loads, seconds),
  )
  claim identical(self, Floe { ..old self, motion: @motion, mass: @mass, inertia: @inertia })

  @mass = F64(@weight) + loads.sum(load => load.kilograms)
  @inertia =
    @bare_inertia + loads.sum(load => load.kilograms * (load.at - @motion.at).length_squared())
  var torque = loads.sum(load => load.kilograms * (load.at.x - @motion.at.x)), displaced = 0.0
  if @lift() is some(lift) {
    displaced = lift.kilograms
    torque -= lift.kilograms * (lift.center.x - @motion.at.x)
  }

  @motion.velocity.y += gravity * (@mass - displaced) / @mass * seconds
  @motion.spin += gravity * torque / @inertia * seconds
  @motion = dragged(@motion, displaced / @mass * seconds)
}

// Newton's law, for a floe's weight, its loads and the lift on the part that's underwater.
pub spec fn Floe.motion_under(self, lift: water.Lift?, loads: [Load], seconds: F64) -> Motion {
  mass = F64(@weight) + loads.sum(load => load.kilograms)
  inertia =
    @bare_inertia + loads.sum(load => load.kilograms * (load.at - @motion.at).length_squared())
  tipping = loads.sum(load => load.kilograms * (load.at.x - @motion.at.x))
  (displaced, torque) = match lift {
    some(found) => (found.kilograms, tipping - found.kilograms * (found.center.x - @motion.at.x))
    none => (0.0, tipping)
  }

  velocity =
    point(@motion.velocity.x, @motion.velocity.y + 9.81 * (mass - displaced) / mass * seconds)
  spin = @motion.spin + 9.81 * torque / inertia * seconds
  dragged(Motion { ..@motion, velocity, spin }, displaced / mass * seconds)
}

// With no lift, ice falls freely, and no drag holds it back.
pub proof fn falls_in_the_air(ice: Floe, seconds: F64) {
  require ice.motion.velocity.x.abs() <= 100.0 and ice.motion.velocity.y.abs() <= 100.0
  require 0.001 <= seconds <= 1.0

  falling = ice.motion_under(none, [], seconds).velocity.y
  claim (falling - (ice.motion.velocity.y + 9.81 * seconds)).abs() <= 1e-9
}

// Still ice starts to rise if it displaces more than it weighs, and to sink if less.
pub proof fn rises_by_its_lift(ice: Floe, lift: water.Lift, seconds: F64) {
  require ice.motion.velocity.x == 0.0 and ice.motion.velocity.y == 0.0
  require 0.001 <= seconds <= 1.0 and 0.0 <= lift.kilograms <= 2.0 * F64(ice.weight)

  falling = ice.motion_under(lift, [], seconds).velocity.y
  claim if lift.kilograms >= 1.001 * F64(ice.weight) { falling < 0.0 }
  claim if lift.kilograms <= 0.999 * F64(ice.weight) { falling > 0.0 }
}

// Dividing by the drag can't overshoot and turn the ice back, as subtracting it could.
fn dragged(motion: Motion, seconds: F64) -> Motion {
  // Drag only ever slows the ice.
  claim identical(result.at, motion.at) and identical(result.angle, motion.angle)
  claim if 0.0 <= seconds <= 10.0
      and motion.velocity.x.abs() <= 1000.0
      and motion.velocity.y.abs() <= 1000.0 {
    min(motion.velocity.y, 0.0) - 1e-9 <= result.velocity.y <= max(motion.velocity.y, 0.0) + 1e-9
      and min(motion.velocity.x, 0.0) - 1e-9
        <= result.velocity.x
        <= max(motion.velocity.x, 0.0) + 1e-9
  }

  claim if 0.0 <= seconds <= 10.0 and motion.spin.abs() <= 1000.0 {
    min(motion.spin, 0.0) - 1e-9 <= result.spin <= max(motion.spin, 0.0) + 1e-9
  }

  Motion {
    ..motion,
    velocity: motion.velocity
      / (1.0 + (drift_drag + plunge_drag * motion.velocity.length()) * seconds),
    spin: motion.spin / (1.0 + (roll_drag + whirl_drag * motion.spin.abs()) * seconds),
  }
}

pub fn Motion.advance(edit self, seconds: F64) {
  @at += @velocity * seconds
  @angle += @spin * seconds
}
