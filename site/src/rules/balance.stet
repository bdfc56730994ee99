// Works out every way up that a floe could float, by trying it at each angle in turn.
import math { tau }
import ./floe { Load }
import ./polygon { Point, point, turn }
import ./water

const angle_count = 120
const same_way_degrees = 32.0

// The floe held at one angle, and left to find its own depth. `energy` is the height of its
// weight above its lift, in meters. Ice turns toward less of that, as a ball rolls downhill.
pub data Pose { angle: F64, outline: List<Point>, energy: F64 }

// `weight` is all that the water has to hold up, at its place on the shape.
pub fn poses(shape: [Point], weight: Load) -> List<Pose> {
  List.filled_by(angle_count, at => pose(shape, weight, tau * (F64(at) / F64(angle_count) - 0.5)))
}

// The ways up that the floe can rest. Dips that are close together count as one way, the deepest.
pub fn valleys(all: [Pose]) -> List<Pose> {
  found = dips(all)
  found.filter(here => not found.any(other => {
    is_close = (other.angle - here.angle).cos() > same_way_degrees.to_radians().cos()
    is_close
      and (other.energy < here.energy or (other.energy == here.energy and other.angle < here.angle))
  }))
}

// The poses that have less energy than both of their neighbors.
fn dips(all: [Pose]) -> List<Pose> {
  var found = List<Pose>()
  for at, here in all {
    (before, after) = (all[(at + all.size - 1) % all.size], all[(at + 1) % all.size])
    if here.energy < before.energy and here.energy <= after.energy { found.push(here) }
  }

  found
}

fn pose(shape: [Point], weight: Load, angle: F64) -> Pose {
  rotation = turn(angle)
  turned = shape.map(corner => corner.rotate(rotation))
  depth = floating_depth(turned, weight.kilograms)
  outline = lowered(turned, depth)

  // Weighting the lift by its size cancels most of the error that's left in the depth.
  raised =
    water.lift(outline).map(lift => lift.center.y * lift.kilograms / weight.kilograms) else 0.0
  Pose { angle, outline, energy: raised - (weight.at.rotate(rotation).y + depth) }
}

fn lowered(outline: [Point], depth: F64) -> List<Point> {
  outline.map(corner => corner + point(0.0, depth))
}

// How far an outline has to be lowered for its lift to hold up a weight. It's found by halving.
fn floating_depth(outline: [Point], kilograms: F64) -> F64 {
  bounds = polygon.bounds(outline)
  var shallow = -bounds.high.y, deep = -bounds.low.y
  for _ in 0..13 {
    middle = (shallow + deep) / 2.0
    lift = water.lift(lowered(outline, middle))?.kilograms else 0.0
    if lift < kilograms { shallow = middle } else { deep = middle }
  }

  (shallow + deep) / 2.0
}

// The poses of a floe by itself, and with its walruses, supposing that they all held on.
pub data Balance { bare: List<Pose>, laden: List<Pose> }

pub fn of(shape: [Point], ice_kilograms: Int, weight: Load) -> Balance {
  bare = poses(shape, Load { kilograms: F64(ice_kilograms), at: point(0.0, 0.0) })
  Balance { bare, laden: poses(shape, weight) }
}
