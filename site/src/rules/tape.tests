// A tape measure for ledges, written from the README's rules. It shares no geometry and no limit
// with the code that finds ledges, so a slip there can't fool it.
import ./floe { Floe }
import ./haul_out { Kind }
import ./polygon { Point, point }
import ./sea { Sea }
import ./walrus { Climb, Walrus }

// This allows for rounding, in meters or degrees.
pub const hair = 1e-6

// Where a floe's corners are in the sea.
pub fn corners_of(ice: Floe) -> List<Point> {
  (sin, cos) = (ice.motion.angle.sin(), ice.motion.angle.cos())
  ice.shape.map(it => ice.motion.at + point(it.x * cos - it.y * sin, it.x * sin + it.y * cos))
}

data Side { from: Point, to: Point, meters: F64, degrees: F64 }

fn sides_of(ice: Floe) -> List<Side> {
  corners = corners_of(ice)
  List.filled_by(corners.size, at => {
    (from, to) = (corners[at], corners[(at + 1) % corners.size])
    degrees = (to.y - from.y).atan2(to.x - from.x).to_degrees().abs()
    Side { from, to, meters: (to - from).length(), degrees }
  })
}

// It's laid round one floe from its first corner, and can see the rest.
pub type Tape { sides: List<Side>, all_ice: List<List<Side>>, pub readonly lap: F64 }

pub fn Tape.new(ice: Floe, floes: [Floe]) -> Tape {
  sides = sides_of(ice)
  Tape { lap: sides.sum(side => side.meters), sides, all_ice: floes.map(sides_of) }
}

pub data Mark { spot: Point, degrees: F64 }

pub fn Tape.mark(self, along: F64) -> Mark {
  var left = along.floor_mod(@lap), at = 0
  while at < @sides.size - 1 and left >= @sides[at].meters {
    left -= @sides[at].meters
    at += 1
  }

  side = @sides[at]
  Mark { spot: side.from + (side.to - side.from) * (left / side.meters), degrees: side.degrees }
}

// Whether there's no ice from 1 cm to 0.7 m above a spot. It looks straight up, and counts edges.
fn Tape.has_headroom(self, spot: Point) -> Bool {
  @all_ice.all(sides => {
    var edges_above = 0
    for side in sides {
      if (side.from.x > spot.x) == (side.to.x > spot.x) { continue }
      rise = (side.to.y - side.from.y) * (spot.x - side.from.x) / (side.to.x - side.from.x)
      height = spot.y - (side.from.y + rise)
      if height >= 0.7 - hair { edges_above += 1 } else if height > 0.01 + hair { return false }
    }

    edges_above % 2 == 0
  })
}

// Whether the ice there is level, no more than awash, and open above.
pub fn Tape.is_ledge(self, along: F64) -> Bool {
  Mark { spot, degrees } = @mark(along)
  degrees <= 12.0 + hair and spot.y <= 0.25 + hair and @has_headroom(spot)
}

// How far the ledge runs on from a place that's on it, to the right if `direction` is 1 and to the
// left if it's -1. It stops looking after `most` meters.
fn Tape.extent(self, along: F64, direction: F64, most: F64) -> F64 {
  var meters = 0.0, stride = 0.05
  while meters < most and stride > hair / 10.0 {
    if @is_ledge(along + direction * (meters + stride)) { meters += stride } else { stride /= 2.0 }
  }

  meters
}

table meters_of(kind: Kind) -> F64 {
  :calf => 1.2
  :cow  => 1.7
  :bull => 2.2
}

// The meters from `from` to `to` that none of the bodies is on. They're in order of their starts.
fn uncovered(from: F64, to: F64, bodies: [(F64, F64)]) -> F64 {
  var free = 0.0, reached = from
  for (tail, head) in bodies {
    free += max(min(tail, to) - reached, 0.0)
    reached = max(reached, head)
  }

  free + max(to - reached, 0.0)
}

// Checks that a climber's ledge is low, level and wide enough.
pub fn check_climb(sea: Sea, climber: Walrus, climb: Climb) {
  (seat, length) = (climb.seat, meters_of(climber.kind))
  measure = Tape(sea.floe(seat.floe) else panic("a climber has ice to climb"), sea.floes)
  outward = if climb.end == :left { -1.0 } else { 1.0 }
  lip = measure.mark(seat.along + outward * length / 2.0).spot
  expect -lip.y <= 0.9 + hair

  // However the ice moves, the climber is never farther from its berth than it may start.
  expect (climber.at.x - measure.mark(seat.along).spot.x).abs() <= 1.5 * length + hair

  // A ledge includes its ends, and a climber's middle can be right on one.
  nearby = [seat.along, seat.along - hair / 2.0, seat.along + hair / 2.0]
  expect nearby.any(along => measure.is_ledge(along))

  // All of the ice that it's to lie on is level, from tail to head.
  for fiftieth in -24..=24 {
    expect measure.mark(seat.along + length * F64(fiftieth) / 50.0).degrees <= 12.0 + hair
  }

  // From here on, meters are counted from the climber's middle.
  var bodies = List<(F64, F64)>()
  for other in sea.walruses {
    berth = other.seat() else continue
    if other.id == climber.id or berth.floe != seat.floe { continue }
    ahead = (berth.along - seat.along).floor_mod(measure.lap)
    half = meters_of(other.kind) / 2.0
    for middle in [ahead, ahead - measure.lap] { bodies.push((middle - half, middle + half)) }
  }

  bodies.sort_with((a, b) => a.0 < b.0)
  enough = length + 2.2 * F64(bodies.size / 2)
  (left, right) =
    (measure.extent(seat.along, -1.0, enough), measure.extent(seat.along, 1.0, enough))
  expect uncovered(-left, right, bodies) >= length - hair

  // It starts from the water beside that lip, and heads for a berth that's all on the ledge.
  if climb.progress > 0.0 { return }
  expect (climber.at.x - lip.x).abs() <= length + hair and climber.at.y <= 0.7
  expect min(left, right) >= length / 2.0 - hair

  // The lip is where the free ledge ends, unless that's nearly under water. What ends it may be a
  // spike's tip, or a wedge so thin that a hair's height is a millimeter along.
  rear = outward * length / 2.0
  expect [1e-5, 0.001].any(past => not measure.is_ledge(seat.along + rear + outward * past))
    or lip.y > 0.19
    or bodies.any(((tail, head)) => tail - 0.02 <= rear <= head + 0.02)
}
