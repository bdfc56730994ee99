// A tape measure for ledges, written from the README's rules. It shares no geometry and no limit
// with the code that finds ledges, so a slip there can't fool it.
import ./floe { Floe }
import ./polygon { Point, point }

// This allows for rounding, in meters or degrees.
pub const hair = 1e-6

// Where a floe's corners are in the sea.
pub fn corners_of(ice: Floe) -> List<Point> {
  (sin, cos) = (ice.motion.angle.sin(), ice.motion.angle.cos())
  ice.shape.map(it => ice.motion.at + point(it.x * cos - it.y * sin, it.x * sin + it.y * cos))
}

data Side { from: Point, to: Point, meters: F64, degrees: F64 }

fn sides_of(ice: Floe) -> List<Side> {
  corners = corners_of(ice)
  List.filled_by(corners.size, at => {
    (from, to) = (corners[at], corners[(at + 1) % corners.size])
    degrees = (to.y - from.y).atan2(to.x - from.x).to_degrees().abs()
    Side { from, to, meters: (to - from).length(), degrees }
  })
}

// It's laid round one floe from its first corner, and can see the rest.
pub type Tape { sides: List<Side>, all_ice: List<List<Side>>, pub readonly lap: F64 }

pub fn Tape.new(ice: Floe, floes: [Floe]) -> Tape {
  sides = sides_of(ice)
  Tape { lap: sides.sum(side => side.meters), sides, all_ice: floes.map(sides_of) }
}

pub data Mark { spot: Point, degrees: F64 }

pub fn Tape.mark(self, along: F64) -> Mark {
  var left = along.floor_mod(@lap), at = 0
  while at < @sides.size - 1 and left >= @sides[at].meters {
    left -= @sides[at].meters
    at += 1
  }

  side = @sides[at]
  Mark { spot: side.from + (side.to - side.from) * (left / side.meters), degrees: side.degrees }
}

// Whether there's no ice from 1 cm to 0.7 m above a spot. It looks straight up, and counts edges.
fn Tape.has_headroom(self, spot: Point) -> Bool {
  @all_ice.all(sides => {
    var edges_above = 0
    for side in sides {
      if (side.from.x > spot.x) == (side.to.x > spot.x) { continue }
      rise = (side.to.y - side.from.y) * (spot.x - side.from.x) / (side.to.x - side.from.x)
      height = spot.y - (side.from.y + rise)
      if height >= 0.7 - hair { edges_above += 1 } else if height > 0.01 + hair { return false }
    }

    edges_above % 2 == 0
  })
}

// Whether the ice there is level, no more than awash, and open above.
pub fn Tape.is_ledge(self, along: F64) -> Bool {
  Mark { spot, degrees } = @mark(along)
  degrees <= 12.0 + hair and spot.y <= 0.25 + hair and @has_headroom(spot)
}

// How far the ledge runs on from a place that's on it, to the right if `direction` is 1 and to the
// left if it's -1. It stops looking after `most` meters.
pub fn Tape.run(self, along: F64, direction: F64, most: F64) -> F64 {
  var meters = 0.0, stride = 0.05
  while meters < most and stride > hair / 10.0 {
    if @is_ledge(along + direction * (meters + stride)) { meters += stride } else { stride /= 2.0 }
  }

  meters
}
