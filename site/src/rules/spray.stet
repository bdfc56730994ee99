// Drops of water that fly up wherever something hits the surface. They push nothing.
import ./polygon { Point, Segment, point }
import ./sea { Sea, tick }
import ./water { gravity }

const most_drops = 140

// Anything that crosses the surface slower than this many meters a second makes no splash.
const splashing_speed = 1.6

pub data Drop { at: Point, velocity: Point }

pub type Spray { pub readonly drops: List<Drop> = [], thrown: Int = 0 }

pub fn Spray.new() -> Spray { Spray {} }

pub fn Spray.step(edit self, sea: Sea) {
  for edit drop in @drops {
    drop.velocity.y += gravity * tick
    drop.at += drop.velocity * tick
  }

  @drops.retain(drop => drop.at.y < 0.0)
  surface = Segment { from: point(0.0, 0.0), to: point(1.0, 0.0) }
  for ice in sea.floes {
    for side in polygon.edges(ice.outline()) {
      spot = side.crossing_line(surface) else continue
      @splash(spot.x, ice.velocity_at(spot).length(), side.outward().x)
    }
  }

  for one in sea.walruses {
    if not (0.0 < one.at.y < 0.8) { continue }
    for side in [-1.0, -0.3, 0.3, 1.0] {
      @splash(one.at.x + 0.4 * side * one.length(), one.velocity.y, side)
    }
  }
}

fn Spray.splash(edit self, x: F64, speed: F64, lean: F64) {
  if speed < splashing_speed or @drops.size >= most_drops { return }
  @thrown += 1

  // Sines of a count scatter the drops well enough, and need no random numbers.
  scatter = point((12.9 * F64(@thrown)).sin(), (78.2 * F64(@thrown)).sin())
  heading = point(0.5 * lean, -1.0) + scatter * 0.35
  @drops.push(Drop { at: point(x, 0.0), velocity: heading * min(1.5 + 0.4 * speed, 5.0) })
}

test "a falling block splashes, and a floating one doesn't" {
  var sea = Sea(10.0), spray = Spray(), most = 0
  sea.add_ice(polygon.rectangle(-2.0, -5.0, 4.0, 2.0))
  for _ in 0..600 {
    sea.step()
    spray.step(sea)
    most = max(most, spray.drops.size)
  }

  expect most > 10 and spray.drops.is_empty()
}
