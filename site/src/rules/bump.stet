// Keeps pieces of ice out of each other.
import ./floe { Floe }
import ./polygon { Point, Segment }

// Outlines are checked for overlap at points this many meters apart.
const spacing = 0.25

// Ice is slippery, but has enough friction for one piece to rest on another.
const friction = 0.15

// A spot on the edge of one floe that's `depth` inside another, and the way out.
data Contact { intruder: Int, host: Int, spot: Point, way_out: Point, depth: F64 }

pub fn resolve(edit floes: List<Floe>) {
  found = contacts(floes)

  // Each push upsets the others a little, so it takes a few rounds for them to agree.
  for _ in 0..5 {
    for contact in found { push_apart(edit floes, contact) }
  }
}

fn push_apart(edit floes: List<Floe>, contact: Contact) {
  Contact { intruder, host, spot, way_out, depth } = contact
  velocity = floes[intruder].velocity_at(spot) - floes[host].velocity_at(spot)
  shortfall = min(depth * 8.0, 1.5) - velocity.dot(way_out)
  if shortfall <= 0.0 { return }
  sideways = way_out.perpendicular()
  press = shortfall / (floes[intruder].give(way_out, spot) + floes[host].give(way_out, spot))
  rub = velocity.dot(sideways)
    / (floes[intruder].give(sideways, spot) + floes[host].give(sideways, spot))
  impulse = way_out * press - sideways * rub.clamp(-friction * press, friction * press)
  floes[intruder].push(impulse, spot)
  floes[host].push(-impulse, spot)
}

fn contacts(floes: [Floe]) -> List<Contact> {
  outlines = floes.map(ice => ice.outline())
  bounds = outlines.map(outline => polygon.bounds(outline))
  var found = List<Contact>()
  for intruder, outline in outlines {
    for host, other in outlines {
      if host == intruder or not bounds[host].meets(bounds[intruder]) { continue }
      for side in polygon.edges(outline) {
        for step in side.parts(spacing) {
          spot = step.from
          if not (bounds[host].has(spot) and polygon.contains(other, spot)) { continue }
          wall = facing_wall(other, step) else continue
          found.push(Contact {
            intruder,
            host,
            spot,
            way_out: wall.outward(),
            depth: wall.distance(spot),
          })
        }
      }
    }
  }

  found
}

// The edge of an outline that `step` came in by. One that faces the same way as the step can be
// nearer, as when two level tops meet, but would push one floe up over the other.
fn facing_wall(outline: [Point], step: Segment) -> Segment? {
  polygon.edges(outline)
    .filter(wall => wall.outward().dot(step.outward()) < 0.5)
    .min_by(wall => wall.distance(step.from).ordered_bits())
}

// Raises a new outline until it's clear of the ice that's already there.
pub fn raise_clear(outline: [Point], floes: [Floe]) -> List<Point> {
  others = floes.map(ice => ice.outline())
  var raised: List<Point> = outline
  while others.any(other => polygon.overlap(raised, other)) {
    for edit corner in raised { corner.y -= 0.2 }
  }

  raised
}
