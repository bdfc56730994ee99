// Keeps pieces of ice out of each other.
import ./floe { Floe }
import ./polygon { Point, Segment }

// Outlines are checked for overlap at points this many meters apart.
const spacing = 0.25

// Friction slows a piece that's sliding on another, but doesn't hold it still. A small block creeps
// along even a nearly level slab.
const friction = 0.15

// A spot on the edge of one floe that's `depth` inside another, and the way out.
data Contact { intruder: Int, host: Int, spot: Point, way_out: Point, depth: F64 }

pub fn resolve(edit floes: List<Floe>) {
  // A floe never bumps itself.
  claim if old floes.size <= 1 { identical(floes, old floes) }

  found = contacts(floes)

  // Each push upsets the others a little, so it takes a few rounds for them to agree.
  for _ in 0..5 {
    for contact in found { push_apart(edit floes, contact) }
  }
}

fn push_apart(edit floes: List<Floe>, contact: Contact) {
  Contact { intruder, host, spot, way_out, depth } = contact
  velocity = floes[intruder].velocity_at(spot) - floes[host].velocity_at(spot)
  shortfall = min(depth * 8.0, 1.5) - velocity.dot(way_out)
  if shortfall <= 0.0 { return }
  sideways = way_out.perpendicular()
  press = shortfall / (floes[intruder].give(way_out, spot) + floes[host].give(way_out, spot))
  rub = velocity.dot(sideways)
    / (floes[intruder].give(sideways, spot) + floes[host].give(sideways, spot))
  impulse = way_out * press - sideways * rub.clamp(-friction * press, friction * press)
  floes[intruder].push(impulse, spot)
  floes[host].push(-impulse, spot)
}

fn contacts(floes: [Floe]) -> List<Contact> {
  claim if floes.size <= 1 { result.is_empty() }

  outlines = floes.map(ice => ice.outline())
  bounds = outlines.map(outline => polygon.bounds(outline))
  var found = List<Contact>()
  for intruder, outline in outlines {
    for host, other in outlines {
      if host == intruder or not bounds[host].meets(bounds[intruder]) { continue }
      for probe in probes(outline) {
        spot = probe.spot
        if not (bounds[host].has(spot) and polygon.contains(other, spot)) { continue }
        wall = facing_wall(other, probe) else continue
        found.push(Contact {
          intruder,
          host,
          spot,
          way_out: wall.outward(),
          depth: wall.distance(spot),
        })
      }
    }
  }

  found
}

// A spot on an outline, and the way that the ice faces there.
data Probe { spot: Point, facing: Point }

fn probes(outline: [Point]) -> List<Probe> {
  var found = List<Probe>(), before = polygon.edge(outline, outline.size - 1).outward()
  for side in polygon.edges(outline) {
    facing = side.outward()

    // A corner faces between its two edges, so a spike faces the way that it points.
    found.push(Probe { spot: side.from, facing: (before + facing).normalize_or_zero() })
    for step in side.parts(spacing)[1..] { found.push(Probe { spot: step.from, facing }) }
    before = facing
  }

  found
}

// The edge of an outline that a probe came in by. One that faces the same way as the probe can be
// nearer, as when two level tops meet, but would push one floe up over the other.
fn facing_wall(outline: [Point], probe: Probe) -> Segment? {
  walls = polygon.edges(outline).sorted_by(wall => wall.distance(probe.spot).ordered_bits())
  facing = try walls.first_where(wall => wall.outward().dot(probe.facing) < 0.5)

  // The back of a spike faces only the far side of the ice, and mustn't be pushed through to it.
  if facing.distance(probe.spot) > walls[0].distance(probe.spot) + 0.4 { none } else { facing }
}

// Raises a new outline until it's clear of the ice that's already there.
pub fn raise_clear(outline: [Point], floes: [Floe]) -> List<Point> {
  others = floes.map(ice => ice.outline())
  var raised: List<Point> = outline
  while others.any(other => polygon.overlap(raised, other)) {
    for edit corner in raised { corner.y -= 0.2 }
  }

  raised
}
