// Finds the places on the ice where a walrus might lie.
import ./floe { Floe }
import ./haul_out
import ./polygon { Bounds, Point, Segment, point }

// Ice still counts as a ledge with this many meters of water washing over it.
const awash = 0.25

// A walrus doesn't even look at anything steeper than this many degrees.
const cliff = 50.0

// A walrus needs this many meters clear above a ledge. Ice that only skims it doesn't count.
const headroom = 0.7
const skim = 0.01

// The surface is examined in steps of this many meters.
const tread = 0.25

// A stretch of ice that faces the sky, and is either level or sloping for all of its width.
// `start` is the distance round the floe's outline to its left end, and `slope` is its steepest.
pub data Ledge {
  floe: Int,
  start: F64,
  width: F64,
  left: Point,
  right: Point,
  slope: F64,
  lap: F64,
}

pub fn Ledge.is_level(self) -> Bool { @slope <= haul_out.steepest }

pub fn Ledge.centimeters(self) -> Size {
  // It's rounded down.
  claim if 0.0 <= @width <= 1000.0 { F64(result) <= @width * 100.0 < F64(result) + 1.0 }

  Size((@width * 100.0).to_int_clamped(0, 1_000_000))
}

// How far from the left end a place on the floe's outline is, if it's on this ledge.
pub fn Ledge.offset_of(self, along: F64) -> F64? {
  offset = (along - @start).floor_mod(@lap)
  if offset <= @width { offset } else { none }
}

// How far right of the ledge's middle a place on the floe's outline is, by the shorter way round.
pub fn Ledge.past_middle(self, along: F64) -> F64 {
  (along - @start - @width / 2.0 + @lap / 2.0).floor_mod(@lap) - @lap / 2.0
}

// The centimeters of the ledge, rounded up, that are under a body whose middle is at `along`.
pub fn Ledge.part_under(self, along: F64, length: Int) -> Int {
  overlap(@width, @past_middle(along), length)
}

// A ledge is `width` meters wide, and the body's middle is `off` meters from its middle.
fn overlap(width: F64, off: F64, length: Int) -> Int {
  claim result >= 0

  // All of the body counts if it's all on the ledge.
  spec is_small = 0 <= length <= 1000 and 0.0 <= width <= 1000.0 and -1000.0 <= off <= 1000.0
  claim if is_small and off.abs() + F64(length) / 200.0 <= width / 2.0 { result == length }

  spare = (F64(length) - width * 100.0) / 2.0
  off_center = off * 100.0
  overhang = max(spare + off_center, 0.0) + max(spare - off_center, 0.0)
  max(length - overhang.floor().to_int_clamped(), 0)
}

// What remains without some centimeters at each end.
pub fn Ledge.trimmed(self, left: Int, right: Int, floes: [Floe]) -> Ledge {
  if left == 0 and right == 0 { return self }
  ice = floes.first_where(ice => ice.id == @floe) else panic("a ledge is on a floe")
  start = @start + F64(left) / 100.0
  width = max(@width - F64(left + right) / 100.0, 0.0)
  Ledge {
    ..self,
    start,
    width,
    left: polygon.walk(ice.outline(), start).0,
    right: polygon.walk(ice.outline(), start + width).0,
  }
}

data Roof { outline: List<Point>, edges: List<Segment>, bounds: Bounds }

pub fn survey(floes: [Floe]) -> List<Ledge> {
  roofs = floes.map(ice => {
    outline = ice.outline()
    Roof { edges: polygon.edges(outline), bounds: polygon.bounds(outline), outline }
  })

  var ledges = List<Ledge>()
  for at, ice in floes { ledges.append(ledges_of(ice.id, roofs[at].edges, roofs)) }
  ledges
}

// The parts of an edge that faces up which have no ice just above them.
fn open_parts(side: Segment, roofs: [Roof]) -> List<Segment> {
  space = Bounds {
    low: side.from.min(side.to) - point(0.0, headroom),
    high: side.from.max(side.to),
  }

  var shades: List<(F64, F64)> = [(1.0, 1.0)]
  for roof in roofs {
    if not roof.bounds.meets(space) { continue }
    for edge in roof.edges {
      if shade(edge, side) is some(found) { shades.push(found) }
    }
  }

  // No edge passes over a gap between shades, so it's either all in the open or all inside ice.
  shades.sort_with((a, b) => a.0 < b.0)
  var open = List<Segment>(), shaded_to = 0.0
  for (from, to) in shades {
    if from - shaded_to > 1e-9 {
      gap = Segment { from: side.at(shaded_to), to: side.at(from) }
      if not is_in_ice(gap.at(0.5) - point(0.0, headroom / 2.0), roofs) { open.push(gap) }
    }

    shaded_to = max(shaded_to, to)
  }

  open
}

// The fractions of the way along `floor` between which an edge is in its headroom.
fn shade(edge: Segment, floor: Segment) -> (F64, F64)? {
  if max(edge.from.x, edge.to.x) <= floor.from.x { return none }
  if min(edge.from.x, edge.to.x) >= floor.to.x { return none }
  (a, b) = (seen_from(floor, edge.from), seen_from(floor, edge.to))
  if max(a.y, b.y) <= skim or min(a.y, b.y) >= headroom { return none }
  (first, second) = (within_headroom(a, b), within_headroom(b, a))
  (from, to) = (min(first, second), max(first, second))
  if to <= 0.0 or from >= 1.0 { none } else { (from, to) }
}

// x is the fraction of the way along `floor` that's under a spot, and y is the height above it.
fn seen_from(floor: Segment, spot: Point) -> Point {
  fraction = (spot.x - floor.from.x) / floor.span().x
  point(fraction, floor.at(fraction).y - spot.y)
}

// The x at which a line first is in the headroom, on its way from one end to the other.
fn within_headroom(from: Point, to: Point) -> F64 {
  height = from.y.clamp(skim, headroom)
  if height == from.y { return from.x }
  from.x + (to.x - from.x) * (height - from.y) / (to.y - from.y)
}

fn is_in_ice(spot: Point, roofs: [Roof]) -> Bool {
  roofs.any(roof => roof.bounds.has(spot) and polygon.contains(roof.outline, spot))
}

fn ledges_of(id: Int, sides: [Segment], roofs: [Roof]) -> List<Ledge> {
  lap = sides.sum(side => side.length())

  // Starting on the underside keeps a ledge from being split where the outline begins.
  first = sides.find_where(side => side.span().x < 0.0) else return []
  var ledges = List<Ledge>(), along = sides[..first].sum(side => side.length())
  for side in sides[first..] + sides[..first] {
    slope = side.dip().abs()
    if slope <= cliff and side.span().x > 0.0 and min(side.from.y, side.to.y) <= awash {
      for step in open_parts(side, roofs).flat_map(open => open.parts(tread)) {
        if max(step.from.y, step.to.y) > awash { continue }
        add(edit ledges, Ledge {
          floe: id,
          start: along + (step.from - side.from).length(),
          width: step.length(),
          left: step.from,
          right: step.to,
          slope,
          lap,
        })
      }
    }

    along += side.length()
  }

  // Rounding differs as the ice moves, and would make an exact fit come and go at every step.
  for edit place in ledges { place.width = place.width.round_to(9) }
  ledges
}

// Joins a step to the last ledge if it carries on from that, and otherwise begins a new one.
fn add(edit ledges: List<Ledge>, step: Ledge) {
  if not ledges.is_empty() {
    edit last = ledges[ledges.size - 1]
    if last.is_level() == step.is_level() and (last.start + last.width).is_near(step.start, 1e-6) {
      last.width += step.width
      last.right = step.right
      last.slope = max(last.slope, step.slope)
      return
    }
  }

  ledges.push(step)
}
