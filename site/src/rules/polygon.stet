// Plane geometry, in meters. As in SVG, x runs to the right and y runs down.
// An outline is a list of corners that goes clockwise, so its top edges run from left to right.
import vectors { Vec2, vec2 }

pub type Point = Vec2<F64>

pub fn point(x: F64, y: F64) -> Point { vec2(x, y) }

// The vector of length 1 that `rotate` takes to turn something clockwise by `angle` radians.
pub fn turn(angle: F64) -> Point { point(angle.cos(), angle.sin()) }

pub data Segment { from: Point, to: Point }

pub fn Segment.span(self) -> Point { @to - @from }

pub fn Segment.length(self) -> F64 { @span().length() }

pub fn Segment.at(self, fraction: F64) -> Point { @from + @span() * fraction }

// How far along the segment's line `spot` is, where 0 is its start and 1 is its end.
pub fn Segment.fraction_at(self, spot: Point) -> F64 {
  squared = @span().length_squared()
  if squared > 0.0 { (spot - @from).dot(@span()) / squared } else { 0.0 }
}

pub fn Segment.nearest(self, spot: Point) -> Point { @at(@fraction_at(spot).clamp(0.0, 1.0)) }

pub fn Segment.distance(self, spot: Point) -> F64 { (@nearest(spot) - spot).length() }

// This is positive on one side of the segment's line, and negative on the other.
pub fn Segment.side(self, spot: Point) -> F64 { @span().cross(spot - @from) }

// Where the segment crosses the endless line through `line`.
pub fn Segment.crossing_line(self, line: Segment) -> Point? {
  (before, after) = (line.side(@from), line.side(@to))
  if (before > 0.0) == (after > 0.0) { return none }
  @at(before / (before - after))
}

pub fn Segment.crossing(self, other: Segment) -> Point? {
  _ = try other.crossing_line(self)
  @crossing_line(other)
}

// The direction that an outline's edge faces.
pub fn Segment.outward(self) -> Point { -@span().perpendicular().normalize_or_zero() }

// Divides the segment into equal parts that are no longer than `longest`.
pub fn Segment.parts(self, longest: F64) -> List<Segment> {
  count = (@length() / longest).ceil().to_int_clamped(1, 1000)
  List.filled_by(count, i => Segment {
    from: @at(F64(i) / F64(count)),
    to: @at(F64(i + 1) / F64(count)),
  })
}

// The degrees by which an edge dips to the right. It's 0 for a level top, and 180 for a level
// bottom.
pub fn Segment.dip(self) -> F64 { @span().y.atan2(@span().x).to_degrees() }

// The edge that starts at a corner.
pub fn edge(outline: [Point], corner: Int) -> Segment {
  Segment { from: outline[corner], to: outline[(corner + 1) % outline.size] }
}

pub fn edges(outline: [Point]) -> List<Segment> {
  List.filled_by(outline.size, corner => edge(outline, corner))
}

pub fn perimeter(outline: [Point]) -> F64 { edges(outline).sum(side => side.length()) }

// The point that's `along` meters round an outline from its first corner, and the edge that it's
// on.
pub fn walk(outline: [Point], along: F64) -> (Point, Segment) {
  var left = along.floor_mod(perimeter(outline))
  for side in edges(outline) {
    if left < side.length() { return (side.at(left / side.length()), side) }
    left -= side.length()
  }

  (outline[0], edge(outline, 0))
}

// The greatest slope, in degrees, within `reach` meters of a place that's `along` an outline.
pub fn steepest_near(outline: [Point], along: F64, reach: F64) -> F64 {
  lap = perimeter(outline)
  var start = 0.0, steepest = 0.0
  for side in edges(outline) {
    is_near = (along + reach - start).floor_mod(lap) < side.length() + 2.0 * reach
    if is_near { steepest = max(steepest, side.dip().abs()) }
    start += side.length()
  }

  steepest
}

// How far round an outline the middle of its lowest downward-facing edge is.
pub fn keel(outline: [Point]) -> F64 {
  var along = 0.0, found = 0.0, lowest = -F64.infinity()
  for side in edges(outline) {
    if side.span().x < 0.0 and side.at(0.5).y > lowest {
      found = along + side.length() / 2.0
      lowest = side.at(0.5).y
    }

    along += side.length()
  }

  found
}

// The area is negative if the outline goes counterclockwise.
pub fn area(outline: [Point]) -> F64 { edges(outline).sum(side => side.from.cross(side.to)) / 2.0 }

// A block that hangs from y = 0 has the area that it should, though its top corners are a hair off.
pub proof fn measures_a_block(block: [Point], left: F64, right: F64, height: F64) {
  require -100.0 <= left <= 100.0 and -100.0 <= right <= 100.0 and 0.0 <= height <= 100.0
  require block.size == 4
  require right - 1e-9 <= block[0].x <= right + 1e-9 and block[0].y == 0.0
  require identical(block[1], point(right, height)) and identical(block[2], point(left, height))
  require left - 1e-9 <= block[3].x <= left + 1e-9 and block[3].y == 0.0
  claim (area(block) - (right - left) * height).abs() <= 3e-7

  (a, b, c, d) = (block[0], block[1], block[2], block[3])
  sides = edges(block)
  prove sides.size == 4
  prove identical(sides[0], Segment { from: a, to: b })
    and identical(sides[1], Segment { from: b, to: c })
  prove identical(sides[2], Segment { from: c, to: d })
    and identical(sides[3], Segment { from: d, to: a })
  prove identical(area(block), (0.0 + a.cross(b) + b.cross(c) + c.cross(d) + d.cross(a)) / 2.0)
}

// The center of the area inside an outline, unless there's too little to have one.
pub fn centroid(outline: [Point]) -> Point? {
  size = area(outline)
  if size.abs() < 1e-9 { return none }
  var moment = point(0.0, 0.0)
  for side in edges(outline) { moment += (side.from + side.to) * side.from.cross(side.to) }
  moment / (6.0 * size)
}

// The mean of the squared distance from the origin, over the area inside an outline.
// Multiplied by a mass, it's a moment of inertia.
pub fn spread(outline: [Point]) -> F64 {
  total = edges(outline).sum(side => {
    (a, b) = (side.from, side.to)
    a.cross(b) * (a.dot(a) + a.dot(b) + b.dot(b))
  })

  total / (12.0 * area(outline))
}

pub fn contains(outline: [Point], spot: Point) -> Bool {
  var is_inside = false
  for corner in 0..outline.size {
    // Few edges are level with the spot, and making a Segment of each was much of a step's time.
    if (outline[corner].y > spot.y) == (outline[(corner + 1) % outline.size].y > spot.y) {
      continue
    }

    side = edge(outline, corner)
    x = side.at((spot.y - side.from.y) / (side.to.y - side.from.y)).x
    if x > spot.x { is_inside = not is_inside }
  }

  is_inside
}

pub fn overlap(a: [Point], b: [Point]) -> Bool {
  walls = edges(b)
  contains(a, b[0])
    or contains(b, a[0])
    or edges(a).any(side => walls.any(wall => side.crossing(wall) is not none))
}

// Whether any two edges meet, other than neighbors at their corner.
pub fn crosses_itself(outline: [Point]) -> Bool {
  // Rounding can make edges that are in line seem to cross, so each meeting is measured.
  touching = 1e-11
  sides = edges(outline)
  for first, side in sides {
    for second, other in sides {
      if second == first or second == (first + 1) % sides.size { continue }
      if side.distance(other.from) < touching { return true }
      if first == (second + 1) % sides.size { continue }
      if other.crossing(side) is some(knot) and side.distance(knot) < touching { return true }
    }
  }

  false
}

// No window shows this many meters of sea, and nothing in it moves this fast. Past these, a number
// that was kept is damage, and could overflow the physics.
pub fn is_possible_length(meters: F64) -> Bool { meters.abs() <= 10_000.0 }

pub fn is_possible_speed(speed: F64) -> Bool { speed.abs() <= 1000.0 }

pub data Bounds { low: Point, high: Point }

pub fn bounds(outline: [Point]) -> Bounds {
  var low = outline[0], high = outline[0]
  for corner in outline {
    low = low.min(corner)
    high = high.max(corner)
  }

  Bounds { low, high }
}

pub fn Bounds.has(self, spot: Point) -> Bool {
  @low.x <= spot.x <= @high.x and @low.y <= spot.y <= @high.y
}

pub fn Bounds.meets(self, other: Bounds) -> Bool {
  @low.x <= other.high.x
    and other.low.x <= @high.x
    and @low.y <= other.high.y
    and other.low.y <= @high.y
}

pub fn rectangle(left: F64, top: F64, width: F64, height: F64) -> List<Point> {
  (right, bottom) = (left + width, top + height)
  [point(left, top), point(right, top), point(right, bottom), point(left, bottom)]
}
