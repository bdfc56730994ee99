// Archimedes' rule. The sea's surface is y = 0, so a point's y is its depth.
import ./polygon { Point, point }

pub const gravity = 9.81

// Every outline is the face of a slab that goes this many meters into the screen.
pub const slab_thickness = 2.0

// These are in kilograms for each cubic meter.
pub const sea_density = 1025.0
pub const ice_density = 917.0

// The water pushes straight up at `center`, hard enough to hold up `kilograms`.
pub data Lift { kilograms: F64, center: Point }

// Clips an outline at the waterline. If it dips into the sea in several places, the parts are
// joined by edges along the surface, which enclose nothing.
pub fn underwater(outline: [Point]) -> List<Point> {
  // Nothing above the water is kept, and no corner below it is lost.
  claim every corner in result { corner.y >= 0.0 }
  claim every corner in outline {
    if corner.y > 0.0 { result.any(kept => identical(kept, corner)) }
  }

  claim if outline.all(corner => corner.y <= 0.0) { result.is_empty() }

  // It's what's wet of each edge, in order, and nothing else.
  claim identical(result[..], range_list(0, outline.size).flat_map(at => wet_part(outline, at)))

  // Ice that's all under water is kept whole.
  claim if outline.all(corner => corner.y > 0.0) { identical(result[..], outline) }

  var wet = List<Point>()
  for at, corner in outline {
    // So far, it has the wet parts of the edges before this one.
    invariant identical(wet[..], range_list(0, at).flat_map(done => wet_part(outline, done)))
    invariant if outline.all(other => other.y > 0.0) { identical(wet[..], outline[..at]) }

    next = outline[(at + 1) % outline.size]
    if corner.y > 0.0 { wet.push(corner) }
    if (corner.y > 0.0) != (next.y > 0.0) { wet.push(waterline_between(corner, next)) }
  }

  wet
}

// What one edge adds to the clipped outline: its start if that's wet, and any place where it meets
// the surface.
spec fn wet_part(outline: [Point], at: Int) -> [Point] {
  from = outline.get(at) else return []
  to = outline.get(at + 1) else outline[0]
  match (from.y > 0.0, to.y > 0.0) {
    (true, true) => [from]
    (true, false) => [from, waterline_between(from, to)]
    (false, true) => [waterline_between(from, to)]
    (false, false) => []
  }
}

// Where an edge that has one wet end meets the surface.
fn waterline_between(from: Point, to: Point) -> Point {
  proved require (from.y > 0.0) != (to.y > 0.0)
  claim result.y == 0.0

  // Rounding aside, it's between the edge's ends, and in line with them.
  claim if is_in_bay(from) and is_in_bay(to) and (from.y - to.y).abs() >= 1e-9 {
    min(from.x, to.x) - 1e-9 <= result.x <= max(from.x, to.x) + 1e-9
      and ((result.x - from.x) * (to.y - from.y) + (to.x - from.x) * from.y).abs()
        <= 1e-9 * (from.y - to.y).abs()
  }

  point(from.x + (to.x - from.x) * from.y / (from.y - to.y), 0.0)
}

// A bound on rounding needs a bound on size. No window shows a kilometer of sea.
spec fn is_in_bay(spot: Point) -> Bool { spot.x.abs() <= 1000.0 and spot.y.abs() <= 1000.0 }

// The lift on an outline is the weight of the water that it displaces.
pub fn lift(outline: [Point]) -> Lift? {
  claim if result is some(found) {
    identical(found.kilograms, polygon.area(underwater(outline)) * slab_thickness * sea_density)
  }

  // Any wet ice is lifted, if there's a thousandth of a square millimeter of it.
  claim (result is none) == (polygon.area(underwater(outline)).abs() < 1e-9)
  claim if result is some(found) {
    identical(polygon.centroid(underwater(outline)), some(found.center))
  }

  // Ice in the air gets no lift.
  claim if outline.all(corner => corner.y <= 0.0) { result is none }

  wet = underwater(outline)
  if wet.is_empty() { return none }
  center = try polygon.centroid(wet)
  Lift { kilograms: polygon.area(wet) * slab_thickness * sea_density, center }
}

// Archimedes' own case, which doesn't take the clipping or the area's formula on trust. A level
// block that's partly under is lifted by 2,050 kg for each wet square meter.
pub proof fn lifts_a_block(left: F64, right: F64, top: F64, draft: F64) {
  require -100.0 <= left and left + 0.1 <= right and right <= 100.0
  require -100.0 <= top <= 0.0 and 0.01 <= draft <= 100.0

  block = [point(left, top), point(right, top), point(right, draft), point(left, draft)]
  claim lift(block) is some(found)
    and (found.kilograms - 2050.0 * (right - left) * draft).abs() <= 0.001

  (a, b) = (waterline_between(block[1], block[2]), waterline_between(block[3], block[0]))
  prove range_list(0, 4) == [0, 1, 2, 3]
  prove identical(
    range_list(0, 4).flat_map(at => wet_part(block, at)),
    wet_part(block, 0) + wet_part(block, 1) + wet_part(block, 2) + wet_part(block, 3),
  )
  wet = underwater(block)
  prove identical(wet[..], [a, block[2], block[3], b])
  prove is_in_bay(block[0]) and is_in_bay(block[1]) and is_in_bay(block[2]) and is_in_bay(block[3])
  prove (block[1].y - block[2].y).abs() >= 1e-9 and (block[3].y - block[0].y).abs() >= 1e-9
  prove right - 1e-9 <= a.x <= right + 1e-9 and left - 1e-9 <= b.x <= left + 1e-9
  polygon.measures_a_block(wet, left, right, draft)
}
