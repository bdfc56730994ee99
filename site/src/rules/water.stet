// Archimedes' rule. The sea's surface is y = 0, so a point's y is its depth.
import ./polygon { Point, point }

pub const gravity = 9.81

// Every outline is the face of a slab that goes this many meters into the screen.
pub const slab_thickness = 2.0

// These are in kilograms for each cubic meter.
pub const sea_density = 1025.0
pub const ice_density = 917.0

// The water pushes straight up at `center`, hard enough to hold up `kilograms`.
pub data Lift { kilograms: F64, center: Point }

// Clips an outline at the waterline. If it dips into the sea in several places, the parts are
// joined by edges along the surface, which enclose nothing.
pub fn underwater(outline: [Point]) -> List<Point> {
  // Nothing above the water is kept, and no corner below it is lost.
  claim every corner in result { corner.y >= 0.0 }
  claim every corner in outline {
    if corner.y > 0.0 { result.any(kept => identical(kept, corner)) }
  }

  claim if outline.all(corner => corner.y <= 0.0) { result.is_empty() }

  var wet = List<Point>()
  for at, corner in outline {
    next = outline[(at + 1) % outline.size]
    if corner.y > 0.0 { wet.push(corner) }
    if (corner.y > 0.0) != (next.y > 0.0) {
      wet.push(point(corner.x + (next.x - corner.x) * corner.y / (corner.y - next.y), 0.0))
    }
  }

  wet
}

// The lift on an outline is the weight of the water that it displaces.
pub fn lift(outline: [Point]) -> Lift? {
  claim if result is some(found) {
    identical(found.kilograms, polygon.area(underwater(outline)) * slab_thickness * sea_density)
  }

  // Ice in the air gets no lift.
  claim if outline.all(corner => corner.y <= 0.0) { result is none }

  wet = underwater(outline)
  if wet.is_empty() { return none }
  center = try polygon.centroid(wet)
  Lift { kilograms: polygon.area(wet) * slab_thickness * sea_density, center }
}
