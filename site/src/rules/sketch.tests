import ./ledge
import ./shapes { Offset, floe_of, outline_of }

fn area_of(stroke: [(F64, F64)]) -> F64? {
  polygon.area(try outline_from(outline_of(stroke))).round_to(2)
}

test "a stroke is closed, whichever way round it goes" {
  expect area_of([(0.0, 0.0), (3.0, 0.0), (3.0, 2.0), (0.0, 2.0)]) == 6.0
  expect area_of([(0.0, 2.0), (3.0, 2.0), (3.0, 0.0), (0.0, 0.0)]) == 6.0
}

test "a dot, a line and a speck aren't ice" {
  expect area_of([]) is none and area_of([(1.0, 1.0)]) is none
  expect area_of([(0.0, 0.0), (2.0, 0.0), (5.0, 0.0)]) is none
  expect area_of([(0.0, 0.0), (0.3, 0.0), (0.3, 0.3), (0.0, 0.3)]) is none
}

test "a tail that overshoots the start is trimmed" {
  expect area_of([(-1.0, 0.0), (3.0, 0.0), (3.0, 2.0), (0.0, 2.0), (0.0, -1.0)]) == 6.0
}

test "a figure of eight keeps its larger loop" {
  expect area_of([(-1.0, -1.0), (3.0, 3.0), (3.0, -3.0), (-1.0, 1.0)]) == 9.0
}

test "a shaky line comes out straight" {
  top = List.filled_by(21, at => point(F64(at) / 4.0, F64(at % 2) / 10.0))
  expect outline_from(top + [point(5.0, 2.0), point(0.0, 2.0)])?.size == 4
}

test "a very jagged stroke is cut down to a few corners" {
  gear = List.filled_by(600, at => polygon.turn(F64(at) / 96.0) * (5.0 + F64(at % 2) * 0.4))
  expect 8 <= (outline_from(gear)?.size else 0) <= most_corners
}

type Pixel = Int where 0 <= it <= 6

// How many times an outline goes clockwise round a spot.
fn winding(outline: [Point], spot: Point) -> F64 {
  turns = polygon.edges(outline).sum(side => {
    (a, b) = (side.from - spot, side.to - spot)
    a.cross(b).atan2(a.dot(b))
  })

  (turns / 6.283).round()
}

test "any scribble goes just once round all that it encloses" (scribble: List<(Pixel, Pixel)>) {
  outline = outline_from(scribble.map(((x, y)) => point(F64(x), F64(y)))) else return
  for at in 0..144 {
    spot = point(F64(at % 12) * 0.5 + 0.213, F64(at / 12) * 0.5 + 0.171)
    expect winding(outline, spot) == (if polygon.contains(outline, spot) { 1.0 } else { 0.0 })
  }
}

test "a figure of eight with a little loop at one end keeps a big loop" {
  stroke = [(-1.0, -0.5), (4.0, 2.0), (11.0, -3.2), (11.0, 3.2), (4.0, -2.0), (-1.0, 0.5)]
  expect area_of(stroke) == 13.78
}

type Decimeters = Int where 5 <= it <= 40
type Braid = List<Decimeters> where 2 <= it.size <= 8

// The stroke zigzags out, and comes back as its mirror image, so each zig makes one loop.
test "of any row of loops, the largest is kept, wherever the stroke begins" (
  zigs: Braid,
  skip: u8,
) {
  heights = zigs.map(zig => F64(zig) / 10.0)
  out = List.filled_by(heights.size, at => (4.0 * F64(at), heights[at] * F64(1 - at % 2 * 2)))
  stroke = out + out.reversed().map(((x, y)) => (x, -y))
  var largest = 0.0
  for at, height in heights {
    neighbors = [at - 1, at + 1].filter_map(other => heights.get(other))
    largest = max(largest, height * neighbors.sum(other => 4.0 * height / (height + other)))
  }

  start = Int(skip) % stroke.size
  expect (area_of(stroke[start..] + stroke[..start]) else 0.0).is_near(largest, 0.01)
}

// The stroke ends up to a meter short of its start or past it, and up to 10 cm above or below.
test "a flat top is one ledge, wherever on it the stroke begins and ends" (
  start: Offset,
  past: Offset,
  below: Offset,
  is_clockwise: Bool,
) {
  x = F64(start) / 30.0
  end = (x + F64(past) / 50.0, F64(below) / 500.0 - 0.3)
  stroke = outline_of([(x, -0.3), (3.0, -0.3), (3.0, 2.7), (-3.0, 2.7), (-3.0, -0.3), end])
  outline = outline_from(if is_clockwise { stroke } else { stroke.reversed() })
    else panic("it's big enough")
  expect ledge.survey([floe_of(outline)]).any(place => place.is_level() and place.width >= 5.99)
}

test "no scribble leaves an edge that's too short to see" (scribble: List<(Pixel, Pixel)>) {
  outline = outline_from(scribble.map(((x, y)) => point(F64(x), F64(y)))) else return
  expect polygon.edges(outline).all(side => side.length() >= 0.1)
}
