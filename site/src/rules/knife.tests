import ./polygon { point, rectangle }
import ./shapes { Offset, Spoke, arch, floe_of, star }

fn cut(outline: [Point], x1: F64, y1: F64, x2: F64, y2: F64) -> List<Int> {
  stroke = Segment { from: point(x1, y1), to: point(x2, y2) }
  slice(floe_of(outline), stroke, 1).map(piece => Int(piece.weight)).sorted()
}

expect divide(1001, 0.5) == (501, 500)
expect divide(10, 0.0) == (1, 9) and divide(10, 1.0) == (9, 1)

test "a cut a quarter of the way along takes a quarter of the weight" {
  expect cut(rectangle(0.0, 0.0, 4.0, 1.0), 1.0, -1.0, 1.0, 2.0) == [1834, 5502]
}

test "a stroke that misses, stops short or has no length cuts nothing" {
  bar = rectangle(0.0, 0.0, 4.0, 1.0)
  expect cut(bar, 5.0, -1.0, 5.0, 2.0) == [7336]
  expect cut(bar, 1.0, -1.0, 1.0, 0.9) == [7336]
  expect cut(bar, 1.0, 0.1, 1.0, 2.0) == [7336]
  expect cut(bar, 1.0, 0.5, 1.0, 0.5) == [7336]
}

test "a crumb stays on its piece" {
  expect cut(rectangle(0.0, 0.0, 4.0, 1.0), -0.1, 0.2, 0.2, -0.1) == [7336]
}

test "a stroke takes off just the legs of an arch that it goes through" {
  expect cut(arch(0.0), -1.0, 3.0, 7.0, 3.0) == [3668, 3668, 25_676]
  expect cut(arch(0.0), -1.0, 3.0, 3.0, 3.0) == [3668, 29_344]
}

test "a stroke from corner to corner halves a block" {
  weights = cut(rectangle(0.0, 0.0, 2.0, 2.0), -1.0, -1.0, 3.0, 3.0)
  expect weights.size == 2 and weights.all(weight => (weight - 3668).abs() <= 6)
}

test "the pieces of a spinning floe carry on as they were moving" {
  var ice = floe_of(rectangle(-2.0, -0.5, 4.0, 1.0))
  ice.motion.spin = 2.0
  pieces = slice(ice, Segment { from: point(0.0, -1.0), to: point(0.0, 1.0) }, 7)
  expect pieces.map(piece => (piece.id, piece.motion.velocity.y)) == [(7, 2.0), (8, -2.0)]
}

test "pieces fill their floe, and each weighs what its size says" (
  spokes: List<Spoke>,
  a: Offset,
  b: Offset,
  x: Offset,
  y: Offset,
) {
  ice = floe_of(star(spokes))
  stroke = Segment { from: point(-6.0, F64(a) / 20.0), to: point(6.0, F64(b) / 20.0) }
  pieces = slice(ice, stroke, 1)
  expect pieces.sum(piece => polygon.area(piece.shape)).is_near(polygon.area(ice.shape), 1e-6)
  expect pieces.all(piece => (piece.weight - floe.weigh(piece.shape)).abs() <= 2)
  spot = point(F64(x) / 10.0 + 0.0137, F64(y) / 10.0 + 0.0071)
  expect pieces.count(piece => piece.contains(spot)) == (if ice.contains(spot) { 1 } else { 0 })
}
