fn ell() -> List<Point> {
  [(0.0, 0.0), (1.0, 0.0), (1.0, 2.0), (3.0, 2.0), (3.0, 3.0), (0.0, 3.0)].map(
    ((x, y)) => point(x, y)
  )
}

test "an L has the area and the center of its two bars" {
  expect area(ell()) == 5.0 and perimeter(ell()) == 12.0
  expect centroid(ell()) == point(1.1, 1.9)
  expect area(ell().reversed()) == -5.0
}

test "the crook of an L is outside it" {
  expect contains(ell(), point(0.5, 2.0)) and contains(ell(), point(2.5, 2.5))
  expect not contains(ell(), point(2.0, 1.0)) and not contains(ell(), point(-1.0, 2.0))
}

test "a rectangle's spread is the textbook's" {
  expect spread(rectangle(-3.0, -1.0, 6.0, 2.0)).is_near((36.0 + 4.0) / 12.0, 1e-12)
}

test "segments cross only where both of them reach" {
  across = Segment { from: point(0.0, 1.0), to: point(4.0, 1.0) }
  expect across.crossing(Segment { from: point(1.0, 0.0), to: point(1.0, 3.0) }) == point(1.0, 1.0)
  expect across.crossing(Segment { from: point(1.0, 2.0), to: point(1.0, 3.0) }) is none
  expect across.distance(point(7.0, 5.0)) == 5.0
}

expect centroid([]) is none

test "a walk goes round and round an outline, either way" {
  expect walk(ell(), 4.0).0 == point(2.0, 2.0) and walk(ell(), 16.0).0 == point(2.0, 2.0)
  expect walk(ell(), -1.5).0 == point(0.0, 1.5) and walk(ell(), -1.5).1.dip() == -90.0
}
