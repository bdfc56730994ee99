import ./polygon { rectangle }
import ./shapes { Offset, Spoke, arch, star }

test "a block is lifted by the water that it displaces, at the middle of that" {
  expect lift(rectangle(1.0, -1.0, 4.0, 3.0))
    == Lift { kilograms: 16_400.0, center: point(3.0, 1.0) }
}

test "a sunken block gets no more lift for being deeper" {
  expect lift(rectangle(0.0, 0.0, 2.0, 1.0))?.kilograms == 4100.0
  expect lift(rectangle(0.0, 9.0, 2.0, 1.0))?.kilograms == 4100.0
}

test "a block that only touches the surface gets none" {
  expect lift(rectangle(0.0, -1.0, 2.0, 1.0)) is none
}

test "the gap between an arch's legs lifts nothing" {
  expect lift(arch(-3.0)) == Lift { kilograms: 8200.0, center: point(3.0, 0.5) }
}

// Water presses on each wet edge in proportion to its depth. Adding that up needs no clipping.
fn lift_by_pressure(outline: [Point]) -> (F64, F64) {
  steps = 400
  var force = 0.0, moment = 0.0
  for side in polygon.edges(outline) {
    for step in 0..steps {
      spot = side.at((F64(step) + 0.5) / F64(steps))
      push = max(spot.y, 0.0) * 1025.0 * 2.0 * -side.span().x / F64(steps)
      force += push
      moment += push * spot.x
    }
  }

  (force, moment)
}

test "lift is the sum of the water's pressure on any shape" (spokes: List<Spoke>, depth: Offset) {
  outline = star(spokes, x: 1.0, y: F64(depth) / 10.0)
  (force, moment) = lift_by_pressure(outline)
  found = lift(outline) else Lift { kilograms: 0.0, center: point(0.0, 0.0) }
  expect found.kilograms.is_near(force, 1.0)
  expect (found.kilograms * found.center.x).is_near(moment, 5.0)
}
