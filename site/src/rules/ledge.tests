import ./polygon { rectangle }
import ./shapes { block, floe_of, outline_of }

// Each ledge's left end, its width and its slope.
fn found(floes: [Floe]) -> List<(F64, F64, F64)> {
  survey(floes).map(it => (it.left.x.round_to(2), it.width.round_to(2), it.slope.round()))
}

test "a block has one ledge, whichever way up it is" (quarter_turns: u8) {
  var ice = block(4.0, 4.0)
  ice.motion.angle = F64(quarter_turns % 8) * 90.0.to_radians()
  expect found([ice]) == [(-2.0, 4.0, 0.0)]
}

test "a ledge runs on over a gentle ridge, even where the outline begins" {
  ridge = outline_of([(3.0, -0.8), (6.0, -0.4), (6.0, 3.0), (0.0, 3.0), (0.0, -0.4)])
  expect found([floe_of(ridge)]) == [(0.0, 6.05, 8.0)]
}

test "a ramp and a cliff each end a ledge" {
  steps = outline_of([
    (0.0, 0.0), (2.0, 0.0), (5.0, -4.0), (6.0, -4.0), (10.0, -1.0), (10.0, 3.0), (0.0, 3.0),
  ])
  expect found([floe_of(steps)]) == [(0.0, 2.0, 0.0), (5.0, 1.0, 0.0), (6.0, 5.0, 37.0)]
}

test "sunken ice has no ledge" { expect found([floe_of(rectangle(0.0, 0.3, 4.0, 1.0))]) == [] }

test "ice that's under other ice isn't a ledge" {
  lid = floe_of(rectangle(-1.0, -1.5, 1.0, 1.0), id: 1)
  expect found([block(6.0, 2.0), lid]) == [(-3.0, 2.0, 0.0), (0.0, 3.0, 0.0), (-1.0, 1.0, 0.0)]
}
