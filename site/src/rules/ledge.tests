import ./polygon { rectangle }
import ./shapes { Offset, Spoke, block, floe_of, outline_of, star }
import ./tape { Tape }

// Each ledge's left end, its width and its slope.
fn found(floes: [Floe]) -> List<(F64, F64, F64)> {
  survey(floes).map(it => (it.left.x.round_to(2), it.width.round_to(2), it.slope.round()))
}

test "a block has one ledge, whichever way up it is" (quarter_turns: u8) {
  var ice = block(4.0, 4.0)
  ice.motion.angle = F64(quarter_turns % 8) * 90.0.to_radians()
  expect found([ice]) == [(-2.0, 4.0, 0.0)]
}

test "a ledge runs on over a gentle ridge, even where the outline begins" {
  ridge = outline_of([(3.0, -0.8), (6.0, -0.4), (6.0, 3.0), (0.0, 3.0), (0.0, -0.4)])
  expect found([floe_of(ridge)]) == [(0.0, 6.05, 8.0)]
}

test "a ramp and a cliff each end a ledge" {
  steps = outline_of([
    (0.0, 0.0), (2.0, 0.0), (5.0, -4.0), (6.0, -4.0), (10.0, -1.0), (10.0, 3.0), (0.0, 3.0),
  ])
  expect found([floe_of(steps)]) == [(0.0, 2.0, 0.0), (5.0, 1.0, 0.0), (6.0, 5.0, 37.0)]
}

test "sunken ice has no ledge" { expect found([floe_of(rectangle(0.0, 0.3, 4.0, 1.0))]) == [] }

test "ice that's under other ice isn't a ledge" {
  lid = floe_of(rectangle(-1.0, -1.5, 1.0, 1.0), id: 1)
  expect found([block(6.0, 2.0), lid]) == [(-3.0, 2.0, 0.0), (0.0, 3.0, 0.0), (-1.0, 1.0, 0.0)]
}

test "a gap between two blocks is no wider than it is" {
  lids = [
    floe_of(rectangle(-3.0, -1.2, 1.87, 1.0), id: 1),
    floe_of(rectangle(0.9, -1.2, 2.1, 1.0), id: 2),
  ]
  expect found([block(6.0, 2.0)] + lids)[0] == (-1.13, 2.03, 0.0)
}

test "a thin slab that lies on the ice ends a ledge, and so does a spike's tip" {
  slab = floe_of(rectangle(-1.0, -0.36, 2.0, 0.15), id: 1)
  expect found([block(6.0, 2.0), slab])[..2] == [(-3.0, 2.0, 0.0), (1.0, 2.0, 0.0)]
  spike = floe_of(outline_of([(-0.3, -5.0), (0.3, -5.0), (0.0, -0.21)]), id: 1)
  expect found([block(6.0, 2.0), spike])[..2] == [(-3.0, 2.96, 0.0), (0.04, 2.96, 0.0)]
}

// A raft with a bumpy top, and a jagged piece somewhere over it, beside it or in it.
fn raft_and_rock(
  bumps: [Offset],
  tilt: Offset,
  spokes: [Spoke],
  x: Offset,
  y: Offset,
) -> List<Floe> {
  heights = [0, 0] + bumps[..min(bumps.size, 10)].map(bump => Int(bump))
  top = List.filled_by(heights.size, at => {
    point(10.0 * F64(at) / F64(heights.size - 1) - 5.0, F64(heights[at]) / 100.0 - 0.1)
  })

  var raft = floe_of(top + [point(5.0, 2.0), point(-5.0, 2.0)])
  raft.motion.angle = F64(tilt) / 200.0
  rock = star(spokes).map(corner => corner * 0.4 + point(F64(x) / 9.7, F64(y) / 31.0 - 1.5))
  [raft, floe_of(rock, id: 1)]
}

test "the level ledges are where a tape measure finds them, and nowhere else" (
  bumps: List<Offset>,
  tilt: Offset,
  spokes: List<Spoke>,
  x: Offset,
  y: Offset,
) {
  floes = raft_and_rock(bumps, tilt, spokes, x, y)
  for ice in floes {
    measure = Tape(ice, floes)
    places = survey(floes).filter(place => place.floe == ice.id and place.is_level())
    for place in places {
      expect (place.left - measure.mark(place.start).spot).length() <= tape.hair
      expect (place.right - measure.mark(place.start + place.width).spot).length() <= tape.hair
      if place.width < 0.001 { continue }
      expect measure.is_ledge(place.start + 0.0001)
      expect measure.is_ledge(place.start + place.width - 0.0001)
    }

    var along = 0.00713
    while along < measure.lap {
      mark = measure.mark(along)
      if places.first_where(place => place.offset_of(along) is not none) is some(place) {
        expect measure.is_ledge(along) and mark.degrees <= place.slope + tape.hair
      } else if mark.spot.y <= 0.19 {
        // Any deeper, a ledge may end one tread early. And the tape's allowance for rounding can
        // take it a hair past an end, so it has to find ledge on both sides.
        expect not [-0.001, 0.0, 0.001].all(aside => measure.is_ledge(along + aside))
      }

      along += 0.02
    }
  }
}
