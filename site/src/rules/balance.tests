import ./shapes { Spoke, block, floe_of, star }

fn resting_degrees(width: F64, height: F64, on_top: F64 = 0.0) -> List<F64> {
  ice = block(width, height)
  weight = floe.combined([
    Load { kilograms: F64(ice.weight), at: point(0.0, 0.0) },
    Load { kilograms: on_top, at: point(0.0, -height / 2.0 - 0.4) },
  ])
  valleys(poses(ice.shape, weight)).map(it => it.angle.to_degrees().round())
}

// A block of ice can stand on end only if it's at least sqrt(6 r (1 - r)) = 0.752 times as wide
// as it's tall, where r is the density of ice over that of the sea.
test "a block stands on end just when the textbook says that it can" {
  expect resting_degrees(4.6, 6.0).has(0.0) and not resting_degrees(4.4, 6.0).has(0.0)
  expect resting_degrees(8.0, 2.0) == [-180.0, 0.0]
  expect resting_degrees(2.0, 8.0) == [-90.0, 90.0]
}

test "a block that can lean a little to either side still counts that as one way" {
  expect resting_degrees(4.48, 6.0).size == 4
}

test "a weight on top takes away a way of floating" {
  expect not resting_degrees(4.6, 6.0, on_top: 1500.0).has(0.0)
}

test "a level block's energy is half of its freeboard" {
  ice = block(8.0, 2.0)
  level = pose(ice.shape, Load { kilograms: F64(ice.weight), at: point(0.0, 0.0) }, 0.0)
  expect level.energy.is_near(108.0 / 1025.0, 1e-5)
}

test "ice that's put in its deepest valley stays there" (spokes: List<Spoke>) {
  var ice = floe_of(star(spokes))
  all = poses(ice.shape, Load { kilograms: F64(ice.weight), at: point(0.0, 0.0) })
  deepest = valleys(all).min_by(it => it.energy.ordered_bits()) else panic("there's always one")
  ice.motion = floe.Motion { at: point(0.0, 0.0), angle: deepest.angle }
  ice.motion.at.y = deepest.outline[0].y - ice.outline()[0].y
  for _ in 0..900 {
    ice.feel_forces([], 1.0 / 30.0)
    ice.motion.advance(1.0 / 30.0)
  }

  expect (ice.motion.angle - deepest.angle).to_degrees().abs() < 3.0
}
