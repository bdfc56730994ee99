import ./polygon { rectangle }
import ./shapes { Offset, Spoke, block, floe_of, star }

// Each load is a weight, and a place on the ice.
fn settle(edit ice: Floe, loads: [(F64, Point)] = []) {
  for _ in 0..90 * 30 {
    ice.feel_forces(
      loads.map(((kilograms, spot)) => Load { kilograms, at: ice.to_world(spot) }),
      1.0 / 30.0,
    )
    ice.motion.advance(1.0 / 30.0)
  }
}

expect weigh(rectangle(0.0, 0.0, 5.0, 2.0)) == 18_340
expect is_crumb(rectangle(0.0, 0.0, 0.3, 0.3)) and is_crumb(rectangle(0.0, 0.0, 9.0, 0.1))
expect not is_crumb(rectangle(0.0, 0.0, 0.4, 0.4))

test "a raft that's dropped at a slant ends up level, with nine tenths of it under" {
  var ice = floe_of(rectangle(0.0, -5.0, 8.0, 2.0))
  ice.motion.angle = 0.5
  settle(edit ice)
  expect ice.motion.angle.sin().is_near(0.0, 0.001)
  expect ice.wet_share().is_near(917.0 / 1025.0, 0.001)
}

test "a tall column falls on its side" {
  var ice = block(2.0, 7.0)
  ice.motion.angle = 0.02
  settle(edit ice)
  expect ice.motion.angle.cos().is_near(0.0, 0.001)
}

test "a load sinks the ice by its own weight of water, and dips its own end" {
  var ice = block(8.0, 2.0)
  settle(edit ice, loads: [(900.0, point(2.0, -1.0))])
  expect (ice.lift()?.kilograms else 0.0).is_near(29_344.0 + 900.0, 1.0)
  expect ice.motion.angle > 0.01
}

test "a push at one end turns the ice the way that it's pushed" {
  var ice = block(8.0, 2.0)
  end = ice.to_world(point(4.0, 0.0))
  ice.push(point(0.0, 1000.0), end)
  expect ice.motion.spin > 0.0
  expect ice.velocity_at(end).y.is_near(1000.0 * ice.give(point(0.0, 1.0), end), 1e-9)
}

test "any shape comes to rest with its lift in line with its weight" (
  spokes: List<Spoke>,
  angle: Offset,
) {
  set_time_limit(120s)
  var ice = floe_of(star(spokes, y: -3.0))
  ice.motion.angle = F64(angle) / 10.0
  settle(edit ice)
  lift = ice.lift() else panic("it's floating")
  expect (lift.kilograms / F64(ice.weight)).is_near(1.0, 0.001)
  expect lift.center.x.is_near(ice.motion.at.x, 0.01)
}
