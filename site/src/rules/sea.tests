import ./polygon { point, rectangle }
import ./shapes { Spoke, star }
import ./stepping { step_for }

test "ice that's out of sight drifts back" {
  var sea = Sea(8.0)
  sea.add_ice(rectangle(12.0, 0.0, 3.0, 1.0))
  step_for(edit sea, 30s)
  expect sea.floes[0].outline().all(corner => corner.x.abs() <= 8.1)
}

// The square meters that are in more than one floe, found by counting spots on a grid.
fn Sea.shared_area(self) -> F64 {
  var shared = 0
  for across in -100..100 {
    for down in -30..80 {
      spot = point(F64(across) / 10.0, F64(down) / 10.0)
      if @floes.count(ice => ice.contains(spot)) > 1 { shared += 1 }
    }
  }

  F64(shared) / 100.0
}

test "ice that's drawn inside other ice lands on top of it, and presses it down" {
  var sea = Sea(10.0)
  sea.add_ice(rectangle(-5.0, -0.4, 10.0, 4.0))
  sea.add_ice(rectangle(-1.0, 1.0, 2.0, 1.0))
  step_for(edit sea, 20s)
  expect sea.floes[1].lift() is none
  expect (sea.floes[0].lift()?.kilograms else 0.0).is_near(73_360.0 + 3668.0, 100.0)
}

test "one floe pushes another along, and doesn't go into it" {
  var sea = Sea(10.0)
  sea.add_ice(rectangle(-6.0, -0.2, 4.0, 2.0))
  sea.add_ice(rectangle(-1.0, -0.2, 4.0, 2.0))
  sea.grab(point(-4.0, 0.8))
  expect sea.grip()?.floe == 0
  sea.drag(point(0.0, 0.8))
  step_for(edit sea, 2s)
  expect sea.floes[1].motion.at.x > 3.5 and sea.shared_area() < 0.1
}

type Steps = Int where 1 <= it <= 60

// Any window shows 9.8 m of water, but the tools lie over the bottom of that.
test "however it's dunked and rolled, ice stays in sight, and is soon up again" (
  spokes: List<Spoke>,
  steps_between: Steps,
  rolls_too: Bool,
) {
  var sea = Sea(10.0)
  id = sea.add_ice(star(spokes))
  step_for(edit sea, 5s)
  for step in 0..10 * 60 {
    if step % steps_between == 0 {
      sea.dunk(id)
      if rolls_too { sea.roll(id) }
    }

    sea.step()
    expect sea.floes[0].outline().any(corner => corner.y < 7.5)
  }

  step_for(edit sea, 12s)
  expect sea.floes[0].outline().any(corner => corner.y < 0.5)
}
