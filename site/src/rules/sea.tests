import ./polygon { point, rectangle }
import ./scenes { Scene }
import ./shapes { Spoke, arch, star }
import ./stepping { step_for }

test "ice that's out of sight drifts back" {
  var sea = Sea(8.0)
  sea.add_ice(rectangle(12.0, 0.0, 3.0, 1.0))
  step_for(edit sea, 30s)
  expect sea.floes[0].outline().all(corner => corner.x.abs() <= 8.1)
}

test "the postcard's iceberg falls on its side, as its blurb hints" {
  var sea = Scene.postcard.sea(12.0)
  step_for(edit sea, 30s)
  expect sea.floes[0].motion.angle.cos().abs() < 0.5
}

fn upright_cut(x: F64) -> Segment { Segment { from: point(x, -9.0), to: point(x, 9.0) } }

// The square meters that are in more than one floe, found by counting spots on a grid.
fn Sea.shared_area(self) -> F64 {
  var shared = 0
  for across in -100..100 {
    for down in -30..80 {
      spot = point(F64(across) / 10.0, F64(down) / 10.0)
      if @floes.count(ice => ice.contains(spot)) > 1 { shared += 1 }
    }
  }

  F64(shared) / 100.0
}

test "ice that's drawn inside other ice lands on top of it, and presses it down" {
  var sea = Sea(10.0)
  sea.add_ice(rectangle(-5.0, -0.4, 10.0, 4.0))
  sea.add_ice(rectangle(-1.0, 1.0, 2.0, 1.0))
  step_for(edit sea, 20s)
  expect sea.floes[1].lift() is none
  expect (sea.floes[0].lift()?.kilograms else 0.0).is_near(73_360.0 + 3668.0, 100.0)
}

test "one floe pushes another along, and doesn't go into it" {
  var sea = Sea(10.0)
  sea.add_ice(rectangle(-6.0, -0.2, 4.0, 2.0))
  sea.add_ice(rectangle(-1.0, -0.2, 4.0, 2.0))
  sea.grab(point(-4.0, 0.8))
  expect sea.grip()?.floe == 0
  sea.drag(point(0.0, 0.8))
  step_for(edit sea, 2s)
  expect sea.floes[1].motion.at.x > 3.5 and sea.shared_area() < 0.1
}

test "ice stays under while it's held there, and comes back up" {
  var sea = Sea(10.0)
  sea.add_ice(rectangle(-3.0, -0.2, 6.0, 2.0))
  sea.grab(point(9.0, 0.8))
  expect sea.grip() is none
  sea.grab(point(0.0, 0.8))
  expect sea.grip()?.floe == 0
  sea.drag(point(0.0, 5.0))
  step_for(edit sea, 3s)
  expect sea.floes[0].motion.at.y.is_near(5.0, 0.1)
  sea.let_go()
  step_for(edit sea, 25s)
  expect sea.floes[0].wet_share().is_near(917.0 / 1025.0, 0.002)
}

test "one stroke cuts every floe in its way, and leaves the others alone" {
  var sea = Sea(10.0)
  sea.add_ice(rectangle(-1.0, 0.0, 4.0, 1.0))
  sea.add_ice(rectangle(5.0, 0.0, 2.0, 1.0))
  sea.add_ice(rectangle(-1.0, 3.0, 2.0, 1.0))
  cuts = sea.slice(upright_cut(0.0))
  expect cuts
    == [Cut { whole: 7336, pieces: [5502, 1834] }, Cut { whole: 3668, pieces: [1834, 1834] }]
  expect sea.floes.map(ice => ice.id) == [3, 4, 1, 5, 6]
  expect sea.slice(upright_cut(9.0)) fails Refusal.nothing_cut
}

test "a full sea takes no more ice, drawn or sliced" {
  var sea = Sea(10.0)
  for at in 0..14 { sea.add_ice(rectangle(F64(at) - 7.0, 0.0, 0.9, 0.9)) }
  expect sea.add_ice(rectangle(0.0, -3.0, 1.0, 1.0)) fails Refusal.too_much_ice
  expect sea.slice(upright_cut(0.5)) fails Refusal.too_much_ice
}

test "a floe that's alone is split as a stroke down through its center would cut it" (
  spokes: List<Spoke>,
) {
  var sea = Sea(10.0)
  id = sea.add_ice(star(spokes))
  var sliced = copy sea
  cuts = sliced.slice(upright_cut(sea.floes[0].motion.at.x))
  expect [sea.split(id)] == cuts
  expect sea.floes.map(ice => ice.id) == sliced.floes.map(ice => ice.id)
  expect sea.add_ice(star([])) == sliced.add_ice(star([]))
}

test "a floe that's too small to split is refused" {
  var sea = Sea(10.0)
  small = sea.add_ice(rectangle(0.0, 0.0, 0.4, 0.4))
  expect sea.split(small) fails Refusal.nothing_cut
}

test "Split can fill the sea's last place, whatever else is in its line, and no more" {
  var sea = Sea(10.0)
  chosen = sea.add_ice(arch(0.0))
  sea.add_ice(rectangle(2.2, 2.0, 1.6, 1.0))
  for at in 0..11 { sea.add_ice(rectangle(F64(at) - 7.0, -3.0, 0.9, 0.9)) }
  expect sea.split(chosen) == Cut { whole: 33_012, pieces: [16_506, 16_506] }
  expect sea.floes.size == 14
  expect sea.split(1) fails Refusal.too_much_ice
}

type Steps = Int where 1 <= it <= 60

// Any window shows 9.8 m of water, but the tools lie over the bottom of that.
test "however it's dunked and rolled, ice stays in sight, and is soon up again" (
  spokes: List<Spoke>,
  steps_between: Steps,
  rolls_too: Bool,
) {
  var sea = Sea(10.0)
  id = sea.add_ice(star(spokes))
  step_for(edit sea, 5s)
  for step in 0..10 * 60 {
    if step % steps_between == 0 {
      sea.dunk(id)
      if rolls_too { sea.roll(id) }
    }

    sea.step()
    expect sea.floes[0].outline().any(corner => corner.y < 7.5)
  }

  step_for(edit sea, 12s)
  expect sea.floes[0].outline().any(corner => corner.y < 0.5)
}
