// What a press with Push takes hold of, and that a click does no harm.
import ./haul_out { Kind }
import ./polygon { Point, point, rectangle }
import ./sea { Sea }
import ./shapes { Offset }
import ./stepping { step_for }

type Width = Int where 30 <= it <= 80
type Height = Int where 10 <= it <= 30
type Steps = Int where 0 <= it <= 400

// A block is still rocking from one walrus who was dropped on it, and another is coming to climb.
fn lively_sea(width: Width, height: Height, kind: Kind, x: Offset, steps: Steps) -> Sea {
  (wide, tall) = (F64(width) / 10.0, F64(height) / 10.0)
  var sea = Sea(8.0)
  sea.add_ice(rectangle(-wide / 2.0, -tall / 10.0, wide, tall))
  sea.add_walrus(kind, point(wide * F64(x) / 100.0, -2.0))
  sea.add_walrus(:calf, point(-wide / 2.0 - 1.0, 0.6))
  for _ in 0..40 + steps { sea.step() }
  sea
}

// Checks that a press which ends where it began leaves the sea as it would have been without it.
fn check_click(take sea: Sea, spot: Point, steps: Int) {
  var untouched = copy sea
  sea.grab(spot)

  // One who's swimming or falling is caught at once, and wasn't aboard.
  for at, one in sea.walruses {
    if one.doing is :held and untouched.walruses[at].seat() is none { return }
  }

  for step in 0..steps + 60 {
    if step == steps {
      sea.drag(spot + point(0.03, -0.03))
      sea.let_go()
    }

    sea.step()
    untouched.step()
    expect sea.walruses == untouched.walruses and sea.floes == untouched.floes
  }
}

test "a click on or near a walrus, or on its ice, changes nothing that happens" (
  width: Width,
  height: Height,
  kind: Kind,
  x: Offset,
  steps: Steps,
  across: Offset,
  down: Offset,
) {
  sea = lively_sea(width, height, kind, x, steps)
  near = sea.walruses[each(0, 1)].at
  check_click(sea, near + point(F64(across) / 30.0, F64(down) / 30.0), each(0, 25))
}

test "however long a walrus is pressed without moving, it's left aboard" (
  width: Width,
  height: Height,
  kind: Kind,
  x: Offset,
  steps: Steps,
) {
  sea = lively_sea(width, height, kind, x, steps)
  check_click(sea, sea.walruses[each(0, 1)].center(), 300)
}

test "a press on the ice below a walrus's belly takes the ice, however it's tilted" (
  width: Width,
  height: Height,
  kind: Kind,
  x: Offset,
  across: Offset,
) {
  var sea = lively_sea(width, height, kind, x, 0)
  one = copy sea.walruses[0]
  spot = one.at + point(F64(across) / 50.0, 0.08).rotate(polygon.turn(one.angle))
  if one.seat() is none or not sea.floes[0].contains(spot) { return }
  if (sea.walruses[1].at - spot).length() < 1.0 { return }
  sea.grab(spot)
  expect sea.grip()?.floe == 0
}

test "a walrus is picked up by any part of it, or by a near miss that's off the ice" {
  var sea = lively_sea(80, 30, :bull, 0, 0)
  (x, y) = each((0.0, -0.05), (0.0, -0.5), (-1.05, -0.1), (0.6, -1.2), (-0.5, -1.0))
  one = copy sea.walruses[0]
  spot = one.at + point(x * one.facing, y)
  sea.grab(spot)
  sea.drag(spot - point(0.0, 0.1))
  expect sea.grip() is none and sea.walruses[0].doing is :held
}

test "a swimmer is picked up at once, though it's in front of the ice" {
  var sea = Sea(8.0)
  sea.add_ice(rectangle(-9.0, -1.0, 18.0, 10.0))
  sea.add_walrus(:bull, point(0.0, 0.6))
  sea.step()
  sea.grab(sea.walruses[0].center())
  expect sea.grip() is none and sea.walruses[0].doing is :held
}

test "ice that's pressed for longer than a click is held, though the press never moves" {
  var sea = Sea(8.0)
  sea.add_ice(rectangle(-2.0, 3.0, 4.0, 2.0))
  sea.grab(point(0.0, 4.0))
  step_for(edit sea, 3s)
  expect sea.floes[0].motion.at.y.is_near(4.0, 0.1)
}

test "the hand lets go of one thing to take another" {
  var sea = Sea(8.0)
  sea.add_ice(rectangle(-2.0, -0.2, 4.0, 2.0))
  sea.dangle_walrus(:calf, point(0.0, -3.0))
  sea.grab(point(0.0, 1.0))
  expect sea.grip()?.floe == 0 and sea.walruses[0].doing is :falling
  sea.dangle_walrus(:cow, point(4.0, -3.0))
  expect sea.grip() is none and sea.walruses[1].doing is :held
}

test "ice stays under while it's held there, and comes back up" {
  var sea = Sea(10.0)
  sea.add_ice(rectangle(-3.0, -0.2, 6.0, 2.0))
  sea.grab(point(9.0, 0.8))
  expect sea.grip() is none
  sea.grab(point(0.0, 0.8))
  expect sea.grip()?.floe == 0
  sea.drag(point(0.0, 5.0))
  step_for(edit sea, 3s)
  expect sea.floes[0].motion.at.y.is_near(5.0, 0.1)
  sea.let_go()
  step_for(edit sea, 25s)
  expect sea.floes[0].wet_share().is_near(917.0 / 1025.0, 0.002)
}
