// Checks what has to hold of any sea, whatever has been done to it.
import ./polygon
import ./room_checks { RoomChecker }
import ./scales
import ./sea { Sea }
import ./stepping { ticks_in }

// Checks the forces, the climbs and the room at each step, and then that the sea can be kept.
pub fn step_checking_everything(edit sea: Sea, time: Duration) {
  var room = RoomChecker()
  for _ in 0..ticks_in(time) {
    were_swimming = sea.walruses.filter(one => one.doing is :swimming).map(one => one.id)
    before = copy sea
    sea.step()
    scales.check_step(before, sea)
    check_climbers(sea)
    room.check(sea)
    expect not sea.walruses.any(one => one.doing is :riding(_) and were_swimming.has(one.id))
  }

  check_it_comes_back(sea)
}

// A ledge that's level enough rises at most this far in each meter. It's the sine of 12 degrees,
// rounded up.
const most_rise_in_a_meter = 0.21

// The berth that a climber heads for can be higher than the lip, by as much as a level ledge rises
// along its body. The tape measure checks the lip itself.
fn check_climbers(sea: Sea) {
  for one in sea.walruses {
    :climbing(climb) = one.doing else continue
    ice = sea.floe(climb.seat.floe) else panic("a climber has ice to climb")
    (berth, side) = polygon.walk(ice.outline(), climb.seat.along)
    expect side.dip().abs() <= 12.0
    expect -berth.y <= 0.9 + one.length() * most_rise_in_a_meter
    if climb.progress > 0.0 { continue }
    for reach in [-0.49, -0.25, 0.25, 0.49] {
      expect polygon.walk(ice.outline(), climb.seat.along + reach * one.length()).1.dip().abs()
        <= 12.0
    }
  }
}

// A sea that's kept at this moment is accepted, and is the same sea.
fn check_it_comes_back(take left: Sea) {
  var found = left.kept().sea(left.half_width) else panic("a real sea was refused")
  expect found.chosen()?.id == left.chosen()?.id
  if left.walruses.any(one => one.doing is :climbing(_)) { return }

  // Nothing that matters is lost, since it carries on just as it would have.
  left.let_go()
  left.step()
  found.step()
  expect found == left
}

// Leaves a sea alone, and checks that its ice ends up apart and that the water holds it up.
pub fn check_it_settles(edit sea: Sea) {
  step_checking_everything(edit sea, 15s)
  expect deepest_overlap(sea) < 0.15
  expect sea.walruses.all(one => one.at.x.abs() < sea.half_width + 7.0 and one.at.y.abs() < 8.0)

  // Ice that was pinned under other ice can slip out late, and drag holds it back as it comes up.
  // The rest has to balance meanwhile, and then all of it is weighed again.
  for tries_left in reverse 0..3 {
    before = copy sea
    forces = total_forces(edit sea)
    excused = if tries_left > 0 { rising_or_touched(before, sea) } else { Set<Int>() }
    settled = forces.filter(piece => not excused.has(piece.floe))
    (weight, lift) = (settled.sum(piece => piece.weight), settled.sum(piece => piece.lift))
    expect lift.is_near(weight, 0.02 * weight)
    if excused.is_empty() { return }
  }
}

// How far the deepest corner of one floe is inside another.
pub fn deepest_overlap(sea: Sea) -> F64 {
  var deepest = 0.0
  for ice in sea.floes {
    for other in sea.floes {
      for corner in ice.outline() {
        if other.id == ice.id or not other.contains(corner) { continue }
        var depth = F64.infinity()
        for side in polygon.edges(other.outline()) { depth = min(depth, side.distance(corner)) }
        deepest = max(deepest, depth)
      }
    }
  }

  deepest
}

const steps_to_weigh = 900

data Forces { floe: Int, weight: F64 = 0.0, lift: F64 = 0.0 }

// Ice that's still bobbing has too much lift and too little by turns, so this adds up 15 seconds.
pub fn total_forces(edit sea: Sea) -> List<Forces> {
  var forces = sea.floes.map(ice => Forces { floe: ice.id })
  for _ in 0..steps_to_weigh {
    sea.step()
    for at, ice in sea.floes {
      forces[at].weight += F64(ice.weight) + sea.loads_on(ice).sum(load => load.kilograms)
      forces[at].lift += ice.lift()?.kilograms else 0.0
    }
  }

  forces
}

// The floes that rose over 2 m while they were weighed, and the ice that they touched. That takes
// in a whole pile, since a piece on top can't be weighed without the one that bears it.
pub fn rising_or_touched(take sea: Sea, after: Sea) -> Set<Int> {
  var found = Set<Int>()
  for at, ice in sea.floes {
    if ice.motion.at.y - after.floes[at].motion.at.y > 2.0 { found.add(ice.id) }
  }

  if found.is_empty() { return found }
  var touches = Set<(Int, Int)>()
  for _ in 0..steps_to_weigh {
    sea.step()
    for at, ice in sea.floes {
      for other in sea.floes[..at] {
        if polygon.overlap(ice.outline(), other.outline()) { touches.add((ice.id, other.id)) }
      }
    }
  }

  for _ in sea.floes {
    for (a, b) in touches {
      if found.has(a) { found.add(b) }
      if found.has(b) { found.add(a) }
    }
  }

  found
}
