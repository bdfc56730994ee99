// Random sessions, to check what has to hold whatever someone does.
import ./haul_out { Kind }
import ./polygon { Point, Segment, point, rectangle }
import ./room_checks { RoomChecker }
import ./scales
import ./scenes { Scene }
import ./sea { Refusal, Sea }
import ./shapes { Offset, Spoke, star }
import ./stepping { ticks_in }

pub type Move =
  | draw(List<Spoke>, Offset, Offset)
  | slice(Offset, Offset)
  | drag(Offset, Offset, Offset)
  | roll
  | call(Kind)
  | drop(Kind, Offset)

pub fn spot(x: Offset, y: Offset) -> Point { point(F64(x) / 6.0, F64(y) / 8.0) }

pub fn make(edit sea: Sea, move: Move) {
  match move {
    :draw(spokes, x, y) => sea.add_ice(star(spokes).map(corner => corner * 0.6 + spot(x, y)))
    :slice(a, b) => _ = sea.slice(Segment { from: spot(a, -50), to: spot(b, 50) })
    :drag(which, x, y) => {
      if sea.floes.is_empty() { return }
      sea.grab(sea.floes[which.floor_mod(sea.floes.size)].motion.at)
      sea.drag(spot(x, y))
    }
    :roll => if sea.floes.last()?.id is some(id) { sea.roll(id) }
    :call(kind) => sea.call_walrus(kind)
    :drop(kind, x) => sea.add_walrus(kind, spot(x, -30))
  }
}

// A ledge that's level enough rises at most this far in each meter. It's the sine of 12 degrees,
// rounded up.
const most_rise_in_a_meter = 0.21

// The berth that a climber heads for can be higher than the lip, by as much as a level ledge rises
// along its body. The tape measure checks the lip itself.
fn check_climbers(sea: Sea) {
  for one in sea.walruses {
    :climbing(climb) = one.doing else continue
    ice = sea.floe(climb.seat.floe) else panic("a climber has ice to climb")
    (berth, side) = polygon.walk(ice.outline(), climb.seat.along)
    expect side.dip().abs() <= 12.0
    expect -berth.y <= 0.9 + one.length() * most_rise_in_a_meter
    if climb.progress > 0.0 { continue }
    for reach in [-0.49, -0.25, 0.25, 0.49] {
      expect polygon.walk(ice.outline(), climb.seat.along + reach * one.length()).1.dip().abs()
        <= 12.0
    }
  }
}

// Checks the forces, the climbs and the room at each step, and then that the sea can be kept.
pub fn step_checking_everything(edit sea: Sea, time: Duration) {
  var room = RoomChecker()
  for _ in 0..ticks_in(time) {
    were_swimming = sea.walruses.filter(one => one.doing is :swimming).map(one => one.id)
    before = copy sea
    sea.step()
    scales.check_step(before, sea)
    check_climbers(sea)
    room.check(sea)
    expect not sea.walruses.any(one => one.doing is :riding(_) and were_swimming.has(one.id))
  }

  check_it_comes_back(sea)
}

// A sea that's kept at this moment is accepted, and is the same sea.
fn check_it_comes_back(take left: Sea) {
  var found = left.kept().sea(left.half_width) else panic("a real sea was refused")
  expect found.chosen()?.id == left.chosen()?.id
  if left.walruses.any(one => one.doing is :climbing(_)) { return }

  // Nothing that matters is lost, since it carries on just as it would have.
  left.let_go()
  left.step()
  found.step()
  expect found == left
}

// How far the deepest corner of one floe is inside another.
fn deepest_overlap(sea: Sea) -> F64 {
  var deepest = 0.0
  for ice in sea.floes {
    for other in sea.floes {
      for corner in ice.outline() {
        if other.id == ice.id or not other.contains(corner) { continue }
        var depth = F64.infinity()
        for side in polygon.edges(other.outline()) { depth = min(depth, side.distance(corner)) }
        deepest = max(deepest, depth)
      }
    }
  }

  deepest
}

test "after any session, the ice is apart and the sea holds it up" (
  scene: Scene,
  moves: List<Move>,
) {
  set_time_limit(5m)
  var sea = scene.sea(13.0)
  for move in moves[..min(moves.size, 10)] {
    make(edit sea, move) catch Refusal(_) {}
    step_checking_everything(edit sea, 2s)
    sea.let_go()
  }

  check_it_settles(edit sea)
}

pub fn check_it_settles(edit sea: Sea) {
  step_checking_everything(edit sea, 15s)
  expect deepest_overlap(sea) < 0.15
  expect sea.walruses.all(one => one.at.x.abs() < sea.half_width + 7.0 and one.at.y.abs() < 8.0)

  // Ice that was pinned under other ice can slip out late, and drag holds it back as it comes up.
  // The rest has to balance meanwhile, and then all of it is weighed again.
  for tries_left in reverse 0..3 {
    before = copy sea
    forces = total_forces(edit sea)
    excused = if tries_left > 0 { rising_or_touched(before, sea) } else { Set<Int>() }
    settled = forces.filter(piece => not excused.has(piece.floe))
    (weight, lift) = (settled.sum(piece => piece.weight), settled.sum(piece => piece.lift))
    expect lift.is_near(weight, 0.02 * weight)
    if excused.is_empty() { return }
  }
}

const steps_to_weigh = 900

data Forces { floe: Int, weight: F64 = 0.0, lift: F64 = 0.0 }

// Ice that's still bobbing has too much lift and too little by turns, so this adds up 15 seconds.
fn total_forces(edit sea: Sea) -> List<Forces> {
  var forces = sea.floes.map(ice => Forces { floe: ice.id })
  for _ in 0..steps_to_weigh {
    sea.step()
    for at, ice in sea.floes {
      forces[at].weight += F64(ice.weight) + sea.loads_on(ice).sum(load => load.kilograms)
      forces[at].lift += ice.lift()?.kilograms else 0.0
    }
  }

  forces
}

// The floes that rose over 2 m while they were weighed, and the ice that they touched. That takes
// in a whole pile, since a piece on top can't be weighed without the one that bears it.
fn rising_or_touched(take sea: Sea, after: Sea) -> Set<Int> {
  var found = Set<Int>()
  for at, ice in sea.floes {
    if ice.motion.at.y - after.floes[at].motion.at.y > 2.0 { found.add(ice.id) }
  }

  if found.is_empty() { return found }
  var touches = Set<(Int, Int)>()
  for _ in 0..steps_to_weigh {
    sea.step()
    for at, ice in sea.floes {
      for other in sea.floes[..at] {
        if polygon.overlap(ice.outline(), other.outline()) { touches.add((ice.id, other.id)) }
      }
    }
  }

  for _ in sea.floes {
    for (a, b) in touches {
      if found.has(a) { found.add(b) }
      if found.has(b) { found.add(a) }
    }
  }

  found
}

test "rising ice excuses the pile that it comes up under, and not the piece beside that" {
  var sea = Sea(13.0)
  riser = sea.add_ice(rectangle(-2.0, 5.0, 4.0, 1.0))
  slab = sea.add_ice(rectangle(-4.0, -0.3, 8.0, 3.0))
  rider = sea.add_ice(rectangle(-1.0, -0.9, 2.0, 0.5))
  sea.add_ice(rectangle(7.0, -0.2, 4.0, 2.0))
  before = copy sea
  _ = total_forces(edit sea)
  expect rising_or_touched(before, sea) == Set.of([riser, slab, rider])
}

test "a climb ends when the ice rolls its place out of reach" {
  var sea = Scene.raft.sea(13.0)
  moves: List<Move> = [:roll, :drag(0, 2, 1), :draw([2, 1, 1], 0, 0), :roll, :drag(0, 0, 0)]
  for move in moves {
    make(edit sea, move)
    step_checking_everything(edit sea, 2s)
    sea.let_go()
  }

  step_checking_everything(edit sea, 15s)
}

test "a spike rests on the ice, and doesn't sink into it" {
  var sea = Scene.raft.sea(13.0)
  make(edit sea, :draw([27, 1, 1, 1, 1], 3, 0))
  step_checking_everything(edit sea, 17s)
  expect deepest_overlap(sea) < 0.05
}
