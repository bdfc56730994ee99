// Random sessions, to check what has to hold whatever someone does.
import ./moves { Move, make_move }
import ./polygon { rectangle }
import ./scenes { Scene }
import ./sea { Refusal, Sea }
import ./sea_checks {
  check_it_settles, deepest_overlap, rising_or_touched, step_checking_everything, total_forces,
}

test "after any session, the ice is apart and the sea holds it up" (
  scene: Scene,
  moves: List<Move>,
) {
  set_time_limit(5m)
  var sea = scene.sea(13.0)
  for move in moves[..min(moves.size, 10)] {
    make_move(edit sea, move) catch Refusal(_) {}
    step_checking_everything(edit sea, 2s)
    sea.let_go()
  }

  check_it_settles(edit sea)
}

test "rising ice excuses the pile that it comes up under, and not the piece beside that" {
  var sea = Sea(13.0)
  riser = sea.add_ice(rectangle(-2.0, 5.0, 4.0, 1.0))
  slab = sea.add_ice(rectangle(-4.0, -0.3, 8.0, 3.0))
  rider = sea.add_ice(rectangle(-1.0, -0.9, 2.0, 0.5))
  sea.add_ice(rectangle(7.0, -0.2, 4.0, 2.0))
  before = copy sea
  _ = total_forces(edit sea)
  expect rising_or_touched(before, sea) == Set.of([riser, slab, rider])
}

test "a climb ends when the ice rolls its place out of reach" {
  var sea = Scene.raft.sea(13.0)
  moves: List<Move> = [:roll, :drag(0, 2, 1), :draw([2, 1, 1], 0, 0), :roll, :drag(0, 0, 0)]
  for move in moves {
    make_move(edit sea, move)
    step_checking_everything(edit sea, 2s)
    sea.let_go()
  }

  step_checking_everything(edit sea, 15s)
}

test "a spike rests on the ice, and doesn't sink into it" {
  var sea = Scene.raft.sea(13.0)
  make_move(edit sea, :draw([27, 1, 1, 1, 1], 3, 0))
  step_checking_everything(edit sea, 17s)
  expect deepest_overlap(sea) < 0.05
}
