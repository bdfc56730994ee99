// Whether a swimmer gets out of the water, or says why it can't, wherever it is.
import ./haul_out { Kind }
import ./polygon { point, rectangle }
import ./room
import ./sea { Sea }

// Two level blocks, with a gap between them in the middle of the sea.
fn pair_of_blocks(gap: F64, width: F64, top: F64, height: F64) -> Sea {
  var sea = Sea(12.0)
  for left in [-gap / 2.0 - width, gap / 2.0] { sea.add_ice(rectangle(left, top, width, height)) }
  sea
}

test "a walrus who's dropped into a narrow gap climbs out of it, and stays out" {
  (kind, gap) = each((Kind.bull, 1.0), (Kind.cow, 0.6))
  var sea = pair_of_blocks(gap, 6.0, -0.3, 3.0)
  sea.add_walrus(kind, point(0.0, -2.0))
  for _ in 0..2 {
    room.run(edit sea, 30)
    expect sea.walruses[0].doing is :riding(_)
  }

  for _ in 0..30 * 60 {
    sea.step()
    expect sea.walruses[0].doing is :riding(_)
  }
}

test "a bull in the gap between two calves' blocks says that there's no room" {
  var sea = pair_of_blocks(0.6, 2.6, -0.2, 1.8)
  for x in [-1.6, 1.6] { sea.add_walrus(:calf, point(x, -2.0)) }
  room.run(edit sea, 10)
  sea.add_walrus(:bull, point(0.0, -2.0))
  for _ in 0..30 * 60 {
    sea.step()
    expect sea.walruses[2].seat() is none
      and sea.walruses[..2].all(calf => calf.doing is :riding(_))
  }

  expect sea.walruses[2].complaint == :too_narrow
}
