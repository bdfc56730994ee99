// Every sea that the page can make comes back, and one that breaks the rules doesn't.
import ./floe { KeptFloe }
import ./polygon { Segment, point, rectangle }
import ./scenes { Scene }
import ./sea { Refusal, Sea }
import ./shapes { Offset, floe_of, outline_of }
import ./sketch
import ./stepping { step_until_climbing }
import ./walrus

test "any scribble comes back, however it's sliced" (
  stroke: List<(Offset, Offset)>,
  slices: List<(Offset, Offset)>,
) {
  // A coarse grid puts many corners and edges in line.
  grid = each(1, 10)
  corners = stroke[..min(stroke.size, 60)].map(((x, y)) => point(F64(x / grid), F64(y / grid)))
  var sea = Sea(12.0)
  sea.add_ice(sketch.outline_from(corners.map(corner => corner * F64(grid) / 10.0)) else return)
  expect sea.kept().sea(12.0) is not none
  for (a, b) in slices[..min(slices.size, 8)] {
    _ = sea.slice(Segment {
      from: point(F64(a / 10), -6.0),
      to: point(F64(b / 10), 6.0),
    }) catch Refusal(_) {
      continue
    }

    expect sea.kept().sea(12.0) is not none
  }
}

test "what's left after hundreds of slices still weighs near enough to come back" {
  var sea = Sea(30.0)
  sea.add_ice(rectangle(-25.0, 0.0, 50.0, 1.0))
  for count in 1..300 {
    x = -25.0 + F64(count) * 0.16657
    _ = sea.slice(Segment { from: point(x, -1.0), to: point(x, 2.0) })
    expect sea.kept().sea(30.0) is not none
    sea.melt(sea.floes.min_by(ice => ice.motion.at.x.ordered_bits())?.id else panic("there's ice"))
  }
}

test "a climber comes back in the water, and what was held is let go" {
  var sea = Sea(12.0)
  sea.add_ice(rectangle(-4.0, -0.3, 8.0, 3.0))
  sea.call_walrus(:cow)
  step_until_climbing(edit sea, progress: 0.8)
  sea.grab(point(0.0, 2.0))
  expect sea.grip() is not none and sea.kept().sea(7.0)?.grip() is none
  sea.dangle_walrus(:calf, point(0.0, -3.0))
  found = sea.kept().sea(7.0) else panic("a real sea was refused")
  expect found.grip() is none and found.half_width == 7.0
  expect found.walruses[0].doing is :swimming and found.walruses[0].at.y > 0.0
  expect found.walruses[1].doing is :falling and found.walruses[1].at == sea.walruses[1].at
}

// Its weight and its center are right, so only its outline can be at fault.
fn piece(corners: [(F64, F64)]) -> KeptFloe { floe_of(outline_of(corners)).kept() }

test "a sea comes back with up to 14 pieces and 12 walruses" {
  (pieces, herd) = (each(0, 14, 15), each(0, 12, 13))
  var kept = Scene.raft.sea(12.0).kept()
  kept.floes = List.filled(pieces, kept.floes[0])
  kept.walruses = List.filled(herd, kept.walruses[0])
  for at, edit ice in kept.floes { ice.id = at }
  for at, edit one in kept.walruses { one.id = 20 + at }
  kept.next_id = 40
  expect (kept.sea(12.0) is none) == (pieces == 15 or herd == 13)
}

test "an outline that couldn't have been drawn spoils the whole sea" {
  var kept = Scene.raft.sea(12.0).kept()
  kept.floes[0] = match each("crossed", "crossed at a corner", "twice round", "crumb") {
    "crossed" => piece([(0.0, 0.0), (6.0, 0.0), (2.0, 4.0), (4.0, 4.0)])
    "crossed at a corner" =>
      piece([(0.0, 0.0), (6.0, 0.0), (3.0, 3.0), (2.0, 4.0), (4.0, 4.0), (3.0, 3.0)])
    "twice round" => piece([(0.0, 0.0), (6.0, 0.0), (3.0, 3.0), (0.0, 0.0), (6.0, 0.0), (3.0, 3.0)])
    else => piece([(0.0, 0.0), (0.2, 0.0), (0.2, 0.2)])
  }

  expect kept.sea(12.0) is none
}

type Damage =
  | light
  | heavy
  | no_outline
  | backward
  | off_center
  | far_ice
  | fast_ice
  | whirling
  | twin_ice
  | twin_walrus
  | future_ice
  | future_walrus
  | future_choice
  | future_seat
  | last_id
  | far_walrus
  | wide_walrus
  | endless_sulk

test "any other damage spoils the whole sea" {
  var kept = Scene.raft.sea(12.0).kept()
  expect kept.sea(12.0) is not none
  match each(Damage.all) {
    :light => kept.floes[0].weight = 1
    :heavy => kept.floes[0].weight += 2000
    :no_outline => kept.floes[0].shape.clear()
    :backward => kept.floes[0].shape.reverse()
    :off_center => for edit corner in kept.floes[0].shape { corner.x += 1.0 }
    :far_ice => kept.floes[0].motion.at.x = 1e300
    :fast_ice => kept.floes[0].motion.velocity.y = -1e9
    :whirling => kept.floes[0].motion.spin = 1e9
    :twin_ice => kept.floes.push(copy kept.floes[0])
    :twin_walrus => kept.walruses.push(copy kept.walruses[0])
    :future_ice => kept.floes[0].id = kept.next_id
    :future_walrus => kept.walruses[0].id = kept.next_id
    :future_choice => kept.touched_id = kept.next_id
    :future_seat => kept.walruses[0].doing = :riding(walrus.Seat { floe: kept.next_id, along: 1.0 })
    :last_id => kept.next_id = Int.max_value()
    :far_walrus => kept.walruses[0].at.y = 1e300
    :wide_walrus => kept.walruses[0].facing = 3.0
    :endless_sulk => kept.walruses[0].sulks_until = 1e6
  }

  expect kept.sea(12.0) is none
}
