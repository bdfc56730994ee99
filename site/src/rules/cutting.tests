// What Slice and Split do to the sea's ice, and to the walruses who are on it.
import ./polygon { rectangle }
import ./shapes { Offset, Spoke, arch, star }
import ./stepping { float_and_call, riders, step_for, step_until_climbing }

fn upright_cut(x: F64) -> Segment { Segment { from: point(x, -9.0), to: point(x, 9.0) } }

test "one stroke cuts every floe in its way, and leaves the others alone" {
  var sea = Sea(10.0)
  sea.add_ice(rectangle(-1.0, 0.0, 4.0, 1.0))
  sea.add_ice(rectangle(5.0, 0.0, 2.0, 1.0))
  sea.add_ice(rectangle(-1.0, 3.0, 2.0, 1.0))
  cuts = sea.slice(upright_cut(0.0))
  expect cuts
    == [Cut { whole: 7336, pieces: [5502, 1834] }, Cut { whole: 3668, pieces: [1834, 1834] }]
  expect sea.floes.map(ice => ice.id) == [3, 4, 1, 5, 6]
  expect sea.slice(upright_cut(9.0)) fails Refusal.nothing_cut
}

test "a full sea takes no more ice, drawn or sliced" {
  var sea = Sea(10.0)
  for at in 0..14 { sea.add_ice(rectangle(F64(at) - 7.0, 0.0, 0.9, 0.9)) }
  expect sea.add_ice(rectangle(0.0, -3.0, 1.0, 1.0)) fails Refusal.too_much_ice
  expect sea.slice(upright_cut(0.5)) fails Refusal.too_much_ice
}

test "a floe that's alone is split as a stroke down through its center would cut it" (
  spokes: List<Spoke>,
) {
  var sea = Sea(10.0)
  id = sea.add_ice(star(spokes))
  var sliced = copy sea
  cuts = sliced.slice(upright_cut(sea.floes[0].motion.at.x))
  expect [sea.split(id)] == cuts
  expect sea.floes.map(ice => ice.id) == sliced.floes.map(ice => ice.id)
  expect sea.add_ice(star([])) == sliced.add_ice(star([]))
}

test "a floe that's too small to split is refused" {
  var sea = Sea(10.0)
  small = sea.add_ice(rectangle(0.0, 0.0, 0.4, 0.4))
  expect sea.split(small) fails Refusal.nothing_cut
}

test "Split can fill the sea's last place, whatever else is in its line, and no more" {
  var sea = Sea(10.0)
  chosen = sea.add_ice(arch(0.0))
  sea.add_ice(rectangle(2.2, 2.0, 1.6, 1.0))
  for at in 0..11 { sea.add_ice(rectangle(F64(at) - 7.0, -3.0, 0.9, 0.9)) }
  expect sea.split(chosen) == Cut { whole: 33_012, pieces: [16_506, 16_506] }
  expect sea.floes.size == 14
  expect sea.split(1) fails Refusal.too_much_ice
}

test "riders stay on their own pieces when the ice is sliced between them" {
  var sea = float_and_call(rectangle(-6.0, -0.4, 12.0, 4.0), [:calf, :calf])
  _ = sea.slice(Segment { from: point(0.0, -5.0), to: point(0.0, 9.0) })
  step_for(edit sea, 1s)
  expect riders(sea).size == 2
  expect sea.floes.map(ice => sea.loads_on(ice).size) == [1, 1]
}

test "a cut leaves each walrus weighing just where it did, on the piece that's under it" (
  spokes: List<Spoke>,
  drops: List<Offset>,
  top: Offset,
  bottom: Offset,
) {
  var sea = Sea(12.0)
  sea.add_ice(star(spokes, x: -4.0))
  sea.add_ice(rectangle(1.0, -0.3, 7.0, 3.0))
  for x in [-25, 25] + drops[..min(drops.size, 8)] {
    sea.add_walrus(:calf, point(F64(x) / 6.0, -5.0))
  }

  step_for(edit sea, 1500ms)
  before = copy sea
  _ = match each("across", "down", "split") {
    "across" => sea.slice(Segment {
      from: point(-11.0, F64(top) / 20.0),
      to: point(11.0, F64(bottom) / 20.0),
    })
    "down" =>
      sea.slice(Segment { from: point(F64(top) / 6.0, -9.0), to: point(F64(bottom) / 6.0, 12.0) })
    else => [sea.split(top.floor_mod(2))]
  } catch Refusal(_) {
    return
  }

  for at, one in sea.walruses {
    was = before.floes.filter_map(ice => before.walruses[at].load_on(ice))
    now = sea.floes.filter_map(ice => one.load_on(ice))
    expect one.at == before.walruses[at].at and now.size == was.size
    if now is [load] {
      expect load.kilograms == was[0].kilograms and (load.at - was[0].at).length() < 1e-4
    }
  }
}

test "a walrus whose very middle is cut through counts on just one piece, and lies on its top" {
  var sea = Sea(12.0)
  sea.add_ice(rectangle(-6.0, -0.4, 12.0, 4.0))
  sea.add_walrus(:calf, point(each(0.0, 1e-12, -1e-12), -0.45))
  while sea.walruses[0].seat() is none { sea.step() }
  _ = sea.split(0)
  expect sea.floes.map(ice => sea.loads_on(ice).size).sorted() == [0, 1]
  for _ in 0..60 {
    sea.step()
    expect sea.walruses[0].doing is :riding(_)
  }
}

test "a slice that's refused for want of room moves no walrus to a piece" {
  var sea = float_and_call(rectangle(-4.0, -0.3, 8.0, 3.0), [:cow])
  for at in 0..13 { sea.add_ice(rectangle(F64(at) - 7.0, -5.0, 0.9, 0.9)) }
  before = copy sea
  expect sea.slice(Segment {
    from: point(0.0, -2.0),
    to: point(0.0, 9.0),
  }) fails Refusal.too_much_ice

  expect sea == before
}

test "a climber whose ice is cut counts at once, and climbs on only if its piece has room" {
  (x, has_room) = each((2.0, true), (-2.6, false))
  var sea = Sea(12.0)
  sea.add_ice(rectangle(-4.0, -0.3, 8.0, 3.0))
  sea.call_walrus(:cow)
  step_until_climbing(edit sea, progress: 0.5)
  carried = sea.loads_on(sea.floes[0])[0].kilograms
  _ = sea.slice(Segment { from: point(x, -2.0), to: point(x, 9.0) })
  left = sea.floes.min_by(ice => ice.motion.at.x.ordered_bits()) else panic("there's ice")
  expect sea.loads_on(left).map(load => load.kilograms) == [carried]
  sea.step()
  expect (sea.walruses[0].doing is :climbing(_)) == has_room
  step_for(edit sea, 1s)
  expect (sea.walruses[0].doing is :riding(_)) == has_room
}
