import ./haul_out { Kind }
import ./polygon { point, rectangle }
import ./sea { Sea }
import ./shapes { floe_of, outline_of }
import ./stepping { float_and_call, happens_within, riders, step_for, step_until_climbing }

fn are_apart(row: [Walrus]) -> Bool {
  row.all(
    a => row.all(
      b => a.id == b.id or (a.at.x - b.at.x).abs() >= (a.length() + b.length()) / 2.0 - 0.05
    )
  )
}

test "walruses haul out and shuffle along, until there's no room for the next" {
  sea = float_and_call(rectangle(-3.2, -0.5, 6.4, 5.0), [:cow, :cow, :cow, :cow, :calf])
  expect riders(sea).map(one => one.kind).count(kind => kind == :cow) == 3
  expect riders(sea).size == 4 and are_apart(riders(sea))
  expect sea.walruses[3].complaint == :no_room
  expect (sea.floes[0].lift()?.kilograms else 0.0).is_near(58_688.0 + 3100.0, 60.0)
}

test "a tall berg's top is too high" {
  sea = float_and_call(rectangle(-6.0, -1.0, 12.0, 9.5), [:bull])
  expect riders(sea).is_empty() and sea.walruses[0].complaint == :too_high
}

test "a pitched roof is too steep" {
  roof = outline_of([
    (0.0, -1.0), (3.0, 0.0), (6.0, 0.9), (6.0, 2.0), (-6.0, 2.0), (-6.0, 0.9), (-3.0, 0.0),
  ])
  sea = float_and_call(roof, [:calf])
  expect riders(sea).is_empty() and sea.walruses[0].complaint == :too_steep
}

test "a walrus passes a near floe that's too small for a far one that isn't" {
  var sea = Sea(12.0)
  sea.add_ice(rectangle(-8.0, -0.1, 2.0, 1.0))
  sea.add_ice(rectangle(0.0, -0.3, 8.0, 3.0))
  sea.call_walrus(:bull)
  step_for(edit sea, 15s)
  expect sea.walruses[0].seat()?.floe == 1
}

test "a climber lets go if its ledge is lifted out of reach" {
  var sea = Sea(8.0)
  sea.add_ice(rectangle(-4.0, -0.3, 8.0, 3.0))
  sea.call_walrus(:cow)
  step_until_climbing(edit sea)
  sea.grab(point(0.0, 1.0))
  sea.drag(point(0.0, -2.0))
  step_for(edit sea, 3s)
  expect sea.walruses[0].doing is :swimming
}

test "walruses dropped in a heap spread out" {
  var sea = Sea(12.0)
  sea.add_ice(rectangle(-5.0, -0.4, 10.0, 4.0))
  for kind in Kind.all { sea.add_walrus(kind, point(0.0, -2.0)) }
  step_for(edit sea, 8s)
  expect riders(sea).size == 3 and are_apart(riders(sea))
}

test "riders float off ice that's held under" {
  var sea = float_and_call(rectangle(-4.0, -0.3, 8.0, 3.0), [:cow, :bull])
  expect riders(sea).size == 2
  sea.grab(point(0.0, 1.0))
  sea.drag(point(0.0, 6.0))
  step_for(edit sea, 4s)
  expect sea.walruses.all(one => one.doing is :swimming and one.at.y < 2.0)
}

test "a calf doesn't queue behind a bull who has no room" {
  var sea = Sea(12.0)
  sea.add_ice(rectangle(-1.0, -0.2, 2.0, 2.0))
  sea.add_walrus(:bull, point(-3.0, 0.6))
  sea.add_walrus(:calf, point(-6.0, 0.6))
  expect happens_within(edit sea, 10s, now => now.walruses[1].doing is :climbing(_))
}

test "a bull can climb ice that's right at the edge of the window" {
  var sea = Sea(6.0)
  sea.add_ice(rectangle(-6.0, -0.3, 8.0, 3.0))
  sea.call_walrus(:bull)
  step_for(edit sea, 10s)
  expect riders(sea).size == 1
}

test "a bull who sinks a thin floe gives it up for a better one" {
  var sea = Sea(12.0)
  sea.add_ice(rectangle(-8.0, -0.05, 3.0, 0.5))
  sea.add_ice(rectangle(0.0, -0.3, 8.0, 3.0))
  sea.call_walrus(:bull)
  step_for(edit sea, 25s)
  expect sea.walruses[0].doing is :riding(seat) and seat.floe == 1
}

test "a walrus on ice that's stacked on other ice still weighs it down" {
  var sea = Sea(12.0)
  sea.add_ice(rectangle(-6.0, -0.4, 12.0, 4.0))
  sea.add_ice(rectangle(-1.5, -1.0, 3.0, 0.5))
  sea.add_walrus(:bull, point(0.0, -1.5))
  step_for(edit sea, 25s)
  expect sea.walruses[0].seat()?.floe == 1
  expect (sea.floes[0].lift()?.kilograms else 0.0).is_near(88_032.0 + 2751.0 + 1500.0, 100.0)
}

test "each end of a sloping ledge has its own height" {
  place = Ledge {
    floe: 0,
    start: 0.0,
    width: 6.0,
    left: point(0.0, -1.2),
    right: point(6.0, -0.3),
    slope: 9.0,
    lap: 20.0,
  }

  cow = Walrus(1, :cow, point(-1.0, 0.5))
  choice = best_approach(cow, approaches([place], [cow], []), []) else panic("there's a ledge")
  expect choice.end == :right and choice.landing == Landing { height: 0.3, slope: 9.0, room: 600 }
}

test "beside a walrus who lies across a ledge's end, the height is taken where the free ice begins" {
  // The top rises from 0.8 m at its left end to 1.4 m at its right, and a slope leads up to it.
  floes = [floe_of(outline_of([(-2.0, -0.2), (0.0, -0.8), (6.0, -1.4), (6.0, 3.0), (-2.0, 3.0)]))]
  top = ledge.survey(floes).first_where(place => place.is_level()) else panic("the top is level")
  var bull = Walrus(1, :bull, point(0.0, 0.0))
  bull.ride(Seat { floe: 0, along: 2.0 }, floes[0], 0.0)
  cow = Walrus(2, :cow, point(-3.0, 0.5))
  landing = approaches([top], [bull, cow], floes)[0].landing

  // The slope is 2.09 m long, so 1.02 m of the bull is on the top's 6.02 m, rounded against the
  // cow.
  expect landing.room == 500 and landing.height.is_near(0.9015, 0.001)
}

test "a bull lets go when its weight tips the ice under its tail past 12 degrees" {
  // The top's first 0.8 m slopes at 10 degrees, and the rest is flat.
  var sea = Sea(12.0)
  sea.add_ice(outline_of([(-3.0, -0.2), (-2.2, -0.34), (3.0, -0.34), (3.0, 2.8), (-3.0, 2.8)]))
  step_for(edit sea, 10s)
  sea.call_walrus(:bull)
  step_until_climbing(edit sea)
  while sea.walruses[0].doing is :climbing(_) {
    expect polygon.edge(sea.floes[0].outline(), 0).dip().abs() <= 12.0
    sea.step()
  }

  expect sea.walruses[0].doing is :falling
}

test "a climber stays with ice that's dragged away" {
  var sea = Sea(13.0)
  sea.add_ice(rectangle(-8.0, -0.3, 6.0, 3.0))
  sea.call_walrus(:cow)
  step_until_climbing(edit sea)
  sea.grab(sea.floes[0].motion.at)
  sea.drag(point(9.0, sea.floes[0].motion.at.y))
  while sea.walruses[0].doing is :climbing(_) {
    expect polygon.bounds(sea.floes[0].outline()).low.x - sea.walruses[0].at.x <= 1.7
    sea.step()
  }

  expect riders(sea).size == 1
}

test "a ledge whose only low end is under another walrus has no room, and isn't too high" {
  floes = [floe_of(outline_of([(-2.0, -0.2), (0.0, -0.8), (6.0, -1.4), (6.0, 3.0), (-2.0, 3.0)]))]
  var bull = Walrus(1, :bull, point(0.0, 0.0)), cow = Walrus(2, :cow, point(-3.0, 0.5))
  bull.ride(Seat { floe: 0, along: 2.0 }, floes[0], 0.0)
  choices = approaches(ledge.survey(floes), [bull, cow], floes)
  for _ in 0..600 {
    var queue = List<QueueEntry>()
    expect swim(edit cow, choices, edit queue, 12.0, 1.0 / 60.0) is none
  }

  expect cow.complaint == :no_room
}
