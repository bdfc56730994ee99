// Whether walruses get the room that they need, however their ledge ends.
import ./haul_out { Kind }
import ./ledge { Ledge }
import ./polygon { Point, point, rectangle }
import ./reading
import ./sea { Sea }
import ./shapes { outline_of }
import ./walrus { Seat, Walrus }

// The meters of a climber's ledge that no part of another walrus is on.
fn free_meters(sea: Sea, climber: Walrus, seat: Seat) -> F64 {
  place = ledge.survey(sea.floes).first_where(place => {
    place.floe == seat.floe and (seat.along - place.start).floor_mod(place.lap) <= place.width
  }) else panic("a climber has a ledge")

  var free = place.width
  for other in sea.walruses {
    berth = other.seat() else continue
    if other.id == climber.id or berth.floe != seat.floe { continue }
    middle = shortest(berth.along - (place.start + place.width / 2.0), place.lap)
    (tail, head) = (middle - other.length() / 2.0, middle + other.length() / 2.0)
    free -= max(min(head, place.width / 2.0) - max(tail, -place.width / 2.0), 0.0)
  }

  free
}

// The same way round an outline, by the shorter side.
fn shortest(meters: F64, lap: F64) -> F64 { meters - lap * (meters / lap).round() }

// The meters along the ice between two riders' middles, if they're on one floe.
fn meters_apart(sea: Sea, a: Walrus, b: Walrus) -> F64? {
  (:riding(first), :riding(second)) = (a.doing, b.doing) else return none
  if first.floe != second.floe { return none }
  ice = try sea.floe(first.floe)
  shortest(first.along - second.along, polygon.perimeter(ice.outline())).abs()
}

fn check_climbers(sea: Sea) {
  for one in sea.walruses {
    :climbing(climb) = one.doing else continue
    expect free_meters(sea, one, climb.seat) >= one.length() - 1e-9
  }
}

fn run(edit sea: Sea, seconds: Int) {
  for _ in 0..seconds * 60 {
    sea.step()
    check_climbers(sea)
  }
}

fn afloat(outline: [Point]) -> Sea {
  var sea = Sea(12.0)
  sea.add_ice(outline)
  run(edit sea, 10)
  sea
}

// The hump's level top is 2.6 m wide, and the bull lies over 0.9 m of it, at its right end.
fn hump_with_bull() -> Sea {
  var sea = afloat(outline_of([
    (-1.3, -0.8), (1.3, -0.8), (6.0, 0.6), (6.0, 3.4), (-6.0, 3.4), (-6.0, 0.6),
  ]))
  expect sea.floes[0].weight == 80_366
  sea.add_walrus(:bull, point(1.5, -2.0))
  run(edit sea, 10)
  sea
}

fn aboard(sea: Sea) -> (Int, Int) {
  figures = reading.of(sea.floes[0], sea.loads_on(sea.floes[0]))
  (figures.walrus_count, figures.walrus_kilograms)
}

test "a bull stays in the water when another lies across the end of the ledge" {
  var sea = hump_with_bull()
  sea.call_walrus(:bull)
  for _ in 0..60 * 60 {
    sea.step()
    expect sea.walruses[1].seat() is none
  }

  expect aboard(sea) == (1, 1500)
}

test "a calf fits beside that bull, and doesn't lie in it" {
  var sea = hump_with_bull()
  sea.call_walrus(:calf)
  run(edit sea, 60)
  expect aboard(sea) == (2, 1900)
  expect meters_apart(sea, sea.walruses[0], sea.walruses[1]) is some(meters) and meters >= 1.65
}

test "bulls count one who's lying where the ledge dips under water" {
  var sea = afloat(rectangle(-3.5, -0.2, 7.0, 2.0))
  for _ in 0..4 {
    sea.call_walrus(:bull)
    run(edit sea, 1)
  }

  run(edit sea, 60)
}
