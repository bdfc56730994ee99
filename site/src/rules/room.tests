// Whether walruses get the room that they need, however their ledge ends.
import ./haul_out { Kind }
import ./polygon { Point, point, rectangle }
import ./reading
import ./room_checks { meters_apart, step_checking_room }
import ./sea { Sea }
import ./shapes { outline_of }
import ./stepping { happens_within, step_for, step_until_climbing }

fn afloat(outline: [Point]) -> Sea {
  var sea = Sea(12.0)
  sea.add_ice(outline)
  step_checking_room(edit sea, 10s)
  sea
}

// Its level top is 2.6 m wide.
fn hump() -> List<Point> {
  outline_of([(-1.3, -0.8), (1.3, -0.8), (6.0, 0.6), (6.0, 3.4), (-6.0, 3.4), (-6.0, 0.6)])
}

// The bull lies over 0.9 m of the top, at its right end.
fn hump_with_bull() -> Sea {
  var sea = afloat(hump())
  expect sea.floes[0].weight == 80_366
  sea.add_walrus(:bull, point(1.5, -2.0))
  step_checking_room(edit sea, 10s)
  sea
}

fn count_and_kilograms_aboard(sea: Sea) -> (Int, Int) {
  figures = reading.of(sea.floes[0], sea.loads_on(sea.floes[0]))
  (figures.walrus_count, figures.tally(:kilograms).aboard)
}

test "a bull stays in the water when another lies across the end of the ledge" {
  var sea = hump_with_bull()
  sea.call_walrus(:bull)
  for _ in 0..60 * 60 {
    sea.step()
    expect sea.walruses[1].seat() is none
  }

  expect count_and_kilograms_aboard(sea) == (1, 1500)
}

test "a calf fits beside that bull, and doesn't lie in it" {
  var sea = hump_with_bull()
  lay_at = sea.walruses[0].along(0)
  sea.call_walrus(:calf)
  step_checking_room(edit sea, 60s)
  expect sea.walruses[0].along(0) == lay_at
  expect count_and_kilograms_aboard(sea) == (2, 1900)
  expect meters_apart(sea, sea.walruses[0], sea.walruses[1]) is some(meters) and meters >= 1.65
}

test "bulls count one who's lying where the ledge dips under water" {
  var sea = afloat(rectangle(-3.5, -0.2, 7.0, 2.0))
  for _ in 0..4 {
    sea.call_walrus(:bull)
    step_checking_room(edit sea, 1s)
  }

  step_checking_room(edit sea, 60s)
}

test "a climber lets go when another lands across the far end of its ledge" {
  var sea = afloat(hump())
  sea.call_walrus(:bull)
  step_until_climbing(edit sea)
  sea.add_walrus(:bull, point(1.5, -1.2))
  step_checking_room(edit sea, 10s)
  expect sea.walruses[0].doing is :swimming and sea.walruses[1].doing is :riding(_)
}

test "a lone walrus stays where it lands past a ledge's end, and pulls itself in if it's short of that" {
  (dropped, settled) = each((1.5, 1.5), (-1.5, -1.5), (1.1, 0.2), (-1.1, -0.2))
  var sea = afloat(hump())
  drawn = copy sea.floes[0]
  sea.add_walrus(:bull, point(dropped, -2.0))
  step_checking_room(edit sea, 10s)
  expect drawn.to_world(sea.floes[0].to_local(sea.walruses[0].at)).x.is_near(settled, 0.03)
}

test "twelve bulls in one heap all find room" {
  var sea = Sea(16.0)
  sea.add_ice(outline_of([(0.0, -0.6), (15.0, -0.5), (15.0, 4.5), (-15.0, 4.5), (-15.0, -0.5)]))
  for _ in 0..12 { sea.add_walrus(:bull, point(0.0, -1.0)) }

  // The last has 13.9 m to go, at 1.1 m a second.
  step_for(edit sea, 13s)
  expect count_and_kilograms_aboard(sea) == (12, 18_000)
  for at in 1..12 {
    expect meters_apart(sea, sea.walruses[at - 1], sea.walruses[at]) is some(meters)
      and meters >= 2.18
  }
}

test "two cows on either side of a peak move apart, though the outline begins between them" {
  var sea = afloat(outline_of([(0.0, -1.2), (6.0, 0.4), (6.0, 3.0), (-6.0, 3.0), (-6.0, 0.4)]))
  for x in [-0.3, 0.3] { sea.add_walrus(:cow, point(x, -2.0)) }
  step_checking_room(edit sea, 5s)
  expect meters_apart(sea, sea.walruses[0], sea.walruses[1]) is some(meters)
    and meters.is_near(1.7, 0.02)
}

// What lies beyond one end of a level top.
type Edge = cliff | slope | shallows | bank | step | roof | ridge

// The corners past the top's right end, which is at (0, 0).
fn Edge.corners(self) -> List<(F64, F64)> {
  match self {
    :cliff => []
    :slope => [(3.5, 1.0)]
    :shallows => [(6.0, 0.9)]
    :bank => [(1.5, -0.9), (2.0, -0.9)]
    :step => [(0.02, -0.3), (1.0, -0.3)]
    :roof => [(2.0, 0.0), (2.0, -0.6), (0.0, -0.6), (0.0, -0.9), (2.5, -0.9)]
    :ridge => [(0.3, -0.1), (0.6, 0.0), (2.2, 0.0)]
  }
}

type Decimeters = Int where 10 <= it <= 80
type Percent = Int where -100 <= it <= 100

// A walrus is dropped at some percent of the way from the top's middle to 1.5 m past an end.
type Arrival = call(Kind) | drop(Kind, Percent) | drop_low(Kind, Percent)

fn ice_between(left: Edge, right: Edge, half: F64) -> List<Point> {
  top = left.corners().reversed().map(((x, y)) => point(-half - x, y - 0.4))
    + [point(-half, -0.4), point(half, -0.4)]
    + right.corners().map(((x, y)) => point(half + x, y - 0.4))
  top + [point(top[top.size - 1].x, 2.6), point(top[0].x, 2.6)]
}

// Has walruses arrive a second apart, and gives them time to settle.
fn gather(left: Edge, right: Edge, width: Decimeters, arrivals: [Arrival]) -> ignorable Sea {
  half = F64(width) / 20.0
  var sea = Sea(12.0)
  sea.add_ice(ice_between(left, right, half))
  drawn = copy sea.floes[0]
  for arrival in arrivals {
    match arrival {
      :call(kind) => sea.call_walrus(kind)
      :drop(kind, percent) | :drop_low(kind, percent) => {
        spot = point(
          F64(percent) / 100.0 * (half + 1.5),
          if arrival is :drop(_, _) { -2.0 } else { -0.5 },
        )
        sea.add_walrus(kind, sea.floes[0].to_world(drawn.to_local(spot)))
      }
    }

    step_checking_room(edit sea, 1s)
  }

  step_checking_room(edit sea, 25s)
  sea
}

test "however a ledge ends, a climber has room and nobody stays lying in another" (
  left: Edge,
  right: Edge,
  width: Decimeters,
  arrivals: List<Arrival>,
) {
  set_time_limit(5m)
  gather(left, right, width, arrivals[..min(arrivals.size, 12)])
}

test "one whose middle is right at a ledge's end keeps its place in the row" {
  gather(:slope, :ridge, 54, [
    :drop_low(:calf, 0), :drop(:calf, 0), :call(:calf), :call(:calf), :drop(:cow, 0),
    :drop(:bull, 0), :drop(:bull, 0), :drop(:calf, 0),
  ])
}

test "a climber whose middle is right on a corner has the ledge that ends there" {
  gather(:slope, :cliff, 11, [:drop_low(:bull, 0), :call(:bull)])
}

test "bulls who overflow a hollow don't slide back into each other" {
  var sea = afloat(outline_of([
    (-7.0, -1.2), (-3.3, -1.2), (-1.8, -0.3), (1.8, -0.3), (3.3, -1.2), (7.0, -1.2), (7.0, 7.5),
    (-7.0, 7.5),
  ]))
  for x in [-1.0, 0.0, 1.0] { sea.add_walrus(:bull, point(x, -1.0)) }
  step_checking_room(edit sea, 20s)
  expect count_and_kilograms_aboard(sea) == (3, 4500)
}

type Meters = Int where 5 <= it <= 12
type Thickness = Int where 10 <= it <= 30

test "a crowd that's called to a plain block has room, however it tips" (
  width: Meters,
  decimeters_thick: Thickness,
  kinds: List<Kind>,
) {
  set_time_limit(5m)
  thickness = F64(decimeters_thick) / 10.0
  var sea = Sea(12.0)
  sea.add_ice(rectangle(-F64(width) / 2.0, -thickness / 10.0, F64(width), thickness))
  for kind in [Kind.bull, :cow, :bull] + kinds[..min(kinds.size, 3)] {
    sea.call_walrus(kind)
    step_checking_room(edit sea, 1s)
  }

  step_checking_room(edit sea, 25s)
}

test "a bull doesn't climb into a gap of 2.03 m between two blocks, and a cow does" {
  (kind, fits) = each((Kind.bull, false), (Kind.cow, true))
  var sea = Sea(12.0)
  sea.add_ice(rectangle(-3.0, -0.2, 6.0, 5.0))
  sea.add_ice(rectangle(-3.0, -0.65, 1.87, 0.44))
  sea.add_ice(rectangle(0.9, -0.65, 2.1, 0.44))
  sea.add_walrus(kind, point(-2.0, 0.6))
  expect happens_within(edit sea, 5s, now => now.walruses[0].seat()?.floe == 0) == fits
}

type Bevel = Int where 1 <= it <= 20

test "however the ends of a top are beveled, and however it tips, a climber's berth is level" (
  width: Meters,
  decimeters_long: Bevel,
  centimeters_down: Bevel,
  kind: Kind,
) {
  set_time_limit(5m)
  (half, run_in) = (F64(width) / 2.0, F64(decimeters_long) / 10.0)
  end = F64(centimeters_down) / 100.0 - 0.3
  var sea = Sea(12.0)
  sea.add_ice(outline_of([
    (-half, end),
    (run_in - half, -0.3),
    (half - run_in, -0.3),
    (half, end),
    (half, 2.5),
    (-half, 2.5),
  ]))
  sea.call_walrus(kind)
  step_checking_room(edit sea, 8s)
}

type Steps = Int where 0 <= it <= 80

test "wherever its ice is dragged, and whenever, a climber is within reach of it" (
  kind: Kind,
  delay: Steps,
  percent: Percent,
) {
  var sea = Sea(12.0)
  sea.add_ice(rectangle(-3.0, -0.3, 6.0, 3.0))
  sea.add_walrus(kind, point(-4.0, 0.5))
  step_until_climbing(edit sea)
  for _ in 0..delay { sea.step() }
  center = sea.floes[0].motion.at
  sea.grab(center)
  sea.drag(point(F64(percent) / 10.0, center.y))
  step_checking_room(edit sea, 2s)
}
