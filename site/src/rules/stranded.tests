// Whether a swimmer gets out of the water, or says why it can't, wherever it is.
import ./haul_out { Kind }
import ./ledge { Ledge }
import ./moves { Move, Window, make_move }
import ./polygon { point, rectangle }
import ./room_checks { free_meters, step_checking_room }
import ./scenes { Scene }
import ./sea { Refusal, Sea }
import ./shapes { Offset, outline_of }
import ./stepping { happens_within, step_for }
import ./walrus { Walrus }

// Two level blocks, with a gap between them in the middle of the sea.
fn pair_of_blocks(gap: F64, width: F64, top: F64, height: F64) -> Sea {
  var sea = Sea(12.0)
  for left in [-gap / 2.0 - width, gap / 2.0] { sea.add_ice(rectangle(left, top, width, height)) }
  sea
}

test "a walrus who's dropped into a narrow gap climbs out of it, and stays out" {
  (kind, gap) = each((Kind.bull, 1.0), (Kind.cow, 0.6))
  var sea = pair_of_blocks(gap, 6.0, -0.3, 3.0)
  sea.add_walrus(kind, point(0.0, -2.0))
  for _ in 0..2 {
    step_checking_room(edit sea, 30s)
    expect sea.walruses[0].doing is :riding(_)
  }

  for _ in 0..30 * 60 {
    sea.step()
    expect sea.walruses[0].doing is :riding(_)
  }
}

test "a bull in the gap between two calves' blocks says that there's no room" {
  var sea = pair_of_blocks(0.6, 2.6, -0.2, 1.8)
  for x in [-1.6, 1.6] { sea.add_walrus(:calf, point(x, -2.0)) }
  step_checking_room(edit sea, 10s)
  sea.add_walrus(:bull, point(0.0, -2.0))
  for _ in 0..30 * 60 {
    sea.step()
    expect sea.walruses[2].seat() is none
      and sea.walruses[..2].all(calf => calf.doing is :riding(_))
  }

  expect sea.walruses[2].complaint == :no_room
}

// This is time enough to cross the sea, and to let a few others climb first.
const seconds_to_wait = 30

// What a ledge is to a swimmer. Room is shared out in whole centimeters, so a tight fit is neither.
type Prospect = suits | crowded | neither

fn prospect(sea: Sea, one: Walrus, place: Ledge) -> Prospect {
  (left, right) = (-place.left.y, -place.right.y)
  if place.slope > 12.0 or min(left, right) > 0.9 { return :neither }
  if place.width < one.length() + 0.01 { return :neither }
  free = free_meters(sea, one, place)
  if free < one.length() { return :crowded }

  // Someone may be lying across the only low end.
  is_low = max(left, right) <= 0.9 or free == place.width
  if is_low and free >= one.length() + 0.1 { :suits } else { :neither }
}

// Leaves a sea alone, and checks that nobody treads water for long while some floe has a ledge that
// suits it. Nor may it be crowded out of all of them for long, while nobody says "No room!".
fn check_nobody_is_stranded(take sea: Sea) {
  var tenths_waiting = Map<(Int, Int, Prospect), Int>()
  for _ in 0..(seconds_to_wait + 15) * 10 {
    step_for(edit sea, 100ms)
    ledges = ledge.survey(sea.floes)
    is_said = sea.walruses.any(one => one.complaint == :no_room)
    var waiting = Map<(Int, Int, Prospect), Int>()
    for one in sea.walruses.filter(one => one.doing is :swimming) {
      has_a_ledge = ledges.any(place => prospect(sea, one, place) == :suits)
      for place in ledges {
        found = prospect(sea, one, place)
        if found == :neither or (found == :crowded and (is_said or has_a_ledge)) { continue }
        tenths = 1 + (tenths_waiting.get((one.id, place.floe, found)) else 0)
        expect tenths < seconds_to_wait * 10
        waiting[(one.id, place.floe, found)] = tenths
      }
    }

    tenths_waiting = waiting
  }
}

// A block's width and height, and the gap after it, in decimeters.
type Width = Int where 15 <= it <= 240
type Height = Int where 10 <= it <= 40
type Gap = Int where 0 <= it <= 60
type Blocks = List<(Width, Height, Gap)> where 1 <= it.size <= 4

// Each starts in the gap after one of the blocks, or up to 2.5 m to either side of its middle.
type Arrivals = List<(Kind, Offset, Offset)> where 1 <= it.size <= 5

fn row_of(blocks: Blocks, arrivals: Arrivals, window: Window = 40) -> Sea {
  var sea = Sea(F64(window) / 2.0), ends = List<F64>()
  var left = -F64(blocks.sum(((width, _, gap)) => width + gap)) / 20.0
  for (width, height, gap) in blocks {
    sea.add_ice(rectangle(left, -F64(height) / 100.0, F64(width) / 10.0, F64(height) / 10.0))
    ends.push(left + F64(width) / 10.0 + F64(gap) / 20.0)
    left += F64(width + gap) / 10.0 + 0.001
  }

  for (kind, which, beside) in arrivals {
    sea.add_walrus(kind, point(ends[which.floor_mod(ends.size)] + F64(beside) / 20.0, 0.6))
  }

  sea
}

test "in any row of blocks and any window, a swimmer climbs or says that there's no room" (
  blocks: Blocks,
  arrivals: Arrivals,
  window: Window,
) {
  set_time_limit(5m)
  check_nobody_is_stranded(row_of(blocks, arrivals, window: window))
}

test "a bull doesn't dither between a ledge that fits him exactly and another" {
  check_nobody_is_stranded(row_of([(88, 39, 0), (24, 10, 0)], List.filled(4, (Kind.bull, 0, 0))))
}

test "bulls who keep falling off a thin block don't keep a calf from its turn" {
  var sea = row_of([(40, 10, 0)], List.filled(3, (Kind.bull, 0, 0)) + [(Kind.calf, 0, 0)])
  expect happens_within(
    edit sea,
    1s * seconds_to_wait,
    now => now.walruses[3].doing is :climbing(_),
  )
}

test "after any session and some splits, a swimmer climbs or says that there's no room" (
  scene: Scene,
  moves: List<Move>,
  splits: List<Offset>,
  window: Window,
  latecomer: Kind,
) {
  set_time_limit(5m)
  var sea = scene.sea(13.0)
  for move in moves[..min(moves.size, 4)] {
    make_move(edit sea, move) catch Refusal(_) {}
    step_for(edit sea, 2s)
    sea.let_go()
  }

  for which in splits[..min(splits.size, 3)] {
    if sea.floes.is_empty() { break }
    _ = sea.split(sea.floes[which.floor_mod(sea.floes.size)].id) catch Refusal(_) { continue }
    step_for(edit sea, 3s)
  }

  sea.half_width = F64(window) / 2.0
  sea.call_walrus(latecomer)
  check_nobody_is_stranded(sea)
}

test "a cow who's crowded out of a top doesn't queue behind a bull who's at the slope beside it" {
  var sea = Sea(12.0)
  sea.add_ice(outline_of([
    (-0.9, -0.8), (0.9, -0.8), (6.0, 0.6), (6.0, 3.4), (-6.0, 3.4), (-6.0, 0.6),
  ]))
  sea.add_walrus(:calf, point(0.0, -2.0))
  step_checking_room(edit sea, 10s)
  sea.add_walrus(:bull, point(-0.2, 0.6))
  sea.add_walrus(:cow, point(4.0, 0.6))
  step_checking_room(edit sea, 10s)
  expect sea.walruses[1].complaint == :too_steep and sea.walruses[2].complaint == :no_room
}

test "those who can't climb, or aren't next, wait in sight" {
  (height, complaint) = each((3.0, none), (10.0, some(haul_out.Objection.too_high)))
  var sea = Sea(6.5)
  sea.add_ice(rectangle(-9.0, -height / 10.0, 18.0, height))
  for _ in 0..3 { sea.add_walrus(:bull, point(-5.0, 0.6)) }
  step_checking_room(edit sea, 2s)
  waiting = sea.walruses.filter(one => one.at.x.abs() < 6.0)
  expect waiting.size == (if complaint is none { 2 } else { 3 })
    and waiting[0].complaint == complaint
}
