// Checks, at each step of a sea, that climbers have room, that riders move apart, and that nobody
// blames the ice unfairly. It counts room in its own way, apart from crowd.stet.
import ./ledge { Ledge }
import ./polygon
import ./sea { Sea }
import ./stepping { ticks_in }
import ./tape
import ./walrus { Seat, Walrus }

// This is time enough to shuffle from one end of the drawn ledges to the other.
const time_to_part = 12s

fn ledge_under(sea: Sea, seat: Seat) -> Ledge {
  ledge.survey(sea.floes).first_where(place => {
    place.floe == seat.floe and (seat.along - place.start).floor_mod(place.lap) <= place.width
  }) else panic("a climber has a ledge")
}

// The meters of a ledge that no part of another walrus is on.
pub fn free_meters(sea: Sea, climber: Walrus, place: Ledge) -> F64 {
  var free = place.width
  for other in sea.walruses {
    berth = other.seat() else continue
    if other.id == climber.id or berth.floe != place.floe { continue }
    middle = shortest(berth.along - (place.start + place.width / 2.0), place.lap)
    (tail, head) = (middle - other.length() / 2.0, middle + other.length() / 2.0)
    free -= max(min(head, place.width / 2.0) - max(tail, -place.width / 2.0), 0.0)
  }

  free
}

// The same way round an outline, by the shorter side.
fn shortest(meters: F64, lap: F64) -> F64 { meters - lap * (meters / lap).round() }

// The meters along the ice between two riders' middles, if they're on one floe.
pub fn meters_apart(sea: Sea, a: Walrus, b: Walrus) -> F64? {
  (:riding(first), :riding(second)) = (a.doing, b.doing) else return none
  if first.floe != second.floe { return none }
  ice = try sea.floe(first.floe)
  shortest(first.along - second.along, polygon.perimeter(ice.outline())).abs()
}

// Nobody blames the ice while there's a ledge that it could climb if it were alone.
fn check_complaints(sea: Sea) {
  blamers = sea.walruses.filter(one => one.complaint is some(:too_high | :too_steep))
  if blamers.is_empty() { return }
  for place in ledge.survey(sea.floes) {
    if place.slope > 12.0 or min(-place.left.y, -place.right.y) > 0.9 { continue }
    for one in blamers { expect place.width < one.length() + tape.hair }
  }
}

// Give it each step of a sea in order, since it counts how long each pair has lain in each other.
pub type RoomChecker { steps_overlapping: Map<(Int, Int), Int> = Map() }

pub fn RoomChecker.new() -> RoomChecker { RoomChecker {} }

pub fn RoomChecker.check(edit self, sea: Sea) {
  check_complaints(sea)
  var overlapping = Map<(Int, Int), Int>()
  for at, one in sea.walruses {
    if one.doing is :climbing(climb) {
      expect free_meters(sea, one, ledge_under(sea, climb.seat)) >= one.length() - 1e-9
      tape.check_climb(sea, one, climb)
    }

    for other in sea.walruses[..at] {
      meters = meters_apart(sea, one, other) else continue
      if meters >= (one.length() + other.length()) / 2.0 - 0.05 { continue }
      steps = 1 + (@steps_overlapping.get((one.id, other.id)) else 0)
      expect steps < ticks_in(time_to_part)
      overlapping[(one.id, other.id)] = steps
    }
  }

  @steps_overlapping = overlapping
}

pub fn step_checking_room(edit sea: Sea, time: Duration) {
  var checker = RoomChecker()
  for _ in 0..ticks_in(time) {
    sea.step()
    checker.check(sea)
  }
}
