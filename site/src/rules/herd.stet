// What the walruses decide: which ledge to make for, and when to climb.
import ./crowd
import ./floe { Floe }
import ./haul_out { Foothold, Kind, Landing, Objection }
import ./ledge { Ledge }
import ./polygon { Point }
import ./walrus { Climb, End, Seat, Walrus }

// A walrus waits for ice that's turning faster than this many radians a second.
const fastest_spin_to_climb = 0.12

// Swimmers queue this many meters apart, and wait at least this far inside the window.
const queue_spacing = 2.1
const waiting_margin = 0.8

// A swimmer has arrived once it's within this many meters of its place, and of floating.
const arrival_slack = 0.4
const surfacing_slack = 0.2

// With no ledge to go to, a swimmer sweeps to and fro, keeping this many meters inside the window.
// A sweep goes on by `wander_rate` radians a second, and each id starts `wander_stagger` radians
// further on, so that they don't swim as one.
const wander_margin = 1.5
const wander_rate = 0.15
const wander_stagger = 2.4

// One end of a ledge, as a walrus might try it. The ledge leaves out any end that's taken.
// `vacant` is what the landing would be with nobody on the ledge.
data Approach { ledge: Ledge, end: End, landing: Landing, vacant: Landing }

fn Approach.corner(self) -> Point { corner_of(@ledge, @end) }

fn corner_of(place: Ledge, end: End) -> Point {
  if end == :left { place.left } else { place.right }
}

fn Approach.suits(self, kind: Kind) -> Bool { haul_out.objection(@landing, kind) is none }

fn Approach.suits_alone(self, kind: Kind) -> Bool { haul_out.objection(@vacant, kind) is none }

// If it would do with nobody on it, a walrus blames the others and not the ice.
fn Approach.objection(self, kind: Kind) -> Objection? {
  found = try haul_out.objection(@landing, kind)
  if @suits_alone(kind) { :no_room } else { found }
}

pub fn step(edit herd: List<Walrus>, edit floes: List<Floe>, half_width: F64, seconds: F64) {
  // With no walruses, nothing here touches the ice.
  claim if old herd.is_empty() { identical(floes, old floes) }

  // Every move of every climb is onto ice that's in the sea, and is judged by its ledges as they
  // are now.
  claim before keep_climbing(_, _, _, ice, ledges) {
    identical(ledges, ledge.survey(old floes)[..]) and floe.lie_alike(ice, old floes)
  }

  claim before start_climbing(_, _, _, ice, ledges) {
    identical(ledges, ledge.survey(old floes)[..]) and floe.lie_alike(ice, old floes)
  }

  // The room is judged with all of the walruses in it.
  claim before keep_climbing(_, _, others) { are_same_walruses(others, old herd) }
  claim before start_climbing(_, _, others) { are_same_walruses(others, old herd) }

  claim never uses Walrus.haul except [start_climbing, keep_climbing]

  if herd.is_empty() { return }
  ledges = ledge.survey(floes)
  for ice in floes { crowd.shuffle(edit herd, ice, ledges, seconds) }

  var queue = List<QueueEntry>(), choices = List<Approach>()
  for at in moving_order(herd, seconds) {
    // The copy lets it look at the rest of the herd while it changes.
    var one = copy herd[at]
    one.age += seconds
    one.complaint = none
    match one.doing {
      :swimming => {
        if choices.is_empty() { choices = approaches(ledges, herd, floes) }
        if swim(edit one, choices, edit queue, half_width, seconds) is some(choice) {
          start_climbing(edit one, choice, herd, floes, ledges)
        }
      }
      :climbing(climb) => keep_climbing(edit one, climb, herd, floes, ledges, seconds)
      :riding(seat) => keep_riding(edit one, seat, floes, seconds)
      :falling => one.fall(edit floes, seconds)
      :held => {}
    }

    // Measuring every ledge is slow, so swimmers share that until someone takes room or frees it.
    if one.seat()?.floe != herd[at].seat()?.floe { choices.clear() }
    herd[at] = one
  }
}

// The places in the herd, in the order that its walruses move. Swimmers and climbers go last, so
// that they judge the room once the rest have landed or slid. Whoever has waited longest leads
// them, so that those who keep falling off can't always be first in the queue.
fn moving_order(herd: [Walrus], seconds: F64) -> List<Int> {
  var order = List<Int>(), seekers = List<Int>()
  for at, one in herd {
    if one.doing is :swimming | :climbing(_) { seekers.push(at) } else { order.push(at) }
  }

  // The wait is counted in whole steps, or rounding could swap two back and forth.
  steps_waited = herd.map(one => (one.seconds_ready() / seconds).round().to_int_clamped())
  seekers.sort_by(at => -steps_waited[at])
  order.append(seekers)
  order
}

// Whether these are the same walruses, however they've moved.
spec fn are_same_walruses(now: [Walrus], before: [Walrus]) -> Bool {
  now.size == before.size and every at in 0..now.size {
    now[at].id == before[at].id and now[at].kind == before[at].kind
  }
}

// Both ends of every ledge, which are the same for any swimmer.
fn approaches(ledges: [Ledge], herd: [Walrus], floes: [Floe]) -> List<Approach> {
  ledges.flat_map(whole => {
    room = crowd.free_room(whole, herd)
    (left, right) = crowd.taken_ends(whole, herd)
    place = whole.trimmed(left, right, floes)
    End.all.map(end => Approach {
      ledge: place,
      end,
      landing: landing_at(place, end, room),
      vacant: landing_at(whole, end, whole.centimeters()),
    })
  })
}

fn landing_at(place: Ledge, end: End, room: Int) -> Landing {
  Landing { height: -corner_of(place, end).y, slope: place.slope, room }
}

// What a swimmer has against an end, gravest first. Of two ends, it takes the one that has less
// against it in the first field where they differ.
data Drawbacks {
  cannot_climb_now: Bool,
  // Even with nobody on the ledge, it could only go and look.
  cannot_climb_alone: Bool,
  // Where it can't climb, it would sooner wait by a wider ledge.
  narrowness: Int,
  has_given_way: Bool,
  distance: u64,
}

Drawbacks is Ordered

fn Approach.drawbacks(self, one: Walrus, queue: [QueueEntry]) -> Drawbacks {
  is_refused = not @suits(one.kind)

  // It measures to where it would wait, so that swimming there can't make another end nearer.
  place = @waiting_place(one, @queue_entry(one).ahead_in(queue))
  Drawbacks {
    cannot_climb_now: is_refused,
    cannot_climb_alone: is_refused and not @suits_alone(one.kind),
    narrowness: if is_refused { -whole_meters(@ledge) } else { 0 },
    has_given_way: one.distrusts.has(@ledge.floe),
    distance: (place - one.at.x).abs().ordered_bits(),
  }
}

// Widths are only compared in whole meters, so that most ledges that are much alike tie, and the
// swimmer goes to the nearer.
fn whole_meters(place: Ledge) -> Int { place.centimeters() / 100 }

fn best_approach(one: Walrus, choices: [Approach], queue: [QueueEntry]) -> Approach? {
  // It never settles for waiting or looking while there's an end that it can climb.
  claim if choices.any(choice => choice.objection(one.kind) is none) {
    result is some(found) and found.objection(one.kind) is none
  }

  choices.min_by(choice => choice.drawbacks(one, queue))
}

// A swimmer who's waiting for one end of a ledge, and whether it's ready to climb there. Two ledges
// that meet at a corner each have their own queue.
data QueueEntry { corner: Point, end: End, is_ready: Bool }

fn Approach.queue_entry(self, one: Walrus) -> QueueEntry {
  is_ready = @suits(one.kind) and not one.is_sulking()
  QueueEntry { corner: @corner(), end: @end, is_ready }
}

// How many swimmers go before this one. Those who aren't ready hold up nobody who is.
fn QueueEntry.ahead_in(self, queue: [QueueEntry]) -> Int {
  queue.count(
    other => other.corner == @corner and other.end == @end and (other.is_ready or not @is_ready)
  )
}

// How far across the sea a swimmer waits, with some others ahead of it.
fn Approach.waiting_place(self, one: Walrus, ahead: Int) -> F64 {
  @corner().x + @end.outward() * (0.5 * one.length() + queue_spacing * F64(ahead))
}

// Has a swimmer choose an end, queue for it and swim there. Returns that end, once the walrus has
// arrived and is the next to climb.
fn swim(
  edit one: Walrus,
  choices: [Approach],
  edit queue: List<QueueEntry>,
  half_width: F64,
  seconds: F64,
) -> Approach? {
  // It never blames the ice while some ledge would be low, level and wide enough with nobody on it.
  claim if old one.complaint is none and one.complaint is some(:too_high | :too_steep) {
    every other in choices {
      not (other.vacant.height <= 0.9
        and other.vacant.slope <= 12.0
        and other.vacant.room >= one.kind.length)
    }
  }

  choice = best_approach(one, choices, queue) else {
    wander(edit one, half_width, seconds)
    return none
  }

  (ahead, is_next) = join_queue(edit queue, choice.queue_entry(one))

  // Only the one who's about to climb goes out of sight, so that a complaint can be read.
  place = choice.waiting_place(one, ahead)
  goal = if is_next { place } else { within_sight(place, half_width) }
  one.swim_toward(goal, seconds)
  if is_still_on_its_way(one, goal) { return none }
  wait_at(edit one, choice, ahead)
  if is_next { choice } else { none }
}

fn wander(edit one: Walrus, half_width: F64, seconds: F64) {
  sweep = (wander_rate * one.age + wander_stagger * F64(one.id)).sin()
  one.swim_toward(sweep * (half_width - wander_margin), seconds)
}

// Returns how many swimmers are ahead, and whether this one is the next to climb.
fn join_queue(edit queue: List<QueueEntry>, entry: QueueEntry) -> (Int, Bool) {
  ahead = entry.ahead_in(queue)
  queue.push(entry)
  (ahead, entry.is_ready and ahead == 0)
}

fn within_sight(x: F64, half_width: F64) -> F64 {
  farthest = max(half_width - waiting_margin, 0.0)
  x.clamp(-farthest, farthest)
}

fn is_still_on_its_way(one: Walrus, goal: F64) -> Bool {
  (one.at.x - goal).abs() > arrival_slack or one.at.y > walrus.draft + surfacing_slack
}

// A swimmer waits facing the ice. Only the first in its queue says why it can't climb.
fn wait_at(edit one: Walrus, choice: Approach, ahead: Int) {
  one.facing = -choice.end.outward()
  if ahead == 0 { one.complaint = choice.objection(one.kind) }
}

fn start_climbing(
  edit one: Walrus,
  choice: Approach,
  herd: [Walrus],
  floes: [Floe],
  ledges: [Ledge],
) {
  claim before Walrus.haul(who, climb, ice) {
    may_climb(who, climb.seat, climb.end, ice, herd, ledges) and floes.any(it => identical(it, ice))
  }

  ice = floes.first_where(ice => ice.id == choice.ledge.floe) else panic("a ledge is on a floe")
  is_beside = (one.at.x - choice.corner().x).abs() <= one.length()
  if not is_beside or ice.motion.spin.abs() > fastest_spin_to_climb or is_being_climbed(ice, herd) {
    return
  }

  seat = seat_at_end(choice, one)
  foothold = foothold_at(seat, choice.end, one, ice, herd, ledges) else return
  offset = one.at.x - polygon.walk(ice.outline(), seat.along).0.x
  one.haul(Climb { foothold, seat, end: choice.end, depth: one.at.y, offset }, ice, 0.0)
}

fn is_being_climbed(ice: Floe, herd: [Walrus]) -> Bool {
  herd.any(one => one.doing is :climbing(climb) and climb.seat.floe == ice.id)
}

fn seat_at_end(choice: Approach, one: Walrus) -> Seat {
  inset = one.length() / 2.0
  offset = if choice.end == :left { inset } else { choice.ledge.width - inset }
  Seat { floe: choice.ledge.floe, along: choice.ledge.start + offset }
}

// The ledge is judged afresh at every step, since the walrus's own weight may tip it too far.
fn keep_climbing(
  edit one: Walrus,
  climb: Climb,
  herd: [Walrus],
  floes: [Floe],
  ledges: [Ledge],
  seconds: F64,
) {
  proved require one.doing is :climbing(_)
  claim before Walrus.haul(who, next, ice) {
    may_climb(who, next.seat, next.end, ice, herd, ledges) and floes.any(it => identical(it, ice))
  }

  if floes.first_where(ice => ice.id == climb.seat.floe) is some(ice)
      and foothold_at(climb.seat, climb.end, one, ice, herd, ledges) is some(foothold) {
    one.haul(Climb { ..climb, foothold }, ice, seconds)
  } else {
    one.distrusts.add(climb.seat.floe)
    one.tumble()
  }
}

// The rule for climbing, in terms of the ice itself and the other walruses.
spec fn may_climb(
  one: Walrus,
  seat: Seat,
  end: End,
  ice: Floe,
  herd: [Walrus],
  ledges: [Ledge],
) -> Bool {
  lip = polygon.walk(ice.outline(), seat.along + end.outward() * one.length() / 2.0).0
  under_body = polygon.steepest_near(ice.outline(), seat.along, one.length() / 2.0 - 0.01)
  ice.id == seat.floe and -lip.y <= 0.9 and under_body <= 12.0 and any place in ledges {
    place.floe == ice.id
      and place.offset_of(seat.along) is not none
      and place.slope <= 12.0
      and place.centimeters() - herd.sum(other => taken_by(other, one, place)) >= one.kind.length
  }
}

spec fn taken_by(other: Walrus, climber: Walrus, place: Ledge) -> Int {
  if other.id == climber.id { return 0 }
  along = other.along(place.floe) else return 0
  place.part_under(along, other.kind.length)
}

// Measures the ledge that a seat is on. Every climb begins and goes on by this.
fn foothold_at(
  seat: Seat,
  end: End,
  one: Walrus,
  ice: Floe,
  herd: [Walrus],
  ledges: [Ledge],
) -> Foothold? {
  claim if result is some(found) and ice.id == seat.floe {
    found.kind == one.kind and may_climb(one, seat, end, ice, herd, ledges)
  }

  place = try ledges.first_where(
    place => place.floe == seat.floe and place.offset_of(seat.along) is not none
  )

  // As the ice rolls, the ledge's end can move away, so the height is taken where the climb began.
  (lip, _) = polygon.walk(ice.outline(), seat.along + end.outward() * one.length() / 2.0)

  // That can leave some of the berth off the ledge. Its last centimeter may be round a corner.
  under_body = polygon.steepest_near(ice.outline(), seat.along, one.length() / 2.0 - 0.01)
  slope = max(place.slope, under_body)
  room = crowd.free_room(place, herd.filter(other => other.id != one.id))
  haul_out.foothold(Landing { height: -lip.y, slope, room }, one.kind)
}

fn keep_riding(edit one: Walrus, seat: Seat, floes: [Floe], seconds: F64) {
  proved require one.doing is :riding(_)

  // If its floe has melted, it falls on whatever is beneath it.
  ice = floes.first_where(ice => ice.id == seat.floe) else {
    one.drop()
    return
  }

  one.ride(seat, ice, seconds)
  if floes.any(other => other.id != ice.id and other.contains(one.center())) { one.tumble() }
}
