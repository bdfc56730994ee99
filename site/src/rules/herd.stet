// What the walruses decide: which ledge to make for, when to climb, and who has to move over.
import ./floe { Floe }
import ./haul_out { Berth, Foothold, Landing }
import ./ledge { Ledge }
import ./polygon { Point }
import ./walrus { Climb, End, Seat, Walrus }

const shuffling_speed = 1.1

// A walrus waits for ice that's turning faster than this many radians a second.
const calm_spin = 0.12

// One end of a ledge, as a walrus might try it.
data Approach { ledge: Ledge, end: End, landing: Landing }

fn Approach.corner(self) -> Point {
  if @end == :left { @ledge.left } else { @ledge.right }
}

pub fn step(edit herd: List<Walrus>, edit floes: List<Floe>, half_width: F64, seconds: F64) {
  if herd.is_empty() { return }
  ledges = ledge.survey(floes)
  for place in ledges {
    if place.is_level() { shuffle(edit herd, place, seconds) }
  }

  var queue = List<Turn>()
  for at in 0..herd.size {
    // The copy lets it look at the rest of the herd while it changes.
    var one = copy herd[at]
    one.age += seconds
    one.complaint = none
    match one.doing {
      :swimming => swim(edit one, herd, floes, ledges, edit queue, half_width, seconds)
      :climbing(climb) => keep_climbing(edit one, climb, herd, floes, ledges, seconds)
      :riding(seat) => keep_riding(edit one, seat, floes, seconds)
      :falling => one.fall(edit floes, seconds)
      :held => {}
    }

    herd[at] = one
  }
}

fn offset_on(place: Ledge, one: Walrus) -> F64? {
  seat = try one.seat()
  if seat.floe == place.floe { place.offset_of(seat.along) } else { none }
}

fn approach(place: Ledge, end: End, one: Walrus, herd: [Walrus]) -> Approach {
  others = herd.filter(other => other.id != one.id and offset_on(place, other) is not none)
  room = place.centimeters() - others.sum(other => other.kind.length)
  height = if end == :left { -place.left.y } else { -place.right.y }
  Approach { ledge: place, end, landing: Landing { height, slope: place.slope, room } }
}

// The nearest end that it can climb, on ice that it trusts if there's any. Failing that, it goes
// to look at the widest ledge.
fn best_approach(one: Walrus, herd: [Walrus], ledges: [Ledge]) -> Approach? {
  choices = ledges.flat_map(place => End.all.map(end => approach(place, end, one, herd)))
  choices.min_by(choice => {
    is_refused = haul_out.objection(choice.landing, one.kind) is not none
    narrowness = if is_refused { -choice.ledge.centimeters() / 100 } else { 0 }
    distance = (choice.corner().x - one.at.x).abs()
    (is_refused, narrowness, one.distrusts.has(choice.ledge.floe), distance.ordered_bits())
  })
}

// A swimmer's turn at one corner of a ledge. Those who aren't ready hold up nobody who is.
data Turn { corner: Point, is_ready: Bool }

// Returns how many swimmers are ahead.
fn join_queue(edit queue: List<Turn>, turn: Turn) -> Int {
  ahead =
    queue.count(other => other.corner == turn.corner and (other.is_ready or not turn.is_ready))
  queue.push(turn)
  ahead
}

fn swim(
  edit one: Walrus,
  herd: [Walrus],
  floes: [Floe],
  ledges: [Ledge],
  edit queue: List<Turn>,
  half_width: F64,
  seconds: F64,
) {
  choice = best_approach(one, herd, ledges) else {
    one.swim_toward((0.15 * one.age + 2.4 * F64(one.id)).sin() * (half_width - 1.5), seconds)
    return
  }

  objection = haul_out.objection(choice.landing, one.kind)
  is_ready = objection is none and not one.is_sulking()
  ahead = join_queue(edit queue, Turn { corner: choice.corner(), is_ready })
  x = choice.corner().x + choice.end.outward() * (0.5 * one.length() + 2.1 * F64(ahead))
  in_sight = max(half_width - 0.8, 0.0)
  goal = x.clamp(-in_sight, in_sight)
  one.swim_toward(goal, seconds)
  if (one.at.x - goal).abs() > 0.4 or one.at.y > walrus.draft + 0.2 { return }

  one.facing = -choice.end.outward()
  if ahead > 0 { return }
  one.complaint = objection
  if is_ready { start_climbing(edit one, choice, herd, floes) }
}

fn start_climbing(edit one: Walrus, choice: Approach, herd: [Walrus], floes: [Floe]) {
  foothold = haul_out.foothold(choice.landing, one.kind) else return
  ice = floes.first_where(ice => ice.id == choice.ledge.floe) else panic("a ledge is on a floe")
  is_beside = (one.at.x - choice.corner().x).abs() <= one.length()
  if not is_beside or ice.motion.spin.abs() > calm_spin or is_being_climbed(ice, herd) { return }
  seat = seat_at_end(choice, one)
  one.haul(Climb { foothold, seat, end: choice.end, from: one.at }, ice, 0.0)
}

fn is_being_climbed(ice: Floe, herd: [Walrus]) -> Bool {
  herd.any(one => one.doing is :climbing(climb) and climb.seat.floe == ice.id)
}

fn seat_at_end(choice: Approach, one: Walrus) -> Seat {
  inset = one.length() / 2.0
  offset = if choice.end == :left { inset } else { choice.ledge.width - inset }
  Seat { floe: choice.ledge.floe, along: choice.ledge.start + offset }
}

// The ledge is judged afresh at every step, since the walrus's own weight may tip it too far.
fn keep_climbing(
  edit one: Walrus,
  climb: Climb,
  herd: [Walrus],
  floes: [Floe],
  ledges: [Ledge],
  seconds: F64,
) {
  if floes.first_where(ice => ice.id == climb.seat.floe) is some(ice)
      and foothold_now(one, climb, ice, herd, ledges) is some(foothold) {
    one.haul(Climb { ..climb, foothold }, ice, seconds)
  } else {
    one.distrusts.add(climb.seat.floe)
    one.tumble()
  }
}

fn foothold_now(
  one: Walrus,
  climb: Climb,
  ice: Floe,
  herd: [Walrus],
  ledges: [Ledge],
) -> Foothold? {
  place = try ledges.first_where(place => offset_on(place, one) is not none)

  // As the ice rolls, the ledge's end can move away, so the height is taken where the climb began.
  (lip, _) =
    polygon.walk(ice.outline(), climb.seat.along + climb.end.outward() * one.length() / 2.0)
  haul_out.foothold(
    Landing { ..approach(place, climb.end, one, herd).landing, height: -lip.y },
    one.kind,
  )
}

fn keep_riding(edit one: Walrus, seat: Seat, floes: [Floe], seconds: F64) {
  // If its floe has been sliced, it lands on the piece that's beneath it.
  ice = floes.first_where(ice => ice.id == seat.floe) else {
    one.drop()
    return
  }

  one.ride(seat, ice, seconds)
  if floes.any(other => other.id != ice.id and other.contains(one.center())) { one.tumble() }
}

// Moves each walrus on a ledge a step toward a berth of its own.
fn shuffle(edit herd: List<Walrus>, place: Ledge, seconds: F64) {
  var crowd = List<(Int, F64)>()
  for at, one in herd {
    if offset_on(place, one) is some(offset) { crowd.push((at, offset)) }
  }

  // A climber comes in at the very end, however near to it someone else is lying.
  crowd.sort_by(((at, offset)) => {
    side = if herd[at].doing is :climbing(climb) { climb.end.outward() } else { 0.0 }
    (side.ordered_bits(), offset.ordered_bits())
  })

  wanted = crowd.map(((at, offset)) => {
    length = herd[at].kind.length
    Berth { start: (offset * 100.0).round().to_int_clamped() - length / 2, length: Size(length) }
  })

  stride = shuffling_speed * seconds
  for turn, berth in haul_out.make_room(wanted, place.centimeters()) {
    meters = F64(berth.start - wanted[turn].start) / 100.0
    herd[crowd[turn].0].shuffle(meters.clamp(-stride, stride))
  }
}
