// What the walruses decide: which ledge to make for, and when to climb.
import ./crowd
import ./floe { Floe }
import ./haul_out { Foothold, Landing }
import ./ledge { Ledge }
import ./polygon { Point }
import ./walrus { Climb, End, Seat, Walrus }

// A walrus waits for ice that's turning faster than this many radians a second.
const calm_spin = 0.12

// One end of a ledge, as a walrus might try it. The ledge leaves out any end that's taken.
data Approach { ledge: Ledge, end: End, landing: Landing }

fn Approach.corner(self) -> Point {
  if @end == :left { @ledge.left } else { @ledge.right }
}

pub fn step(edit herd: List<Walrus>, edit floes: List<Floe>, half_width: F64, seconds: F64) {
  claim if old herd.is_empty() { identical(floes, old floes) }

  if herd.is_empty() { return }
  ledges = ledge.survey(floes)
  for ice in floes { crowd.shuffle(edit herd, ice, ledges, seconds) }

  // Swimmers and climbers go last, so that they judge the room once the rest have landed or slid.
  order =
    List.filled_by(herd.size, at => at).sorted_by(at => herd[at].doing is :swimming | :climbing(_))
  var queue = List<Turn>(), choices = List<Approach>()
  for at in order {
    // The copy lets it look at the rest of the herd while it changes.
    var one = copy herd[at]
    one.age += seconds
    one.complaint = none
    match one.doing {
      :swimming => {
        if choices.is_empty() { choices = approaches(ledges, herd, floes) }
        swim(edit one, herd, floes, choices, edit queue, half_width, seconds)
      }
      :climbing(climb) => keep_climbing(edit one, climb, herd, floes, ledges, seconds)
      :riding(seat) => keep_riding(edit one, seat, floes, seconds)
      :falling => one.fall(edit floes, seconds)
      :held => {}
    }

    // Measuring every ledge is slow, so swimmers share that until someone takes room or frees it.
    if one.seat()?.floe != herd[at].seat()?.floe { choices.clear() }
    herd[at] = one
  }
}

// Both ends of every ledge, which are the same for any swimmer.
fn approaches(ledges: [Ledge], herd: [Walrus], floes: [Floe]) -> List<Approach> {
  ledges.flat_map(whole => {
    room = crowd.free_room(whole, herd)
    (left, right) = crowd.taken_ends(whole, herd)
    place = whole.trimmed(left, right, floes)
    End.all.map(end => {
      height = if end == :left { -place.left.y } else { -place.right.y }
      Approach { ledge: place, end, landing: Landing { height, slope: place.slope, room } }
    })
  })
}

// The nearest end that it can climb, on ice that it trusts if there's any. Failing that, it goes
// to look at the widest ledge.
fn best_approach(one: Walrus, choices: [Approach]) -> Approach? {
  choices.min_by(choice => {
    is_refused = haul_out.objection(choice.landing, one.kind) is not none
    narrowness = if is_refused { -choice.ledge.centimeters() / 100 } else { 0 }
    distance = (choice.corner().x - one.at.x).abs()
    (is_refused, narrowness, one.distrusts.has(choice.ledge.floe), distance.ordered_bits())
  })
}

// A swimmer's turn at one corner of a ledge. Those who aren't ready hold up nobody who is.
data Turn { corner: Point, is_ready: Bool }

// Returns how many swimmers are ahead.
fn join_queue(edit queue: List<Turn>, turn: Turn) -> Int {
  ahead =
    queue.count(other => other.corner == turn.corner and (other.is_ready or not turn.is_ready))
  queue.push(turn)
  ahead
}

fn swim(
  edit one: Walrus,
  herd: [Walrus],
  floes: [Floe],
  choices: [Approach],
  edit queue: List<Turn>,
  half_width: F64,
  seconds: F64,
) {
  choice = best_approach(one, choices) else {
    one.swim_toward((0.15 * one.age + 2.4 * F64(one.id)).sin() * (half_width - 1.5), seconds)
    return
  }

  objection = haul_out.objection(choice.landing, one.kind)
  is_ready = objection is none and not one.is_sulking()
  ahead = join_queue(edit queue, Turn { corner: choice.corner(), is_ready })
  x = choice.corner().x + choice.end.outward() * (0.5 * one.length() + 2.1 * F64(ahead))
  in_sight = max(half_width - 0.8, 0.0)
  goal = x.clamp(-in_sight, in_sight)
  one.swim_toward(goal, seconds)
  if (one.at.x - goal).abs() > 0.4 or one.at.y > walrus.draft + 0.2 { return }

  one.facing = -choice.end.outward()
  if ahead > 0 { return }
  one.complaint = objection
  if is_ready { start_climbing(edit one, choice, herd, floes) }
}

fn start_climbing(edit one: Walrus, choice: Approach, herd: [Walrus], floes: [Floe]) {
  foothold = haul_out.foothold(choice.landing, one.kind) else return
  ice = floes.first_where(ice => ice.id == choice.ledge.floe) else panic("a ledge is on a floe")
  is_beside = (one.at.x - choice.corner().x).abs() <= one.length()
  if not is_beside or ice.motion.spin.abs() > calm_spin or is_being_climbed(ice, herd) { return }
  seat = seat_at_end(choice, one)
  one.haul(Climb { foothold, seat, end: choice.end, from: one.at }, ice, 0.0)
}

fn is_being_climbed(ice: Floe, herd: [Walrus]) -> Bool {
  herd.any(one => one.doing is :climbing(climb) and climb.seat.floe == ice.id)
}

fn seat_at_end(choice: Approach, one: Walrus) -> Seat {
  inset = one.length() / 2.0
  offset = if choice.end == :left { inset } else { choice.ledge.width - inset }
  Seat { floe: choice.ledge.floe, along: choice.ledge.start + offset }
}

// The ledge is judged afresh at every step, since the walrus's own weight may tip it too far.
fn keep_climbing(
  edit one: Walrus,
  climb: Climb,
  herd: [Walrus],
  floes: [Floe],
  ledges: [Ledge],
  seconds: F64,
) {
  if floes.first_where(ice => ice.id == climb.seat.floe) is some(ice)
      and foothold_now(one, climb, ice, herd, ledges) is some(foothold) {
    one.haul(Climb { ..climb, foothold }, ice, seconds)
  } else {
    one.distrusts.add(climb.seat.floe)
    one.tumble()
  }
}

fn foothold_now(
  one: Walrus,
  climb: Climb,
  ice: Floe,
  herd: [Walrus],
  ledges: [Ledge],
) -> Foothold? {
  place = try ledges.first_where(place => crowd.offset_on(place, one) is not none)

  // As the ice rolls, the ledge's end can move away, so the height is taken where the climb began.
  (lip, _) =
    polygon.walk(ice.outline(), climb.seat.along + climb.end.outward() * one.length() / 2.0)
  room = crowd.free_room(place, herd.filter(other => other.id != one.id))
  haul_out.foothold(Landing { height: -lip.y, slope: place.slope, room }, one.kind)
}

fn keep_riding(edit one: Walrus, seat: Seat, floes: [Floe], seconds: F64) {
  // If its floe has been sliced, it lands on the piece that's beneath it.
  ice = floes.first_where(ice => ice.id == seat.floe) else {
    one.drop()
    return
  }

  one.ride(seat, ice, seconds)
  if floes.any(other => other.id != ice.id and other.contains(one.center())) { one.tumble() }
}
