// One walrus, and how its body moves. herd.stet decides where it tries to go.
import ./floe { Floe, Load }
import ./haul_out { Foothold, Kind, Objection }
import ./polygon { Point, Segment, is_possible_length, is_possible_speed, point }
import ./water { gravity }

// A walrus slides on ice that's steeper than the first of these, and falls off past the second.
const slippery_degrees = 22.0
const sheer_degrees = 60.0

// How far down a walrus's belly is when it floats, in meters.
pub const draft = 0.5

const swimming_speed = 3.2
const climbing_seconds = 1.5

// After a tumble, a walrus waits this long before it tries the ice again.
const sulking_seconds = 5.0

// The outline of the figure in views/walruses.stet, which is 100 long and faces right.
const silhouette: List<(F64, F64)> = [
  (-55.0, 1.0), (-52.0, -5.0), (-56.0, -12.0), (-42.0, -11.0), (-34.0, -24.0), (-23.0, -33.0),
  (4.0, -43.0), (9.0, -46.0), (18.0, -57.0), (26.0, -59.5), (35.0, -58.0), (50.0, -43.0),
  (49.5, -37.0), (44.0, -36.0), (43.0, -13.0), (38.0, -3.0), (32.0, 1.0),
]

// A place on a floe, as a distance round its outline.
pub data Seat { floe: Int, along: F64, sliding_speed: F64 = 0.0 }

pub type End = left | right

// The direction from this end of a ledge to the open water.
pub fn End.outward(self) -> F64 {
  if self == :left { -1.0 } else { 1.0 }
}

// The walrus set out from `depth` under the surface, and `offset` meters to the right of its seat.
// That's measured from the seat, so that ice which is moving takes its climber along.
pub data Climb {
  foothold: Foothold,
  seat: Seat,
  end: End,
  depth: F64,
  offset: F64,
  progress: F64 = 0.0,
}

pub type Doing = swimming | climbing(Climb) | riding(Seat) | falling | held

pub type Walrus {
  pub readonly id: Int,
  pub readonly kind: Kind,
  pub readonly doing: Doing = :falling,
  // The middle of its belly.
  pub at: Point,
  pub readonly velocity: Point = point(0.0, 0.0),
  pub readonly angle: F64 = 0.0,
  // This is 1 if it faces right, and -1 if it faces left.
  pub facing: F64,
  pub age: F64 = 0.0,
  pub complaint: Objection? = none,
  // The floes that have given way as it climbed them.
  pub distrusts: Set<Int> = Set(),
  sulks_until: F64 = 0.0,
}
  // A climbing walrus has a foothold that suits a walrus of its own size.
  claim if @doing is :climbing(climb) { climb.foothold.kind == @kind }
  // Hauling is the only way to begin a climb or get on with it. A cut only changes its seat.
  claim every method except [haul, reseat] {
    if @doing is :climbing(_) { identical(@doing, old @doing) }
  }
  // A swimmer has no other way out of the water, unless a hand picks it up.
  claim every method except [haul, pick_up] {
    if old @doing is :swimming { @doing is :swimming }
  }
  // Nor does a climber get aboard in any other way, unless it falls on the ice.
  claim every method except [haul] {
    if @doing is :riding(_) { old @doing is :riding(_) | :falling }
  }

// A new walrus faces the middle of the sea, and falls until it meets ice or water.
pub fn Walrus.new(id: Int, kind: Kind, at: Point) -> Walrus {
  Walrus { id, kind, at, facing: if at.x > 0.0 { -1.0 } else { 1.0 } }
}

// Nobody is held or partway up a climb in a sea that's kept.
pub type KeptDoing = swimming | riding(Seat) | falling

// What's kept of a walrus from one visit to the next.
pub data KeptWalrus {
  id: Int,
  kind: Kind,
  doing: KeptDoing,
  at: Point,
  velocity: Point,
  angle: F64,
  facing: F64,
  age: F64,
  distrusts: Set<Int>,
  sulks_until: F64,
}

pub fn Walrus.kept(self) -> KeptWalrus {
  KeptWalrus {
    id: @id,
    kind: @kind,
    doing: match @doing {
      :swimming | :climbing(_) => :swimming
      :riding(seat) => :riding(seat)
      :falling | :held => :falling
    },
    at: if @doing is :climbing(climb) { point(@at.x, climb.depth) } else { @at },
    velocity: @velocity,
    angle: @angle,
    facing: @facing,
    age: @age,
    distrusts: @distrusts,
    sulks_until: @sulks_until,
  }
}

pub fn KeptWalrus.walrus(self) -> Walrus {
  Walrus {
    id: @id,
    kind: @kind,
    doing: match @doing {
      :swimming => :swimming
      :riding(seat) => :riding(seat)
      :falling => :falling
    },
    at: @at,
    velocity: @velocity,
    angle: @angle,
    facing: @facing,
    age: @age,
    distrusts: @distrusts,
    sulks_until: @sulks_until,
  }
}

// Whether this could be in a sea whose ids are all below `next_id`. Its floe may just have gone.
pub fn KeptWalrus.is_sound(self, next_id: Int) -> Bool {
  if @doing is :riding(seat) {
    is_seated = 0 <= seat.floe < next_id
      and is_possible_length(seat.along)
      and is_possible_speed(seat.sliding_speed)
    if not is_seated { return false }
  }

  0 <= @id < next_id
    and @distrusts.all(id => 0 <= id < next_id)
    and is_possible_length(@at.length())
    and is_possible_speed(@velocity.length())
    and @angle.to_degrees().abs() <= 180.0
    and @facing.abs() == 1.0
    and 0.0 <= @age <= 1e10
    and @sulks_until <= @age + sulking_seconds
}

pub fn Walrus.length(self) -> F64 { F64(@kind.length) / 100.0 }

pub fn Walrus.center(self) -> Point {
  @at + point(0.0, -0.2 * @length()).rotate(polygon.turn(@angle))
}

// Whether it's drawn over a spot.
pub fn Walrus.covers(self, spot: Point) -> Bool {
  outline = silhouette.map(((x, y)) => point(x * @facing, y) * (@length() / 100.0))
  polygon.contains(outline, (spot - @at).rotate(polygon.turn(-@angle)))
}

pub fn Walrus.is_sulking(self) -> Bool { @age < @sulks_until }

// The time since it last stopped sulking, or else since it came.
pub fn Walrus.seconds_ready(self) -> F64 { @age - @sulks_until }

pub fn Walrus.seat(self) -> Seat? {
  match @doing {
    :riding(seat) => seat
    :climbing(climb) => climb.seat
    :swimming | :falling | :held => none
  }
}

// How far round a floe's outline its middle is, if it's on that floe or climbing onto it.
pub fn Walrus.along(self, floe: Int) -> F64? {
  seat = try @seat()
  if seat.floe == floe { seat.along } else { none }
}

// What the walrus puts on a floe. A climber's weight comes on bit by bit, as it leaves the water.
pub fn Walrus.load_on(self, ice: Floe) -> Load? {
  // A rider puts its whole weight on its own floe, and nobody weighs on a floe that it isn't on.
  claim (result is none) == (@seat()?.floe != ice.id)
  claim if @doing is :riding(_) and result is some(load) { load.kilograms == F64(@kind.kilograms) }

  seat = try @seat()
  if seat.floe != ice.id { return none }
  share = if @doing is :climbing(climb) { climb.progress } else { 1.0 }
  (spot, side) = surface(ice, seat.along)
  Load { kilograms: F64(@kind.kilograms) * share, at: spot + side.outward() * 0.2 * @length() }
}

// The spot in the sea that's `along` a floe's outline, and the edge that it's on.
fn surface(ice: Floe, along: F64) -> (Point, Segment) { polygon.walk(ice.outline(), along) }

fn Walrus.lean(edit self, angle: F64, seconds: F64) {
  @angle += (angle - @angle) * min(8.0 * seconds, 1.0)
}

pub fn Walrus.swim_toward(edit self, x: F64, seconds: F64) {
  gap = x - @at.x

  // It dives for a long swim, and bobs at the surface otherwise.
  depth = if gap.abs() > 3.0 { 1.5 } else { draft + 0.04 * (2.0 * @age).sin() }
  wanted = point(
    (2.0 * gap).clamp(-swimming_speed, swimming_speed),
    (2.0 * (depth - @at.y)).clamp(-2.0, 1.0),
  )
  @velocity += (wanted - @velocity) * 4.0 * seconds
  @at += @velocity * seconds
  if gap.abs() > 0.6 { @facing = gap.sign() }
  @lean(@facing * (0.3 * @velocity.y).clamp(-0.7, 0.7), seconds)
}

// Carries on a climb, with the foothold that the ledge gives now.
pub fn Walrus.haul(edit self, take climb: Climb, ice: Floe, seconds: F64) {
  proved require climb.foothold.kind == @kind
  claim identical(@seat(), some(climb.seat))

  climb.progress += seconds / climbing_seconds
  done = min(climb.progress, 1.0)
  (spot, side) = surface(ice, climb.seat.along)

  // It rears up first, and then heaves itself forward.
  rise = 1.0 - (1.0 - done).powi(3)
  heave = done * done * (3.0 - 2.0 * done)
  @at = point(spot.x + climb.offset * (1.0 - heave), climb.depth + (spot.y - climb.depth) * rise)
  @facing = -climb.end.outward()
  @lean(if done < 0.55 { -0.7 * @facing } else { side.dip().to_radians() }, seconds)
  @doing = if done < 1.0 { :climbing(climb) } else { :riding(climb.seat) }
}

pub fn Walrus.ride(edit self, take seat: Seat, ice: Floe, seconds: F64) {
  proved require @doing is :riding(_) | :falling

  (spot, side) = surface(ice, seat.along)
  dip = side.dip()
  @at = spot
  @velocity = ice.velocity_at(spot) + side.span().normalize_or_zero() * seat.sliding_speed
  if dip.abs() > sheer_degrees or spot.y > draft {
    @tumble()
    @velocity += side.outward() * 1.5
    return
  }

  if dip.abs() > slippery_degrees {
    seat.sliding_speed += 0.6 * gravity * dip.to_radians().sin() * seconds
  }

  seat.sliding_speed /= 1.0 + (if dip.abs() > slippery_degrees { 1.0 } else { 6.0 }) * seconds
  seat.along += seat.sliding_speed * seconds
  @lean(dip.to_radians(), seconds)
  @doing = :riding(seat)
}

// If it's on ice that has been cut into these pieces, it stays just where it is, on one of them.
pub fn Walrus.reseat(edit self, whole: Floe, pieces: [Floe]) {
  claim if old @seat()?.floe == whole.id {
    pieces.any(piece => piece.id == @seat()?.floe)
  } else {
    identical(self, old self)
  }

  // It doesn't move, and gets no further with a climb.
  claim identical(self, Walrus { ..old self, doing: @doing })
  claim if @doing is :climbing(climb) {
    old @doing is :climbing(was) and identical(climb, Climb { ..was, seat: climb.seat })
  }

  seat = @seat() else return
  if seat.floe != whole.id { return }
  next = same_place_on(pieces, whole, seat)
  match edit @doing {
    :riding(place) => place = next
    :climbing(climb) => climb.seat = next
    :swimming | :falling | :held => {}
  }
}

fn same_place_on(pieces: [Floe], whole: Floe, seat: Seat) -> Seat {
  claim pieces.any(piece => piece.id == result.floe)

  (spot, was) = surface(whole, seat.along)
  var best: Seat? = none, least_miss = F64.infinity()
  for piece in pieces {
    var along = 0.0
    for side in polygon.edges(piece.outline()) {
      // A cut can go right through the spot, and its walrus belongs on the top and not on the cut
      // face. So the edge has to face the same way, and the seat keeps a hair from its corners.
      miss = side.distance(spot) + (side.outward() - was.outward()).length()
      if miss < least_miss {
        fraction = side.fraction_at(spot).clamp(1e-6, 1.0 - 1e-6)
        best = Seat { ..seat, floe: piece.id, along: along + fraction * side.length() }
        least_miss = miss
      }

      along += side.length()
    }
  }

  best else panic("cut ice leaves pieces")
}

pub fn Walrus.shuffle(edit self, meters: F64) {
  if edit @doing is :riding(seat) { seat.along += meters }
}

// Stops a slide toward the right if `direction` is 1, or toward the left if it's -1.
pub fn Walrus.stop_sliding(edit self, direction: F64) {
  if edit @doing is :riding(seat) and seat.sliding_speed * direction > 0.0 {
    seat.sliding_speed = 0.0
  }
}

pub fn Walrus.tumble(edit self) {
  proved require @doing is not :swimming

  @doing = :falling
  @sulks_until = @age + sulking_seconds
}

pub fn Walrus.pick_up(edit self) {
  @doing = :held
  @velocity = point(0.0, 0.0)
  @angle = 0.0
  @sulks_until = 0.0
}

// It lands on whatever ice is right beneath it.
pub fn Walrus.drop(edit self) {
  proved require @doing is not :swimming

  @doing = :falling
}

pub fn Walrus.fall(edit self, edit floes: List<Floe>, seconds: F64) {
  proved require @doing is :falling

  @velocity.y += gravity * seconds
  @at += @velocity * seconds
  if @at.y > draft {
    @doing = :swimming
    return
  }

  // One that has just tumbled off is headed for the water, and drops past the front of the ice.
  if @is_sulking() { return }
  for edit ice in floes {
    along = landing_place(ice, @at) else continue
    @land_on(edit ice, along)
    return
  }
}

// Finds the top of the ice that a falling point has just gone through, if it has. If the ice is
// thin, the point may already be out of the other side.
fn landing_place(ice: Floe, spot: Point) -> F64? {
  is_inside = ice.contains(spot)
  var along = 0.0, best: F64? = none, best_distance = 0.5
  for side in polygon.edges(ice.outline()) {
    is_through = is_inside or (side.from.x <= spot.x <= side.to.x and side.side(spot) > 0.0)
    if is_through and side.dip().abs() <= sheer_degrees and side.distance(spot) < best_distance {
      best = along + (side.nearest(spot) - side.from).length()
      best_distance = side.distance(spot)
    }

    along += side.length()
  }

  best
}

fn Walrus.land_on(edit self, edit ice: Floe, along: F64) {
  proved require @doing is :falling

  down = point(0.0, 1.0)
  closing = max(@velocity.y - ice.velocity_at(@at).y, 0.0)
  ice.push(down * (closing / (1.0 / F64(@kind.kilograms) + ice.give(down, @at))), @at)
  @doing = :riding(Seat { floe: ice.id, along })
}
