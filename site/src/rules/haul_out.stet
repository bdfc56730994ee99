// Where a walrus will climb, and how it shares the room there.

// A walrus's length is the centimeters of ledge that it takes up.
pub table Kind | kilograms: Int | length: Int {
  calf         | 400            | 120
  cow          | 900            | 170
  bull         | 1500           | 220
}

// The highest that a walrus can haul itself, in meters.
pub const reach = 0.9

// The steepest that a ledge can be, in degrees.
pub const steepest = 12.0

// One end of a ledge, as a walrus in the water finds it. `room` is the centimeters still free.
pub data Landing { height: F64, slope: F64, room: Int }

// There's `no_room` both on a ledge that's too narrow and on one that other walruses have filled.
pub type Objection = too_high | too_steep | no_room

pub fn objection(landing: Landing, kind: Kind) -> Objection? {
  claim (result is none)
    == (landing.height <= 0.9 and landing.slope <= 12.0 and landing.room >= kind.length)

  if not (landing.height <= reach) { return :too_high }
  if not (landing.slope <= steepest) { return :too_steep }
  if landing.room < kind.length { return :no_room }
  none
}

// A walrus has to hold one of these to be climbing, and only this file can make one.
pub type Foothold { pub readonly landing: Landing, pub readonly kind: Kind }
  // The ledge is low, level and wide enough.
  claim @landing.height <= 0.9 and @landing.slope <= 12.0 and @landing.room >= @kind.length

pub fn foothold(landing: Landing, kind: Kind) -> Foothold? {
  claim (result is none) == (objection(landing, kind) is not none)
  claim if result is some(found) { found.kind == kind and identical(found.landing, landing) }

  if objection(landing, kind) is none { Foothold { landing, kind } } else { none }
}

// The stretch of ice that a walrus lies on, in centimeters from the left.
pub data Berth { start: Int, length: Size }

pub fn Berth.end(self) -> Int { @start + @length }

pub fn Berth.moved(self, centimeters: Int) -> Berth {
  Berth { ..self, start: @start + centimeters }
}

// Moves berths, which are in order from the left, until they no longer overlap. If the ledge is
// too short for them all, they hang over both of its ends alike.
pub fn make_room(berths: [Berth], width: Size) -> List<Berth> {
  // Everyone keeps their size and their order, and nobody lies on a neighbor.
  claim result.size == berths.size
  claim every i in 0..berths.size { result[i].length == berths[i].length }
  claim every i in 1..result.size {
    result[i - 1].start + result[i - 1].length <= result[i].start
  }

  // If they can all fit, nobody is pushed off.
  claim if berths.sum(berth => berth.length) <= width {
    every berth in result { 0 <= berth.start and berth.start + berth.length <= width }
  }

  // If they all have room already, nobody moves.
  claim if have_room(berths, width) {
    every i in 0..berths.size { result[i].start == berths[i].start }
  }

  proof if have_room(berths, width) and berths.size > 0 { leave_room(berths, width, 0) }
  var needed: Int = berths.sum(berth => Int(berth.length))
  overhang = (max(needed - width, 0) + 1) / 2
  var placed = List<Berth>(), free_from = -overhang
  for at, berth in berths {
    invariant needed == berths[at..].sum(other => Int(other.length))
    invariant if have_room(berths, width) {
      (every i in 0..at { placed[i].start == berths[i].start })
        and free_from == if at == 0 { 0 } else { berths[at - 1].start + berths[at - 1].length }
    }

    proof if have_room(berths, width) { leave_room(berths, width, at) }
    start = min(max(berth.start, free_from), width + overhang - needed)
    placed.push(Berth { start, length: berth.length })
    free_from = start + berth.length
    needed -= berth.length
  }

  placed
}

spec fn have_room(berths: [Berth], width: Int) -> Bool {
  (every i in 0..berths.size {
    0 <= berths[i].start and berths[i].start + berths[i].length <= width
  })
    and every i in 1..berths.size {
      berths[i - 1].start + berths[i - 1].length <= berths[i].start
    }
}

// Berths that have room leave enough of the ledge for all of those to their right.
proof fn leave_room(berths: [Berth], width: Int, at: Int) {
  require have_room(berths, width) and 0 <= at < berths.size
  claim berths[at].start + berths[at..].sum(berth => Int(berth.length)) <= width

  if at + 1 < berths.size { leave_room(berths, width, at + 1) }
}

// Parts berths that were chosen separately, as on two ledges. They're in order from the left.
pub fn spread(berths: [Berth]) -> List<Berth> {
  // Everyone keeps their size and their order, and nobody lies on a neighbor.
  claim result.size == berths.size
  claim every i in 0..berths.size { result[i].length == berths[i].length }
  claim every i in 1..result.size {
    result[i - 1].start + result[i - 1].length <= result[i].start
  }

  // If they're all apart already, nobody moves.
  claim if every i in 1..berths.size {
    berths[i - 1].start + berths[i - 1].length <= berths[i].start
  } {
    every i in 0..berths.size { result[i].start == berths[i].start }
  }

  left = berths.map(berth => berth.start).min() else return []
  right = berths.map(berth => berth.end()).max() else return []
  make_room(berths.map(berth => berth.moved(-left)), Size(right - left))
    .map(berth => berth.moved(left))
}
