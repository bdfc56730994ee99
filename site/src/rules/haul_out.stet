// Where a walrus will climb, and how it shares the room there.

// A walrus's length is the centimeters of ledge that it takes up.
pub table Kind | kilograms: Int | length: Int {
  calf         | 400            | 120
  cow          | 900            | 170
  bull         | 1500           | 220
}

// The highest that a walrus can haul itself, in meters.
pub const reach = 0.9

// The steepest that a ledge can be, in degrees.
pub const steepest = 12.0

// One end of a ledge, as a walrus in the water finds it. `room` is the centimeters still free.
pub data Landing { height: F64, slope: F64, room: Int }

pub type Objection = too_high | too_steep | too_narrow

pub fn objection(landing: Landing, kind: Kind) -> Objection? {
  claim (result is none)
    == (landing.height <= 0.9 and landing.slope <= 12.0 and landing.room >= kind.length)

  if not (landing.height <= reach) { return :too_high }
  if not (landing.slope <= steepest) { return :too_steep }
  if landing.room < kind.length { return :too_narrow }
  none
}

// A walrus has to hold one of these to be climbing, and only this file can make one.
pub type Foothold { pub readonly landing: Landing, pub readonly kind: Kind }
  // The ledge is low, level and wide enough.
  claim @landing.height <= 0.9 and @landing.slope <= 12.0 and @landing.room >= @kind.length

pub fn foothold(landing: Landing, kind: Kind) -> Foothold? {
  claim (result is none) == (objection(landing, kind) is not none)
  claim if result is some(found) { found.kind == kind and identical(found.landing, landing) }

  if objection(landing, kind) is none { Foothold { landing, kind } } else { none }
}

// The stretch of a ledge that a walrus lies on, in centimeters from the ledge's left end.
pub data Berth { start: Int, length: Size }

// Moves berths, which are in order from the left, until they no longer overlap. If the ledge is
// too short for them all, they hang over both of its ends alike.
pub fn make_room(berths: [Berth], width: Size) -> List<Berth> {
  // Everyone keeps their size and their order, and nobody lies on a neighbor.
  claim result.size == berths.size
  claim every i in 0..berths.size { result[i].length == berths[i].length }
  claim every i in 1..result.size {
    result[i - 1].start + result[i - 1].length <= result[i].start
  }

  // If they can all fit, nobody is pushed off.
  claim if berths.sum(berth => berth.length) <= width {
    every berth in result { 0 <= berth.start and berth.start + berth.length <= width }
  }

  var needed: Int = berths.sum(berth => Int(berth.length))
  overhang = (max(needed - width, 0) + 1) / 2
  var placed = List<Berth>(), free_from = -overhang
  for berth in berths {
    start = min(max(berth.start, free_from), width + overhang - needed)
    placed.push(Berth { start, length: berth.length })
    free_from = start + berth.length
    needed -= berth.length
  }

  placed
}
