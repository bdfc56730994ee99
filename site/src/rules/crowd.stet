// How walruses share the ice: the room that they leave on a ledge, and who has to move over.
// A walrus takes up its own length of its floe's outline, whichever ledges that covers.
import ./floe { Floe }
import ./haul_out { Berth }
import ./ledge { Ledge }
import ./polygon
import ./walrus { Walrus }

const shuffling_speed = 1.1

// How far from a ledge's left end a walrus's middle is, if that's on the ledge.
pub fn offset_on(place: Ledge, one: Walrus) -> F64? { place.offset_of(try one.along(place.floe)) }

// The centimeters of a ledge that no part of these walruses is on.
pub fn free_room(place: Ledge, herd: [Walrus]) -> Int {
  claim result <= place.centimeters()
  claim every one in herd {
    if one.along(place.floe) is some(along) {
      result <= place.centimeters() - place.part_under(along, one.kind.length)
    }
  }

  place.centimeters() - herd.sum(one => {
    along = one.along(place.floe) else return 0
    place.part_under(along, one.kind.length)
  })
}

// The centimeters at a ledge's left and right ends that are under walruses whose middles are
// beyond it. A newcomer goes round those, since making them move over could put them in the sea.
pub fn taken_ends(place: Ledge, herd: [Walrus]) -> (Int, Int) {
  var left = 0, right = 0
  for one in herd {
    along = one.along(place.floe) else continue
    if place.offset_of(along) is not none { continue }
    part = place.part_under(along, one.kind.length)
    if place.past_middle(along) < 0.0 { left = max(left, part) } else { right = max(right, part) }
  }

  (left, right)
}

// The walrus that's `at` a place in the herd, with the berth that it has and the one that it
// wants. Those are in centimeters round its floe, and `rank` puts a floe's walruses in order.
data Move { at: Int, rank: F64, now: Berth, wanted: Berth }

// Moves each walrus on a floe a step toward a berth of its own.
pub fn shuffle(edit herd: List<Walrus>, ice: Floe, ledges: [Ledge], seconds: F64) {
  row = line_up(herd, ice, ledges)
  stride = shuffling_speed * seconds
  for nth, berth in haul_out.spread(row.map(move => move.wanted)) {
    meters = F64(berth.start - row[nth].now.start) / 100.0
    herd[row[nth].at].shuffle(meters.clamp(-stride, stride))
  }

  // On a bank, one could slide into another faster than they can shuffle apart.
  for nth in 1..row.size {
    (left, right) = (row[nth - 1], row[nth])
    if left.now.end() <= right.now.start { continue }
    herd[left.at].stop_sliding(1.0)
    herd[right.at].stop_sliding(-1.0)
  }
}

// A floe's walruses, from left to right. One whose middle is on a level ledge wants all of itself
// there, and any other is content where it is.
fn line_up(herd: [Walrus], ice: Floe, ledges: [Ledge]) -> List<Move> {
  if herd.all(one => one.along(ice.id) is none) { return [] }

  // Counting from the keel keeps neighbors together where the outline begins.
  outline = ice.outline()
  (keel, lap) = (polygon.keel(outline), polygon.perimeter(outline))
  var row = List<Move>()
  for place in ledges {
    if place.floe != ice.id or not place.is_level() { continue }
    row.append(moves_on(place, (place.start - keel).floor_mod(lap), herd))
  }

  for at, one in herd {
    along = one.along(ice.id) else continue
    if row.any(move => move.at == at) { continue }
    middle = (along - keel).floor_mod(lap)
    berth = berth_at(centimeters(middle), one)
    row.push(Move { at, rank: middle, now: berth, wanted: berth })
  }

  row.sorted_by(move => move.rank.ordered_bits())
}

// Shares a ledge, which begins `start` meters round, among the walruses whose middles are on it.
fn moves_on(place: Ledge, start: F64, herd: [Walrus]) -> List<Move> {
  var crowd = List<(Int, F64)>()
  for at, one in herd {
    if offset_on(place, one) is some(offset) { crowd.push((at, offset)) }
  }

  // A climber comes in at the very end, however near to it someone else is lying.
  crowd.sort_by(((at, offset)) => {
    side = if herd[at].doing is :climbing(climb) { climb.end.outward() } else { 0.0 }
    (side.ordered_bits(), offset.ordered_bits())
  })

  (left, right) = taken_ends(place, herd)
  berths = crowd.map(((at, offset)) => berth_at(centimeters(offset) - left, herd[at]))
  wanted = haul_out.make_room(berths, Size(max(place.centimeters() - left - right, 0)))
  List.filled_by(crowd.size, nth => Move {
    at: crowd[nth].0,
    rank: start + place.width / 2.0,
    now: berths[nth].moved(centimeters(start) + left),
    wanted: wanted[nth].moved(centimeters(start) + left),
  })
}

fn centimeters(meters: F64) -> Int { (meters * 100.0).round().to_int_clamped() }

fn berth_at(middle: Int, one: Walrus) -> Berth {
  Berth { start: middle - one.kind.length / 2, length: Size(one.kind.length) }
}
