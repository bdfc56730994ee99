// Everything that's in the sea, and all that can happen to it.
import ./bump
import ./floe { Floe, KeptFloe, Load, Motion, are_same_ice, total_weight }
import ./haul_out { Kind }
import ./herd
import ./knife
import ./polygon { Point, Segment, point }
import ./walrus { KeptWalrus, Walrus }
import ./water

// The sea always moves on by this many seconds at a time, so it acts alike on every screen.
pub const tick = 1.0 / 60.0

pub const most_floes = 14
pub const most_walruses = 12

// Dunk only pushes ice whose top is less than this many meters down.
const deepest_dunk = 1.0

// A press is only a click until it has moved this many meters. On ice, it's also a hold once it has
// lasted this many ticks.
const click_wobble = 0.08
const longest_click = 30

pub type Refusal = too_much_ice | too_many_walruses | nothing_cut

// A hand that's pulling `spot`, a place on a floe's shape, toward `target`.
pub data Grip { floe: Int, spot: Point, target: Point }

// A press that hasn't moved from `spot`, and the walrus that it's on, if any.
data Press { spot: Point, walrus: Int? = none, ticks: Int = 0 }

pub type Sea {
  pub readonly floes: List<Floe> = [],
  pub readonly walruses: List<Walrus> = [],
  pub readonly grip: Grip? = none,
  press: Press? = none,
  // The meters from the middle to either side of what can be seen.
  pub half_width: F64,
  // The floe that was last drawn, taken hold of or chosen, which may since have gone.
  touched_id: Int? = none,
  next_id: Int = 0,
}
  // The sea is never overfull.
  claim @floes.size <= 14 and @walruses.size <= 12
  // An id names one piece of ice, and is never given to another.
  claim every ice in @floes { ice.id < @next_id }
  claim have_own_ids(@floes)
  // A new piece is never mistaken for one that was touched before it was made.
  claim if @touched_id is some(id) { id < @next_id }
  claim every method except [add_ice, grab, choose] { @touched_id == old @touched_id }
  // Only drawing and melting change how much ice there is.
  claim every method except [add_ice, melt] { total_weight(@floes) == total_weight(old @floes) }
  // Apart from those and cutting, nothing adds a piece, removes one or changes one's size.
  claim every method except [add_ice, melt, slice, split] { are_same_ice(@floes, old @floes) }

spec fn have_own_ids(floes: [Floe]) -> Bool {
  every later in 0..floes.size {
    every earlier in 0..later { floes[earlier].id != floes[later].id }
  }
}

spec fn weights(floes: [Floe]) -> [Int] { floes.map(ice => Int(ice.weight)) }

pub spec fn have_as_much_ice(now: Sea, before: Sea) -> Bool {
  total_weight(now.floes) == total_weight(before.floes)
}

// Whether these are the same sea, whichever piece is chosen.
pub spec fn are_same_but_for_choice(now: Sea, before: Sea) -> Bool {
  identical(now.floes, before.floes)
    and identical(now.walruses, before.walruses)
    and identical(now.grip, before.grip)
    and identical(now.press, before.press)
    and identical(now.half_width, before.half_width)
    and now.next_id == before.next_id
}

pub spec fn Sea.has_nothing_held(self) -> Bool {
  @grip is none and @press is none and every one in @walruses { one.doing is not :held }
}

pub fn Sea.new(half_width: F64) -> Sea { Sea { half_width } }

// What's kept of a sea from one visit to the next. It may have been damaged in between.
pub data KeptSea {
  floes: List<KeptFloe>,
  walruses: List<KeptWalrus>,
  touched_id: Int?,
  next_id: Int,
}

pub fn Sea.kept(self) -> KeptSea {
  KeptSea {
    floes: @floes.map(ice => ice.kept()),
    walruses: @walruses.map(one => one.kept()),
    touched_id: @touched_id,
    next_id: @next_id,
  }
}

// This is none if any part of what was kept breaks the sea's rules.
pub fn KeptSea.sea(self, half_width: F64) -> Sea? {
  claim if result is some(found) {
    found.grip is none
      and identical(found.half_width, half_width)
      and every one in found.walruses { one.doing is not :held | :climbing(_) }
  }

  if @floes.size > most_floes or @walruses.size > most_walruses { return none }

  // Nobody makes this many things, and it leaves room to count on.
  if not (0 <= @next_id <= 1_000_000_000_000) { return none }
  if @touched_id is some(id) and id >= @next_id { return none }
  if not @floes.all(ice => 0 <= ice.id < @next_id and ice.is_sound()) { return none }
  if not @walruses.all(one => one.is_sound(@next_id)) { return none }
  if has_repeat(@floes.map(ice => ice.id)) or has_repeat(@walruses.map(one => one.id)) {
    return none
  }

  Sea {
    floes: @floes.map(ice => ice.floe()),
    walruses: @walruses.map(one => one.walrus()),
    half_width,
    touched_id: @touched_id,
    next_id: @next_id,
  }
}

fn has_repeat(ids: [Int]) -> Bool {
  claim result == any later in 0..ids.size {
    any earlier in 0..later { ids[earlier] == ids[later] }
  }

  for at, id in ids {
    if ids[..at].has(id) { return true }
  }

  false
}

// A sea that's brought back has just the ice and the walruses that it had, where they were.
pub proof fn comes_back_alike(left: Sea, half_width: F64) {
  claim if left.kept().sea(half_width) is some(found) {
    floe.lie_alike(found.floes, left.floes)
      and found.touched_id == left.touched_id
      and found.walruses.size == left.walruses.size
      and every at in 0..left.walruses.size {
        (now, was) = (found.walruses[at], left.walruses[at])
        now.id == was.id
          and now.kind == was.kind
          and if was.doing is :climbing(_) {
            now.doing is :swimming
          } else {
            identical(now.at, was.at) and identical(now.seat(), was.seat())
          }
      }
  }
}

pub fn Sea.floe(self, id: Int) -> read Floe? { @floes.first_where(ice => ice.id == id) }

// The floe that the buttons and the figures are about.
pub fn Sea.chosen(self) -> read Floe? {
  // It's the one that was last drawn or pushed, or else the heaviest.
  claim (result is none) == @floes.is_empty()
  claim if result is some(found) {
    @floes.any(ice => identical(ice, found))
      and if @floes.any(ice => ice.id == @touched_id) {
        found.id == @touched_id
      } else {
        every ice in @floes { ice.weight <= found.weight }
      }
  }

  @floe_or_heaviest(@touched_id)
}

pub fn Sea.floe_or_heaviest(self, id: Int?) -> read Floe? {
  @floes.max_by(ice => (ice.id == id, ice.weight))
}

// Chooses a floe without taking hold of it. This does nothing if it isn't in the sea.
pub fn Sea.choose(edit self, id: Int) {
  if @floe(id) is not none { @touched_id = id }
}

pub fn Sea.ice_weight(self) -> Int { @floes.sum(ice => Int(ice.weight)) }

pub fn Sea.is_full_of_ice(self) -> Bool { @floes.size >= most_floes }

// Returns the new floe's id.
pub fn Sea.add_ice(edit self, outline: [Point]) -> ignorable Int {
  claim fails == (old @floes.size == 14)
  claim if fails { identical(self, old self) }
  claim if succeeds {
    total_weight(@floes) == total_weight(old @floes) + floe.weigh(outline)
  }

  if @is_full_of_ice() { fail Refusal.too_much_ice }
  @floes.push(Floe(@next_id, bump.raise_clear(outline, @floes), floe.weigh(outline)))
  @touched_id = @next_id
  @next_id += 1
  @next_id - 1
}

pub fn Sea.melt(edit self, id: Int) {
  claim identical(@floes, (old @floes).filter(ice => ice.id != id))
  claim every ice in old @floes {
    if ice.id == id {
      total_weight(@floes) == total_weight(old @floes) - ice.weight
    }
  }

  @floes.retain(ice => ice.id != id)
}

// Ice that's deep already is left to come up, or dunk after dunk would send it out of sight.
// Returns false if nothing was dunked.
pub fn Sea.dunk(edit self, id: Int) -> ignorable Bool {
  at = @floes.find_where(ice => ice.id == id) else return false
  if polygon.bounds(@floes[at].outline()).low.y >= deepest_dunk { return false }
  @floes[at].motion.velocity = point(0.0, 5.0)
  true
}

// Rolling it again doesn't add up, so no number of rolls can set it whirling.
// Returns false if there's no such floe.
pub fn Sea.roll(edit self, id: Int) -> ignorable Bool {
  at = @floes.find_where(ice => ice.id == id) else return false
  @floes[at].motion.spin = 1.5
  true
}

pub fn Sea.add_walrus(edit self, kind: Kind, at: Point) {
  if @walruses.size >= most_walruses { fail Refusal.too_many_walruses }
  @walruses.push(Walrus(@next_id, kind, at))
  @next_id += 1
}

// A walrus that's called swims in from out of sight, from each side by turns.
pub fn Sea.call_walrus(edit self, kind: Kind) {
  side = if @walruses.size % 2 == 0 { -1.0 } else { 1.0 }
  @add_walrus(kind, point(side * (@half_width + 1.0), 1.5))
}

// A new walrus that's in the hand, to be dropped by `let_go`.
pub fn Sea.dangle_walrus(edit self, kind: Kind, at: Point) {
  @add_walrus(kind, at)
  @walruses[@walruses.size - 1].pick_up()
  @drag(at)
}

pub fn Sea.shoo_walruses(edit self) { @walruses.clear() }

pub fn Sea.loads_on(self, ice: Floe) -> List<Load> { loads_on(ice, @walruses) }

fn loads_on(ice: Floe, walruses: [Walrus]) -> List<Load> {
  walruses.filter_map(one => one.load_on(ice))
}

spec fn is_aboard(one: Walrus, floes: [Floe]) -> Bool {
  floes.any(ice => ice.id == one.seat()?.floe)
}

// Whether each walrus is where it was, and still counts on a floe if it did before.
spec fn are_still_aboard(now: [Walrus], floes: [Floe], before: [Walrus], wholes: [Floe]) -> Bool {
  now.size == before.size and every at in 0..now.size {
    identical(now[at].at, before[at].at)
      and if is_aboard(before[at], wholes) { is_aboard(now[at], floes) }
  }
}

// What a stroke of the knife did to one floe.
pub data Cut { whole: Int, pieces: List<Int> }

pub fn Sea.slice(edit self, stroke: Segment) -> List<Cut> {
  // No ice is made or lost, and a slice that's refused changes nothing.
  claim total_weight(@floes) == total_weight(old @floes)
  claim if fails { identical(self, old self) }

  // The sum that's reported for each floe is right.
  claim if succeeds {
    every cut in result { cut.pieces.sum() == cut.whole and cut.pieces.size >= 2 }
  }

  // The pieces that are reported are the ones that are new in the sea, weight for weight.
  claim if succeeds {
    result.flat_map(cut => cut.pieces) == weights(@floes.filter(ice => ice.id >= old @next_id))
  }

  // The wholes that are reported are the floes that were in the way, and the rest are as they were.
  spec in_the_way = (old @floes).filter(ice => knife.divides(ice, stroke))
  spec missed = (old @floes).filter(ice => not knife.divides(ice, stroke))
  claim if succeeds {
    result.map(cut => cut.whole) == weights(in_the_way)
      and identical(@floes.filter(ice => ice.id < old @next_id), missed)
  }

  // It's refused only if nothing is in the way, or the pieces wouldn't fit in the sea.
  claim (fails :nothing_cut) == in_the_way.is_empty()
  claim (fails :too_much_ice) == ((old @floes).sum(ice => knife.piece_count(ice, stroke)) > 14)
  claim never fails :too_many_walruses

  claim are_still_aboard(@walruses, @floes, old @walruses, old @floes)

  var floes = List<Floe>(), cuts = List<Cut>(), next_id = @next_id
  var walruses = @walruses
  for at, ice in @floes {
    invariant next_id >= @next_id
    invariant every made in floes { made.id < next_id }
    invariant every made in floes {
      every later in at..@floes.size { made.id != @floes[later].id }
    }

    invariant have_own_ids(floes)
    invariant cuts.flat_map(cut => cut.pieces) == weights(floes.filter(made => made.id >= @next_id))
    invariant cuts.map(cut => cut.whole)
      == weights(@floes[..at].filter(done => knife.divides(done, stroke)))
    invariant identical(
      floes.filter(made => made.id < @next_id),
      @floes[..at].filter(done => not knife.divides(done, stroke)),
    )
    invariant are_still_aboard(walruses, floes + @floes[at..], @walruses, @floes)
    invariant floes.size == @floes[..at].sum(done => knife.piece_count(done, stroke))

    pieces = knife.slice(ice, stroke, next_id)
    if pieces.size == 1 {
      floes.push(ice)
      continue
    }

    cuts.push(Cut { whole: ice.weight, pieces: pieces.map(piece => Int(piece.weight)) })
    for edit one in walruses { one.reseat(ice, pieces) }
    next_id += pieces.size
    floes.append(pieces)
  }

  if cuts.is_empty() { fail Refusal.nothing_cut }
  if floes.size > most_floes { fail Refusal.too_much_ice }
  @floes = floes
  @walruses = walruses
  @next_id = next_id
  cuts
}

// Slices one floe from top to bottom, through its center of weight.
pub fn Sea.split(edit self, id: Int) -> Cut {
  // Every other floe is still there, just as it was.
  claim every ice in old @floes { ice.id == id or @floes.any(kept => identical(kept, ice)) }

  // As with a slice, no ice is made or lost, and a refusal changes nothing.
  claim total_weight(@floes) == total_weight(old @floes)
  claim if fails { identical(self, old self) }

  // The sum that's reported is right, and it's that floe's.
  claim if succeeds {
    result.pieces.sum() == result.whole
      and old @floes.any(ice => ice.id == id and ice.weight == result.whole)
  }

  // The pieces that are reported are the ones that are new in the sea, and that floe has gone.
  claim if succeeds {
    result.pieces.size >= 2
      and result.pieces == weights(@floes.filter(ice => ice.id >= old @next_id))
      and every ice in @floes { ice.id != id }
  }

  // It succeeds whenever the stroke divides that floe into pieces that fit in the sea.
  claim every ice in old @floes {
    if ice.id == id {
      count = knife.piece_count(ice, plumb_line(ice))
      succeeds == (count > 1 and old @floes.size - 1 + count <= 14)
    }
  }

  claim are_still_aboard(@walruses, @floes, old @walruses, old @floes)

  at = @floes.find_where(ice => ice.id == id) else fail Refusal.nothing_cut
  ice = @floes[at]
  prove every other in 0..@floes.size { other == at or @floes[other].id != id }
  pieces = knife.slice(ice, plumb_line(ice), @next_id)
  if pieces.size == 1 { fail Refusal.nothing_cut }
  if @floes.size - 1 + pieces.size > most_floes { fail Refusal.too_much_ice }
  cut = Cut { whole: ice.weight, pieces: pieces.map(piece => Int(piece.weight)) }
  for edit one in @walruses { one.reseat(ice, pieces) }
  @floes = @floes[..at] + pieces + @floes[at + 1..]
  @next_id += pieces.size
  cut
}

fn plumb_line(ice: Floe) -> Segment {
  bounds = polygon.bounds(ice.outline())
  x = ice.motion.at.x
  Segment { from: point(x, bounds.low.y - 0.01), to: point(x, bounds.high.y + 0.01) }
}

// Takes hold of the walrus or the ice at `spot`. Returns false if there's nothing there.
pub fn Sea.grab(edit self, spot: Point) -> ignorable Bool {
  claim every at in 0..@walruses.size {
    (old @walruses)[at].seat() is none or identical(@walruses[at], (old @walruses)[at])
  }

  if @walrus_at(spot) is some(at) {
    // One who's aboard is lifted as the press moves, since it might not land there again.
    if @walruses[at].seat() is none { @walruses[at].pick_up() }
    @press = Press { spot, walrus: @walruses[at].id }
    return true
  }

  ice = @floes.first_where(ice => ice.contains(spot)) else return false
  @grip = Grip { floe: ice.id, spot: ice.to_local(spot), target: spot }
  @press = Press { spot }
  @touched_id = ice.id
  true
}

// The place in the herd of the walrus that's drawn at a spot. Off the ice, a near miss will do.
fn Sea.walrus_at(self, spot: Point) -> Int? {
  if @walruses.find_last_where(one => one.covers(spot)) is some(at) { return at }
  if @floes.any(ice => ice.contains(spot)) { return none }
  @walruses.find_last_where(one => (one.center() - spot).length() < 0.42 * one.length())
}

// Whether the hand is on a walrus, and has yet to move it.
pub fn Sea.is_pressing(self, one: Walrus) -> Bool { @press?.walrus == one.id }

pub fn Sea.drag(edit self, target: Point) {
  claim if old @has_nothing_held() { identical(self, old self) }
  claim if old @press is some(press) and identical(target, press.spot) { identical(self, old self) }

  if @press is some(press) {
    if not ((target - press.spot).length() >= click_wobble) { return }
    for edit one in @walruses {
      if one.id == press.walrus { one.pick_up() }
    }

    @press = none
  }

  if edit @grip is some(grip) { grip.target = target }
  for edit one in @walruses {
    if one.doing is :held { one.at += target - one.center() }
  }
}

pub fn Sea.let_go(edit self) {
  claim @has_nothing_held()
  claim if old @has_nothing_held() { identical(self, old self) }
  claim every at in 0..@walruses.size {
    (old @walruses)[at].doing is :held or identical(@walruses[at], (old @walruses)[at])
  }

  @grip = none
  @press = none
  for edit one in @walruses {
    if one.doing is :held { one.drop() }
  }
}

spec fn clicked(before: Sea, spot: Point) -> Sea {
  var sea = before
  sea.grab(spot)
  sea.drag(spot)
  sea.let_go()
  sea
}

// A click moves no ice, and leaves whoever is aboard just as they were.
pub proof fn survives_a_click(before: Sea, spot: Point) {
  require before.has_nothing_held()

  after = clicked(before, spot)
  claim identical(after.floes, before.floes) and after.walruses.size == before.walruses.size
  claim every at in 0..before.walruses.size {
    before.walruses[at].seat() is none or identical(after.walruses[at], before.walruses[at])
  }
}

// Carries on from a sea that was put aside. The hand and the window may have moved on since then.
pub fn Sea.resume(edit self, half_width: F64) {
  claim @has_nothing_held()
  claim identical(@floes, old @floes) and identical(@half_width, half_width)

  @let_go()
  @half_width = half_width
}

pub fn Sea.step(edit self) {
  // Before any bumps, each floe that isn't held rises and turns just as its weight, its own
  // walruses and its lift say.
  claim bump.resolve.calls.size == 1
  claim before bump.resolve(floes) {
    floes.size == old @floes.size and every at in 0..floes.size {
      (old @grip)?.floe == floes[at].id or floats((old @floes)[at], old @walruses, floes[at].motion)
    }
  }

  // So with nothing to bump it or land on it, that's how it moves.
  claim if old @floes.size == 1 and old @grip is none and old @walruses.is_empty() {
    (was, now) = ((old @floes)[0].motion, @floes[0].motion)
    floats((old @floes)[0], old @walruses, now)
      and identical(now.at.y, was.at.y + now.velocity.y * tick)
      and identical(now.angle, was.angle + now.spin * tick)
  }

  // A click mustn't jolt ice that's moving, which could throw a walrus off.
  if edit @press is some(press) { press.ticks += 1 }
  is_click = @press is some(press) and press.ticks <= longest_click

  spec before = @floes
  for at, edit ice in @floes {
    invariant every done in 0..at {
      @grip?.floe == before[done].id or floats(before[done], @walruses, @floes[done].motion)
    }

    ice.feel_forces(loads_on(ice, @walruses), tick)
    keep_in_sight(edit ice, @half_width)
    if @grip is some(grip) and grip.floe == ice.id and not is_click { pull(edit ice, grip) }
  }

  bump.resolve(edit @floes)
  spec bumped = @floes

  // A lone floe has nothing to bump.
  prove if before.size == 1 and @grip is none {
    floats(before[0], @walruses, bumped[0].motion)
      and identical(bumped[0].motion.at, before[0].motion.at)
      and identical(bumped[0].motion.angle, before[0].motion.angle)
  }

  for edit ice in @floes { ice.motion.advance(tick) }

  herd.step(edit @walruses, edit @floes, @half_width, tick)
}

spec fn floats(ice: Floe, walruses: [Walrus], after: Motion) -> Bool {
  wanted = ice.motion_under(water.lift(ice.outline()), loads_on(ice, walruses), tick)
  identical(after.velocity.y, wanted.velocity.y) and identical(after.spin, wanted.spin)
}

// The hand's speed and strength are limited, so that it can't force one floe through another.
fn pull(edit ice: Floe, grip: Grip) {
  spot = ice.to_world(grip.spot)
  gap = grip.target - spot
  change = gap.normalize_or_zero() * min(gap.length() * 7.0, 7.0) - ice.velocity_at(spot)
  direction = change.normalize() else return
  strongest = ice.mass * 25.0 * tick
  ice.push(direction * min(0.4 * change.length() / ice.give(direction, spot), strongest), spot)

  // Fingers don't hold like a pin, or ice that's lifted out would swing forever.
  ice.motion.spin *= 0.98
}

// A current carries strays back. It pushes at the center of weight, so it never tips anything.
fn keep_in_sight(edit ice: Floe, half_width: F64) {
  bounds = polygon.bounds(ice.outline())
  beyond = max(bounds.high.x - half_width, 0.0) - max(-half_width - bounds.low.x, 0.0)
  ice.motion.velocity.x -= beyond.clamp(-3.0, 3.0) * tick
}
