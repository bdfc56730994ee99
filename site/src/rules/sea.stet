// Everything that's in the sea, how things come and go, and how it all moves on. Its parts have the
// rest: cutting.stet slices and splits, handling.stet is the hand, and kept.stet is what's saved.
import ./bump
import ./floe { Floe, KeptFloe, Load, Motion, are_same_ice, total_weight }
import ./haul_out { Kind }
import ./herd
import ./knife
import ./polygon { Point, Segment, point }
import ./walrus { KeptWalrus, Walrus }
import ./water

part cutting, handling, kept

// The sea always moves on by this many seconds at a time, so it acts alike on every screen.
pub const tick = 1.0 / 60.0

pub const most_floes = 14
pub const most_walruses = 12

// Dunk only pushes ice whose top is less than this many meters down.
const deepest_dunk = 1.0

pub type Refusal = too_much_ice | too_many_walruses | nothing_cut

pub type Sea {
  pub readonly floes: List<Floe> = [],
  pub readonly walruses: List<Walrus> = [],
  hand: Handling = :empty,
  // The meters from the middle to either side of what can be seen.
  pub half_width: F64,
  // The floe that was last drawn, taken hold of or chosen, which may since have gone.
  touched_id: Int? = none,
  next_id: Int = 0,
}
  // The sea is never overfull.
  claim @floes.size <= 14 and @walruses.size <= 12
  // An id names one piece of ice, and is never given to another.
  claim every ice in @floes { ice.id < @next_id }
  claim have_own_ids(@floes)
  // A new piece is never mistaken for one that was touched before it was made.
  claim if @touched_id is some(id) { id < @next_id }
  claim every method except [add_ice, grab, choose] { @touched_id == old @touched_id }
  // Only drawing and melting change how much ice there is.
  claim every method except [add_ice, melt] { total_weight(@floes) == total_weight(old @floes) }
  // Apart from those and cutting, nothing adds a piece, removes one or changes one's size.
  claim every method except [add_ice, melt, slice, split] { are_same_ice(@floes, old @floes) }

spec fn have_own_ids(floes: [Floe]) -> Bool {
  every later in 0..floes.size {
    every earlier in 0..later { floes[earlier].id != floes[later].id }
  }
}

pub spec fn Sea.has_as_much_ice_as(self, other: Sea) -> Bool {
  total_weight(@floes) == total_weight(other.floes)
}

// Whether these are the same sea, whichever piece is chosen.
pub spec fn are_same_but_for_choice(now: Sea, before: Sea) -> Bool {
  identical(now.floes, before.floes)
    and identical(now.walruses, before.walruses)
    and identical(now.hand, before.hand)
    and identical(now.half_width, before.half_width)
    and now.next_id == before.next_id
}

pub fn Sea.new(half_width: F64) -> Sea { Sea { half_width } }

pub fn Sea.floe(self, id: Int) -> read Floe? { @floes.first_where(ice => ice.id == id) }

// The floe that the buttons and the figures are about.
pub fn Sea.chosen(self) -> read Floe? {
  // It's the one that was last drawn or pushed, or else the heaviest.
  claim (result is none) == @floes.is_empty()
  claim if result is some(found) {
    @floes.any(ice => identical(ice, found))
      and if @floes.any(ice => ice.id == @touched_id) {
        found.id == @touched_id
      } else {
        every ice in @floes { ice.weight <= found.weight }
      }
  }

  @floe_or_heaviest(@touched_id)
}

pub fn Sea.floe_or_heaviest(self, id: Int?) -> read Floe? {
  @floes.max_by(ice => (ice.id == id, ice.weight))
}

// Chooses a floe without taking hold of it. This does nothing if it isn't in the sea.
pub fn Sea.choose(edit self, id: Int) {
  if @floe(id) is not none { @touched_id = id }
}

pub fn Sea.ice_weight(self) -> Int { @floes.sum(ice => Int(ice.weight)) }

pub fn Sea.is_full_of_ice(self) -> Bool { @floes.size >= most_floes }

// Returns the new floe's id.
pub fn Sea.add_ice(edit self, outline: [Point]) -> ignorable Int {
  claim fails == (old @floes.size == 14)
  claim if fails { identical(self, old self) }
  claim if succeeds {
    total_weight(@floes) == total_weight(old @floes) + floe.weigh(outline)
  }

  if @is_full_of_ice() { fail Refusal.too_much_ice }
  @floes.push(Floe(@next_id, bump.raise_clear(outline, @floes), floe.weigh(outline)))
  @touched_id = @next_id
  @next_id += 1
  @next_id - 1
}

pub fn Sea.melt(edit self, id: Int) {
  claim identical(@floes, (old @floes).filter(ice => ice.id != id))
  claim every ice in old @floes {
    if ice.id == id {
      total_weight(@floes) == total_weight(old @floes) - ice.weight
    }
  }

  @floes.retain(ice => ice.id != id)
}

// Ice that's deep already is left to come up, or dunk after dunk would send it out of sight.
// Returns false if nothing was dunked.
pub fn Sea.dunk(edit self, id: Int) -> ignorable Bool {
  at = @floes.find_where(ice => ice.id == id) else return false
  if polygon.bounds(@floes[at].outline()).low.y >= deepest_dunk { return false }
  @floes[at].motion.velocity = point(0.0, 5.0)
  true
}

// Rolling it again doesn't add up, so no number of rolls can set it whirling.
// Returns false if there's no such floe.
pub fn Sea.roll(edit self, id: Int) -> ignorable Bool {
  at = @floes.find_where(ice => ice.id == id) else return false
  @floes[at].motion.spin = 1.5
  true
}

pub fn Sea.add_walrus(edit self, kind: Kind, at: Point) {
  if @walruses.size >= most_walruses { fail Refusal.too_many_walruses }
  @walruses.push(Walrus(@next_id, kind, at))
  @next_id += 1
}

// A walrus that's called swims in from out of sight, from each side by turns.
pub fn Sea.call_walrus(edit self, kind: Kind) {
  side = if @walruses.size % 2 == 0 { -1.0 } else { 1.0 }
  @add_walrus(kind, point(side * (@half_width + 1.0), 1.5))
}

pub fn Sea.shoo_walruses(edit self) { @walruses.clear() }

pub fn Sea.loads_on(self, ice: Floe) -> List<Load> { loads_on(ice, @walruses) }

fn loads_on(ice: Floe, walruses: [Walrus]) -> List<Load> {
  walruses.filter_map(one => one.load_on(ice))
}

// Carries on from a sea that was put aside. The hand and the window may have moved on since then.
pub fn Sea.resume(edit self, half_width: F64) {
  claim @has_nothing_held()
  claim identical(@floes, old @floes) and identical(@half_width, half_width)

  @let_go()
  @half_width = half_width
}

pub fn Sea.step(edit self) {
  // Before any bumps, each floe that isn't held rises and turns just as its weight, its own
  // walruses and its lift say.
  claim bump.resolve.calls.size == 1
  claim before bump.resolve(floes) {
    floes.size == old @floes.size and every at in 0..floes.size {
      (old @grip())?.floe == floes[at].id
        or floats((old @floes)[at], old @walruses, floes[at].motion)
    }
  }

  // So with nothing to bump it or land on it, that's how it moves.
  claim if old @floes.size == 1 and old @grip() is none and old @walruses.is_empty() {
    (was, now) = ((old @floes)[0].motion, @floes[0].motion)
    floats((old @floes)[0], old @walruses, now)
      and identical(now.at.y, was.at.y + now.velocity.y * tick)
      and identical(now.angle, was.angle + now.spin * tick)
  }

  @hand = @hand.after_a_tick()

  spec before = @floes
  spec grip = @grip()
  for at, edit ice in @floes {
    invariant every done in 0..at {
      grip?.floe == before[done].id or floats(before[done], @walruses, @floes[done].motion)
    }

    ice.feel_forces(loads_on(ice, @walruses), tick)
    keep_in_sight(edit ice, @half_width)
    @hand.pull(edit ice)
  }

  bump.resolve(edit @floes)
  spec bumped = @floes

  // A lone floe has nothing to bump.
  prove if before.size == 1 and grip is none {
    floats(before[0], @walruses, bumped[0].motion)
      and identical(bumped[0].motion.at, before[0].motion.at)
      and identical(bumped[0].motion.angle, before[0].motion.angle)
  }

  for edit ice in @floes { ice.motion.advance(tick) }

  herd.step(edit @walruses, edit @floes, @half_width, tick)
}

spec fn floats(ice: Floe, walruses: [Walrus], after: Motion) -> Bool {
  wanted = ice.motion_under(water.lift(ice.outline()), loads_on(ice, walruses), tick)
  identical(after.velocity.y, wanted.velocity.y) and identical(after.spin, wanted.spin)
}

// A current carries strays back. It pushes at the center of weight, so it never tips anything.
fn keep_in_sight(edit ice: Floe, half_width: F64) {
  bounds = polygon.bounds(ice.outline())
  beyond = max(bounds.high.x - half_width, 0.0) - max(-half_width - bounds.low.x, 0.0)
  ice.motion.velocity.x -= beyond.clamp(-3.0, 3.0) * tick
}
