// The sea's present, the record of its last minute, and which of those moments is being shown.
import ./floe { Floe, total_weight }
import ./polygon { Point }
import ./sea { Sea, are_same_but_for_choice }
import ./snapshot { Snapshot }

pub const ticks_in_a_tenth = 6
const most_ticks = 600 * ticks_in_a_tenth

pub type Timeline {
  pub readonly present: Snapshot,
  // Each moment as it was when the clock moved on from it, oldest first. Nothing is worked out
  // again for a replay, so it can't come out differently.
  pub readonly past: List<Snapshot> = [],
  pub readonly ticks_ago: Int = 0,
  // A floe that was chosen in the past. The present doesn't hear of it until it's shown again.
  picked_id: Int? = none,
}
  // The record is never over a minute long, and what's shown is in it.
  claim 0 <= @ticks_ago <= @past.size <= 3600
  claim if @ticks_ago == 0 { @picked_id is none }
  // Moving through time never changes how much ice there is.
  claim every moment in @past { moment.sea.has_as_much_ice_as(@present.sea) }
  claim every method except [carry_on] { @present.sea.has_as_much_ice_as(old @present.sea) }
  // Only an act, or the clock running at the present, changes the record.
  claim every method except [carry_on] {
    if old @ticks_ago > 0 { identical(@past, old @past) }
  }
  // Winding, replaying and choosing in the past leave the present as it was, apart from that
  // choice.
  claim every method except [carry_on, drag, let_go, resize] {
    if old @ticks_ago > 0 { are_same_but_for_choice(@present.sea, old @present.sea) }
  }

// The kilograms of ice in the present, and so in every moment.
pub spec fn Timeline.ice(self) -> Int { total_weight(@present.sea.floes) }

pub spec fn Timeline.has_as_much_ice_as(self, other: Timeline) -> Bool { @ice() == other.ice() }

pub fn Timeline.new(take sea: Sea) -> Timeline { Timeline { present: Snapshot { sea } } }

pub fn Timeline.is_in_the_past(self) -> Bool { @ticks_ago > 0 }

pub fn Timeline.is_at_start(self) -> Bool { @ticks_ago == @past.size }

// These round up, so that only the present is no time ago.
pub fn Timeline.tenths_ago(self) -> Int { @ticks_ago.ceil_div(ticks_in_a_tenth) }

pub fn Timeline.tenths_recorded(self) -> Int { @past.size.ceil_div(ticks_in_a_tenth) }

pub fn Timeline.shown(self) -> read Snapshot {
  claim identical(result, (@past + [@present])[@past.size - @ticks_ago])
  claim result.sea.has_as_much_ice_as(@present.sea)

  if @is_in_the_past() { @past[@past.size - @ticks_ago] } else { @present }
}

// The floe that the buttons and the figures are about, in the moment that's shown.
pub fn Timeline.chosen(self) -> read Floe? {
  // It's the chosen piece if that existed then, and else the heaviest.
  spec floes = @shown().sea.floes
  spec id = @picked_id else @present.sea.chosen()?.id
  claim (result is none) == floes.is_empty()
  claim if result is some(found) {
    floes.any(ice => identical(ice, found))
      and if floes.any(ice => ice.id == id) {
        found.id == id
      } else {
        every ice in floes { ice.weight <= found.weight }
      }
  }

  @shown().sea.floe_or_heaviest(@picked_id else @present.sea.chosen()?.id)
}

// Chooses the floe that's shown at `spot`, if there is one.
pub fn Timeline.choose(edit self, spot: Point) {
  // Choosing isn't acting.
  claim @ticks_ago == old @ticks_ago and identical(@past, old @past)
  claim are_same_but_for_choice(@present.sea, old @present.sea)

  id = @shown().sea.floes.first_where(ice => ice.contains(spot))?.id else return
  if @is_in_the_past() { @picked_id = id } else { @present.sea.choose(id) }
}

// Shows another moment, or the nearest that there is.
pub fn Timeline.wind_to(edit self, ticks_ago: Int) {
  claim @ticks_ago == max(0, min(ticks_ago, @past.size)) and identical(@past, old @past)
  claim are_same_but_for_choice(@present.sea, old @present.sea)
  claim if old @picked_id is none { identical(@present, old @present) and @picked_id is none }

  @ticks_ago = ticks_ago.clamp(0, @past.size)
  if @ticks_ago == 0 and @picked_id.take() is some(id) { @present.sea.choose(id) }
}

// One tick of the clock, which repeats the past or else moves the present on.
pub fn Timeline.step(edit self) {
  // A replay skips no moment, and doesn't run the sea.
  claim @ticks_ago == max(old @ticks_ago - 1, 0)
  claim Sea.step.calls.size == if old @ticks_ago > 0 { 0 } else { 1 }

  // The present is recorded just as it was, and the sea goes on from just that.
  claim if old @ticks_ago == 0 {
    identical(@past[..], (old @past + [old @present])[max(old @past.size - 3599, 0)..])
  }

  claim before Sea.step(sea) { identical(sea, old @present.sea) }

  if @is_in_the_past() {
    @wind_to(@ticks_ago - 1)
    return
  }

  if @past.size == most_ticks { @past.remove(0) }
  @past.push(@present)
  @present.step()
}

// Moves a tenth of a second on. From the past, that goes no further than the present.
pub fn Timeline.forward(edit self) {
  if not @is_in_the_past() {
    for _ in 0..ticks_in_a_tenth { @step() }
  } else if @is_at_start() {
    // The step back to the start may have been a short one, and this retraces it.
    @wind_to((@tenths_ago() - 1) * ticks_in_a_tenth)
  } else {
    @wind_to(@ticks_ago - ticks_in_a_tenth)
  }
}

// A copy of the sea that's shown, to change and then pass to `carry_on`.
pub fn Timeline.sea_to_act_on(self) -> Sea {
  claim identical(result.floes, @shown().sea.floes)
  claim if @ticks_ago > 0 { result.has_nothing_held() } else { identical(result, @present.sea) }

  var sea = @shown().sea
  if @is_in_the_past() {
    sea.resume(@present.sea.half_width)
    if @chosen() is some(ice) { sea.choose(ice.id) }
  }

  sea
}

// Makes the moment shown the present, with this as its sea, and drops the later ones. If ice has
// been drawn or melted, it drops the earlier ones too.
pub fn Timeline.carry_on(edit self, take sea: Sea) {
  claim @ticks_ago == 0 and identical(@present.sea, old sea)
  claim if (old sea).has_as_much_ice_as(old @present.sea) {
    identical(@past[..], (old @past)[..old @past.size - old @ticks_ago])
  } else {
    @past.is_empty()
  }

  kept = if sea.ice_weight() == @present.sea.ice_weight() { @past.size - @ticks_ago } else { 0 }
  @present = Snapshot { ..@shown(), sea }
  @past.truncate(kept)
  @ticks_ago = 0
  @picked_id = none
}

// The hand and the window are always in the present.

pub fn Timeline.drag(edit self, target: Point) { @present.sea.drag(target) }

pub fn Timeline.let_go(edit self) { @present.sea.let_go() }

pub fn Timeline.resize(edit self, half_width: F64) { @present.sea.half_width = half_width }
