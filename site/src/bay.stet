// The sea, its record and its history. Only this file can put another sea in its place, so nothing
// public here may take a sea, or a function that could edit one. It has no tasks either.
import extra/undo
import ./camera { fit_window }
import ./keeping
import ./rules/floe
import ./rules/haul_out { Kind }
import ./rules/polygon { Point, Segment }
import ./rules/scenes { Scene }
import ./rules/sea { Cut, Refusal, Sea }
import ./rules/timeline { Timeline }

pub const first_scene = Scene.late_arrival

pub var timeline = Timeline(first_sea())

// The sea that's on the screen, which may be a past one.
pub live sea = @timeline.shown().sea
pub live present = @timeline.present.sea

var history = undo.History<Sea>.new(max_steps: 50)
pub live can_undo = @history.can_undo()
pub live can_redo = @history.can_redo()

fn first_sea() -> Sea {
  half_width = fit_window().half_width()
  keeping.last_sea(half_width) else first_scene.sea(half_width)
}

// Makes a change to the moment shown, which can be undone, unless it's refused.
fn take_step<R: Copy + Owned, E: Copy>(change: fn(edit Sea) -> R fails E) -> R fails E {
  // A refusal drops no moments and adds no step. Otherwise there's one, to the present that's left.
  claim if fails { identical(@timeline, old @timeline) }
  claim undo.History.record.calls.size == if fails { 0 } else { 1 }
  claim before undo.History<Sea>.record(_, left) { identical(left, old @present) }

  var changed = @timeline.sea_to_act_on()
  outcome = change(edit changed)
  @history.record(@present)
  @timeline.carry_on(changed)
  keeping.keep(@present)
  outcome
}

// Returns false if there's nothing to undo.
pub fn undo_last() -> Bool {
  var swapped = @present
  if not @history.undo(edit swapped) { return false }
  begin_afresh(swapped)
  true
}

// Returns false if there's nothing to redo.
pub fn redo_last() -> Bool {
  var swapped = @present
  if not @history.redo(edit swapped) { return false }
  begin_afresh(swapped)
  true
}

pub fn open(scene: Scene) {
  @history.record(@present)
  begin_afresh(scene.sea(@present.half_width))
}

fn begin_afresh(take next: Sea) {
  next.resume(@present.half_width)
  @timeline = Timeline(next)
  keeping.keep(@present)
}

pub fn add_ice(outline: [Point]) {
  claim fails == ((old @timeline).shown().sea.floes.size == 14)
  claim @timeline.ice() == (old @timeline).ice() + (if fails { 0 } else { floe.weigh(outline) })

  _ = take_step((edit changed) => changed.add_ice(outline))
}

pub fn melt(id: Int) { take_step((edit changed) => changed.melt(id)) }

pub fn slice(stroke: Segment) -> List<Cut> {
  claim @timeline.has_as_much_ice_as(old @timeline)

  take_step((edit changed) => changed.slice(stroke))
}

pub fn split(id: Int) -> Cut {
  claim @timeline.has_as_much_ice_as(old @timeline)

  take_step((edit changed) => changed.split(id))
}

pub fn call_walrus(kind: Kind) { take_step((edit changed) => changed.call_walrus(kind)) }

pub fn dangle_walrus(kind: Kind, spot: Point) {
  take_step((edit changed) => changed.dangle_walrus(kind, spot))
}

pub fn shoo_walruses() { take_step((edit changed) => changed.shoo_walruses()) }

// Sets something moving, unless `change` returns false. That's only a step to undo if it's done in
// the past, since it then drops the present.
fn nudge(change: fn(edit Sea) -> Bool) {
  claim undo.History.record.calls.size
    == if @timeline.ticks_ago < old @timeline.ticks_ago { 1 } else { 0 }
  claim before undo.History<Sea>.record(_, left) { identical(left, old @present) }

  var changed = @timeline.sea_to_act_on()
  if not change(edit changed) { return }
  if @timeline.is_in_the_past() { @history.record(@present) }
  @timeline.carry_on(changed)
}

pub fn dunk(id: Int) { nudge((edit changed) => changed.dunk(id)) }

pub fn roll(id: Int) { nudge((edit changed) => changed.roll(id)) }

pub fn grab(spot: Point) {
  claim @timeline.has_as_much_ice_as(old @timeline)

  nudge((edit changed) => changed.grab(spot))
}

// The rest drop no moments, and aren't steps to undo.

pub fn step() { @timeline.step() }

pub fn forward() { @timeline.forward() }

pub fn wind_to(ticks_ago: Int) { @timeline.wind_to(ticks_ago) }

pub fn resize(half_width: F64) { @timeline.resize(half_width) }

pub fn choose(spot: Point) { @timeline.choose(spot) }

pub fn drag(target: Point) { @timeline.drag(target) }

pub fn let_go() { @timeline.let_go() }
