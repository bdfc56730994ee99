// The sea that's on the screen, and its history. Only this file can put another sea in its place,
// so nothing public here may take a sea, or a function that could edit one. It has no tasks either.
import extra/undo
import ./camera { fit_window }
import ./keeping
import ./rules/haul_out { Kind }
import ./rules/polygon { Point, Segment }
import ./rules/scenes { Scene }
import ./rules/sea { Cut, Refusal, Sea }
import ./rules/snapshot { Snapshot }

pub const first_scene = Scene.late_arrival

pub var shown = Snapshot { sea: first_sea() }
pub live sea = @shown.sea

var history = undo.History<Sea>.new(max_steps: 50)
pub live can_undo = @history.can_undo()
pub live can_redo = @history.can_redo()

fn first_sea() -> Sea {
  half_width = fit_window().half_width()
  keeping.last_sea(half_width) else first_scene.sea(half_width)
}

// Makes a change that can be undone, unless it's refused.
fn take_step<R: Owned, E>(change: fn(edit Sea) -> R fails E) -> R fails E {
  var changed = @sea
  outcome = change(edit changed)
  @history.record(replace(edit @shown.sea, changed))
  keeping.keep(@sea)
  outcome
}

// Returns false if there's nothing to undo.
pub fn undo_last() -> Bool {
  half_width = @sea.half_width
  if not @history.undo(edit @shown.sea) { return false }
  resume(half_width)
  true
}

// Returns false if there's nothing to redo.
pub fn redo_last() -> Bool {
  half_width = @sea.half_width
  if not @history.redo(edit @shown.sea) { return false }
  resume(half_width)
  true
}

fn resume(half_width: F64) {
  @shown.sea.resume(half_width)
  @shown = Snapshot { sea: @sea }
  keeping.keep(@sea)
}

pub fn open(scene: Scene) {
  take_step((edit changed) => changed = scene.sea(changed.half_width))
  @shown = Snapshot { sea: @sea }
}

pub fn add_ice(outline: [Point]) { _ = take_step((edit changed) => changed.add_ice(outline)) }

pub fn melt(id: Int) { take_step((edit changed) => changed.melt(id)) }

pub fn slice(stroke: Segment) -> List<Cut> { take_step((edit changed) => changed.slice(stroke)) }

pub fn split(id: Int) -> Cut { take_step((edit changed) => changed.split(id)) }

pub fn call_walrus(kind: Kind) { take_step((edit changed) => changed.call_walrus(kind)) }

pub fn dangle_walrus(kind: Kind, spot: Point) {
  take_step((edit changed) => changed.dangle_walrus(kind, spot))
}

pub fn shoo_walruses() { take_step((edit changed) => changed.shoo_walruses()) }

// The rest only move things, and aren't steps to undo.

pub fn step() { @shown.step() }

pub fn resize(half_width: F64) { @shown.sea.half_width = half_width }

pub fn dunk(id: Int) { @shown.sea.dunk(id) }

pub fn roll(id: Int) { @shown.sea.roll(id) }

pub fn choose(spot: Point) {
  if @sea.floes.first_where(ice => ice.contains(spot))?.id is some(id) { @shown.sea.choose(id) }
}

pub fn grab(spot: Point) { @shown.sea.grab(spot) }

pub fn drag(target: Point) { @shown.sea.drag(target) }

pub fn let_go() { @shown.sea.let_go() }
