// What the page does to the sea and says about it, and the clock that runs it.
import extra/undo
import ./bay
import ./camera { fit_window }
import ./keeping
import ./pace
import ./rules/floe { Floe }
import ./rules/haul_out { Kind }
import ./rules/polygon { Point, Segment }
import ./rules/reading
import ./rules/scenes { Scene }
import ./rules/sea { Refusal, Sea, tick }
import ./rules/sketch
import ./words { News }

pub var camera = fit_window()
pub var news = News.plain(first_news())
pub var units = keeping.last_units()

// The kind of walrus that will be called or dropped next.
pub var kind = Kind.bull

// A phone has no room to spare for the cards, so there they start hidden.
pub var shows_physics = fit_window().width >= 900.0

pub live chosen: Floe? = bay.timeline.chosen()
pub live measures = @chosen.map(ice => reading.of(ice, bay.sea.loads_on(ice)))

fn first_news() -> Text {
  if not keeping.has_any() { return bay.first_scene.blurb }
  if keeping.last_sea(@camera.half_width()) is none {
    return "Your last sea couldn't be brought back."
  }

  "Here's your sea, as you left it."
}

// The sea that's kept is that of the tab last used, so each control has to keep it in one of three
// ways:
// - One that goes through `commands.run` needs nothing more, since that calls this.
// - Nor does one that makes a step to undo, since bay.stet keeps the sea at each step that isn't
//   refused. That covers the scenes, Call a walrus and Shoo.
// - Any other calls this itself. Those are the buttons for the tools and the kinds of walrus, the
//   slider, the arrow keys and a press on the sea.
pub fn note_use() {
  claim identical(bay.timeline, old bay.timeline) and @units == old @units

  keeping.keep(bay.present)
}

task keep_movement {
  loop {
    await sleep(1s)

    // A hidden tab gets no frames, and so writes nothing.
    _ = await Window.next_frame()
    keeping.keep_up(bay.present)
  }
}

task follow_window {
  loop {
    await Window.wait_for(["resize"])
    resize()
  }
}

fn resize() {
  claim bay.timeline.has_as_much_ice_as(old bay.timeline)

  @camera = fit_window()
  bay.resize(@camera.half_width())
}

task run_sea {
  var last_frame = await Window.next_frame(), owed = 0.0
  loop {
    now = await Window.next_frame()

    // A hidden tab gets no frames, and shouldn't race to catch up afterward. Nor should a slow
    // device, which just runs slower.
    owed += pace.rate * min(now - last_frame, 100.0) / 1000.0
    last_frame = now

    // Rounding to the nearest tick keeps a frame that comes a hair early from standing still.
    while owed > tick / 2.0 {
      step()
      owed -= tick
    }
  }
}

fn step() {
  claim bay.timeline.has_as_much_ice_as(old bay.timeline)
  claim never uses undo.History.record

  bay.step()
}

// Makes a change, and reports either its news or why it was refused.
fn attempt(change: fn() -> News fails Refusal) {
  @news = change() catch why { :plain(words.refusal(why)) }
}

pub fn undo_last() {
  if bay.undo_last() { @news = :plain("Undone.") }
}

pub fn redo_last() {
  if bay.redo_last() { @news = :plain("Redone.") }
}

pub fn open(scene: Scene) {
  bay.open(scene)
  @news = :plain(scene.blurb)
}

pub fn toggle_physics() { @shows_physics = not @shows_physics }

pub fn switch_units() {
  claim @units != old @units and identical(bay.timeline, old bay.timeline)

  @units = if @units == :kilograms { :pounds } else { :kilograms }
  keeping.keep_units(@units)
}

// A full sea says so before a loop is begun, so that no drawing is wasted.
pub fn ask_to_draw() -> Bool {
  claim result == (bay.timeline.shown().sea.floes.size < 14)
    and identical(bay.timeline, old bay.timeline)

  if not bay.sea.is_full_of_ice() { return true }
  @news = :plain(words.refusal(:too_much_ice))
  false
}

pub fn freeze(stroke: [Point]) {
  spec drawn = if sketch.outline_from(stroke) is some(found) { Int(floe.weigh(found)) } else { 0 }
  claim bay.timeline.ice()
    == (old bay.timeline).ice()
      + (if (old bay.timeline).shown().sea.floes.size < 14 { drawn } else { 0 })

  outline = sketch.outline_from(stroke) else {
    @news = :plain("That's too small or thin to float. Hold and drag to draw a bigger loop.")
    return
  }

  attempt(() => {
    bay.add_ice(outline)
    :drew(floe.weigh(outline))
  })
}

pub fn slice(stroke: Segment) {
  claim bay.timeline.has_as_much_ice_as(old bay.timeline)

  attempt(() => :sliced(bay.slice(stroke)))
}

pub fn split() {
  // It's the piece that the figures are about.
  claim before Sea.split(_, id) { (old @chosen)?.id == id }
  claim bay.timeline.has_as_much_ice_as(old bay.timeline)

  ice = @chosen else return
  attempt(() => :sliced([bay.split(ice.id)]))
}

pub fn melt() {
  claim bay.timeline.ice() == (old bay.timeline).ice() - ((old @chosen)?.weight else 0)

  ice = @chosen else return
  attempt(() => {
    bay.melt(ice.id)
    :melted(ice.weight)
  })
}

pub fn dunk() {
  claim bay.timeline.has_as_much_ice_as(old bay.timeline)

  ice = @chosen else return
  bay.dunk(ice.id)
}

pub fn roll() {
  claim bay.timeline.has_as_much_ice_as(old bay.timeline)

  ice = @chosen else return
  bay.roll(ice.id)
}

pub fn choose_kind(next: Kind) {
  claim bay.timeline.has_as_much_ice_as(old bay.timeline)

  @kind = next
  note_use()
}

pub fn call_walrus() {
  claim bay.timeline.has_as_much_ice_as(old bay.timeline)

  attempt(() => {
    bay.call_walrus(@kind)
    :called(@kind)
  })
}

pub fn dangle_walrus(spot: Point) {
  claim bay.timeline.has_as_much_ice_as(old bay.timeline)

  attempt(() => {
    bay.dangle_walrus(@kind, spot)
    :dropped(@kind)
  })
}

pub fn shoo_walruses() {
  claim bay.timeline.has_as_much_ice_as(old bay.timeline)

  attempt(() => {
    bay.shoo_walruses()
    :plain("The walruses have gone to look for clams.")
  })
}
