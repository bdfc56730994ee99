// The sea that's on the screen, and the clock that runs it.
import extra/undo
import ./camera { Camera }
import ./rules/floe { Floe, total_weight }
import ./rules/haul_out { Kind }
import ./rules/polygon { Point, Segment }
import ./rules/reading
import ./rules/scenes { Scene }
import ./rules/sea { Refusal, Sea, have_as_much_ice, tick }
import ./rules/sketch
import ./rules/spray { Spray }
import ./words

const first_scene = Scene.late_arrival

pub var camera = fit_window()
pub var sea = first_sea()
pub var spray = Spray()
pub var news: Text = first_scene.blurb

var history = undo.History<Sea>.new(max_steps: 50)
pub live can_undo = @history.can_undo()

// How often an undo or a scene has swapped the sea for another, in which an id may be other ice.
pub var swaps = 0

// The kind of walrus that will be called or dropped next.
pub var kind = Kind.bull

// A phone has no room to spare for the cards, so there they start hidden.
pub var shows_physics = fit_window().width >= 900.0

pub live chosen: Floe? = @sea.chosen()
pub live measures = @chosen.map(ice => reading.of(ice, @sea.loads_on(ice)))

fn fit_window() -> Camera {
  (width, height) = Window.size()
  Camera { width: F64(width), height: F64(height) }
}

fn first_sea() -> Sea { first_scene.sea(fit_window().half_width()) }

task follow_window {
  loop {
    await Window.wait_for(["resize"])
    resize()
  }
}

fn resize() {
  claim have_as_much_ice(@sea, old @sea)

  @camera = fit_window()
  @sea.half_width = @camera.half_width()
}

task run_sea {
  var last_frame = await Window.next_frame(), owed = 0.0
  loop {
    now = await Window.next_frame()

    // A hidden tab gets no frames, and shouldn't race to catch up afterward.
    owed += min(now - last_frame, 100.0) / 1000.0
    last_frame = now

    // Rounding to the nearest tick keeps a frame that comes a hair early from standing still.
    while owed > tick / 2.0 {
      step()
      owed -= tick
    }
  }
}

fn step() {
  claim have_as_much_ice(@sea, old @sea)

  @sea.step()
  @spray.step(@sea)
}

// Makes a change that can be undone, and reports either its news or why it was refused.
fn attempt(change: fn(edit Sea) -> Text fails Refusal) {
  var changed = @sea
  @news = change(edit changed) catch why {
    @news = words.refusal(why)
    return
  }

  @history.record(replace(edit @sea, changed))
}

pub fn undo_last() {
  if not @history.undo(edit @sea) { return }
  @sea.resume(@camera.half_width())
  @swaps += 1
  @news = "Undone."
}

pub fn open(scene: Scene) {
  @history.record(replace(edit @sea, scene.sea(@camera.half_width())))
  @swaps += 1
  @news = scene.blurb
}

pub fn toggle_physics() { @shows_physics = not @shows_physics }

pub fn freeze(stroke: [Point]) {
  spec drawn = if sketch.outline_from(stroke) is some(found) { Int(floe.weigh(found)) } else { 0 }
  claim total_weight(@sea.floes)
    == total_weight(old @sea.floes) + (if old @sea.floes.size < 14 { drawn } else { 0 })

  outline = sketch.outline_from(stroke) else {
    @news = "That's too small or thin to float. Hold and drag to draw a bigger loop."
    return
  }

  attempt((edit changed) => {
    changed.add_ice(outline)
    "You drew {words.kilograms(floe.weigh(outline))} of ice."
  })
}

pub fn slice(stroke: Segment) {
  claim have_as_much_ice(@sea, old @sea)

  attempt((edit changed) => words.cuts(changed.slice(stroke)))
}

pub fn split() {
  // It's the piece that the figures are about.
  claim before Sea.split(_, id) { (old @chosen)?.id == id }

  ice = @chosen else return
  attempt((edit changed) => words.cuts([changed.split(ice.id)]))
}

pub fn melt() {
  claim total_weight(@sea.floes) == total_weight(old @sea.floes) - ((old @chosen)?.weight else 0)

  ice = @chosen else return
  attempt((edit changed) => {
    changed.melt(ice.id)
    "{words.kilograms(ice.weight)} of ice melted away."
  })
}

pub fn dunk() {
  ice = @chosen else return
  @sea.dunk(ice.id)
}

pub fn roll() {
  ice = @chosen else return
  @sea.roll(ice.id)
}

pub fn choose_kind(next: Kind) {
  claim have_as_much_ice(@sea, old @sea)

  @kind = next
}

pub fn call_walrus() {
  attempt((edit changed) => {
    changed.call_walrus(@kind)
    "Here comes a {@kind.name}, all {words.kilograms(@kind.kilograms)} of it."
  })
}

pub fn dangle_walrus(spot: Point) {
  attempt((edit changed) => {
    changed.dangle_walrus(@kind, spot)
    "Look out below for a {words.kilograms(@kind.kilograms)} {@kind.name}."
  })
}

pub fn shoo_walruses() {
  claim have_as_much_ice(@sea, old @sea)

  attempt((edit changed) => {
    changed.shoo_walruses()
    "The walruses have gone to look for clams."
  })
}

pub fn grab(spot: Point) { @sea.grab(spot) }

pub fn drag(target: Point) { @sea.drag(target) }

pub fn let_go() { @sea.let_go() }
