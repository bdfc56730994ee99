// The sea that's on the screen, and the clock that runs it.
import ./camera { Camera }
import ./rules/floe { Floe }
import ./rules/haul_out { Kind }
import ./rules/polygon { Point, Segment }
import ./rules/reading
import ./rules/scenes { Scene }
import ./rules/sea { tick }
import ./rules/sketch
import ./words

const first_scene = Scene.late_arrival

pub var camera = fit_window()
pub var sea = first_scene.sea(fit_window().half_width())
pub var news: Text = first_scene.blurb

// The kind of walrus that will be called or dropped next.
pub var kind = Kind.bull

// A phone has no room to spare for the cards, so there they start hidden.
pub var shows_physics = fit_window().width >= 900.0

// The figures are about the floe that was last drawn or touched, or else the heaviest.
var chosen_id: Int? = none
pub live chosen: Floe? = @sea.floes.max_by(ice => (ice.id == @chosen_id, ice.weight))
pub live measures = @chosen.map(ice => reading.of(ice, @sea.loads_on(ice)))

fn fit_window() -> Camera {
  (width, height) = Window.size()
  Camera { width: F64(width), height: F64(height) }
}

task follow_window {
  loop {
    await Window.wait_for(["resize"])
    @camera = fit_window()
    @sea.half_width = @camera.half_width()
  }
}

task run_sea {
  var last_frame = await Window.next_frame(), owed = 0.0
  loop {
    now = await Window.next_frame()

    // A hidden tab gets no frames, and shouldn't race to catch up afterward.
    owed += min(now - last_frame, 100.0) / 1000.0
    last_frame = now

    // Rounding to the nearest tick keeps a frame that comes a hair early from standing still.
    while owed > tick / 2.0 {
      @sea.step()
      owed -= tick
    }
  }
}

pub fn open(scene: Scene) {
  @sea = scene.sea(@camera.half_width())
  @news = scene.blurb
  @chosen_id = none
}

pub fn toggle_physics() { @shows_physics = not @shows_physics }

pub fn freeze(stroke: [Point]) {
  outline = sketch.outline_from(stroke) else {
    @news = "That's too small or thin to float. Hold and drag to draw a bigger loop."
    return
  }

  @chosen_id = @sea.add_ice(outline) catch why {
    @news = words.refusal(why)
    return
  }

  @news = "You drew {words.kilograms(floe.weigh(outline))} of ice."
}

pub fn slice(stroke: Segment) {
  cuts = @sea.slice(stroke) catch why {
    @news = words.refusal(why)
    return
  }

  @news = words.cuts(cuts)
}

pub fn choose_kind(next: Kind) { @kind = next }

pub fn call_walrus() {
  @sea.call_walrus(@kind) catch why {
    @news = words.refusal(why)
    return
  }

  @news = "Here comes a {@kind.name}, all {words.kilograms(@kind.kilograms)} of it."
}

pub fn dangle_walrus(spot: Point) {
  @sea.dangle_walrus(@kind, spot) catch why { @news = words.refusal(why) }
}

pub fn shoo_walruses() {
  @sea.shoo_walruses()
  @news = "The walruses have gone to look for clams."
}

pub fn grab(spot: Point) {
  if @sea.grab(spot) is some(id) { @chosen_id = id }
}

pub fn drag(target: Point) { @sea.drag(target) }

pub fn let_go() { @sea.let_go() }
