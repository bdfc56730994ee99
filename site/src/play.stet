// The sea that's on the screen, and the clock that runs it.
import ./camera { Camera }
import ./rules/scenes { Scene }
import ./rules/sea { tick }

const first_scene = Scene.raft

pub var camera = fit_window()
pub var sea = first_scene.sea(fit_window().half_width())
pub var news: Text = first_scene.blurb

fn fit_window() -> Camera {
  (width, height) = Window.size()
  Camera { width: F64(width), height: F64(height) }
}

task follow_window {
  loop {
    await Window.wait_for(["resize"])
    @camera = fit_window()
    @sea.half_width = @camera.half_width()
  }
}

task run_sea {
  var last_frame = await Window.next_frame(), owed = 0.0
  loop {
    now = await Window.next_frame()

    // A hidden tab gets no frames, and shouldn't race to catch up afterward.
    owed += min(now - last_frame, 100.0) / 1000.0
    last_frame = now

    // Rounding to the nearest tick keeps a frame that comes a hair early from standing still.
    while owed > tick / 2.0 {
      @sea.step()
      owed -= tick
    }
  }
}

pub fn open(scene: Scene) {
  @sea = scene.sea(@camera.half_width())
  @news = scene.blurb
}
