import ./gestures
import ./play
import ./rules/scenes { Scene }
import ./views/chart { Chart }
import ./views/dock { Dock }
import ./views/figures { Figures }
import ./views/stage { Stage }

view Page() {
  <main class="light" on.keydown.escape={gestures.cancel()}>
    <Stage/>
    <header class="masthead">
      <h1>"Walruses on the Ice"</h1>
      <nav aria-label="Scenes">
        for scene in Scene.all {
          <button class="small" on.click={play.open(scene)}>{scene.title}</button>
        }
      </nav>
      <p role="status">{play.news}</p>
    </header>
    <div class="actions">
      <button class="small" aria-pressed={play.shows_physics} on.click={play.toggle_physics()}>
        "Physics"
      </button>
    </div>
    if play.shows_physics and play.measures is some(reading) {
      <aside class="panels">
        <Figures reading={reading}/>
        <Chart/>
      </aside>
    }
    <Dock/>
  </main>
}
