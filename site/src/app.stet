import ./gestures
import ./play
import ./rules/scenes { Scene }
import ./views/dock { Dock }
import ./views/stage { Stage }

view Page() {
  <main class="light" on.keydown.escape={gestures.cancel()}>
    <Stage/>
    <header class="masthead">
      <h1>"Walruses on the Ice"</h1>
      <nav aria-label="Scenes">
        for scene in Scene.all {
          <button class="small" on.click={play.open(scene)}>{scene.title}</button>
        }
      </nav>
      <p role="status">{play.news}</p>
    </header>
    <Dock/>
  </main>
}
