import widgets/shortcuts
import ./commands
import ./play
import ./rules/scenes { Scene }
import ./views/actions { Actions }
import ./views/chart { Chart }
import ./views/dock { Dock }
import ./views/figures { Figures }
import ./views/help { Help }
import ./views/stage { Stage }

view Page() {
  var listener = shortcuts.Listener()

  <main
    class="light"
    on.keydown={if @listener.press(event, commands.all) is some(id) { commands.run(id) }}
  >
    <Stage/>
    <header class="masthead">
      <h1>"Walruses on the Ice"</h1>
      <nav aria-label="Scenes">
        for scene in Scene.all {
          <button class="small" on.click={play.open(scene)}>{scene.title}</button>
        }
      </nav>
      <p role="status">{play.news}</p>
    </header>
    <Actions/>
    if play.shows_physics and play.measures is some(reading) {
      <aside class="panels">
        <Figures reading={reading}/>
        <Chart/>
      </aside>
    }
    <Dock/>
    if commands.shows_help { <Help/> }
  </main>
}
