import extra/undo
import widgets/shortcuts
import ./commands
import ./cursor
import ./keeping
import ./play
import ./rules/herd
import ./rules/scenes { Scene }
import ./rules/sea { KeptSea, Sea }
import ./rules/timeline { Timeline }
import ./rules/walrus { Walrus }
import ./views/actions { Actions }
import ./views/chart { Chart }
import ./views/clock { TimeFrame }
import ./views/dock { Dock }
import ./views/figures { Figures }
import ./views/help { Help }
import ./views/stage { Stage }
import ./views/warning { Warning }
import ./bay

// Only drawing, melting, Undo, Redo and a new scene change how much ice there is. The Sea's claims
// say that its other methods don't, and these keep any handler or task from the ones that do. No
// file but bay.stet can replace the sea.
claim never uses Sea.add_ice except [play.freeze, Scene.sea]
claim never uses Sea.melt except [play.melt]
claim never uses Sea.new except [Scene.sea]
claim never uses Scene.sea except [play.open, bay.first_sea]
claim never uses KeptSea.sea except [bay.first_sea, play.first_news]
claim never uses undo.History.undo except [play.undo_last]
claim never uses undo.History.redo except [play.redo_last]

// The sea only moves on by way of the timeline, which records each moment as it's left.
claim never uses Sea.step except [Timeline.step]

// The browser keeps the present, and never a moment that's only being looked at.
claim before keeping.keep(kept) { identical(kept, bay.present) }
claim before keeping.keep_up(kept) { identical(kept, bay.present) }

// Nothing moves a climber but the herd, whose claims say what it may climb.
claim never uses Walrus.haul except [herd.step]

view Page() {
  var listener = shortcuts.Listener()

  <main
    class="light"
    on.keydown={
      if @listener.press(event, commands.all) is some(id) {
        commands.run(id)
      } else {
        cursor.steer(event)
      }
    }
  >
    <Stage/>
    <TimeFrame/>
    <header class="masthead">
      <h1>"Walruses on the Ice"</h1>
      <nav aria-label="Scenes">
        for scene in Scene.all {
          <button class="small" on.click={play.open(scene)}>{scene.title}</button>
        }
      </nav>
      <div class="news">
        <p role="status">{play.news.line(play.units)}</p>
        <Warning/>
      </div>
    </header>
    <Actions/>
    if play.shows_physics and play.measures is some(reading) {
      <aside class="panels">
        <Figures reading={reading} units={play.units}/>
        <Chart/>
      </aside>
    }
    <Dock/>
    if commands.shows_help { <Help/> }
  </main>
}
