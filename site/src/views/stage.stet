// The picture that fills the window.
import ../bay
import ../cursor
import ../gestures
import ../pace
import ../play
import ../rules/polygon { Point }
import ./backdrop { Backdrop, Water }
import ./effects { Cry, Splashes }
import ./forces { Forces }
import ./ice { Ice }
import ./marks { Crosshair, GestureMarks }
import ./svg
import ./walruses { Animal, Complaints }

fn spot_of(event: PointerEvent) -> Point { play.camera.to_sea(event.x, event.y) }

pub view Stage() {
  live camera = play.camera

  <svg
    id="sea"
    class="stage"
    class.paused={pace.is_paused}
    data-tool={gestures.tool.name}
    viewBox="0 0 {@camera.width} {@camera.height}"
    preserveAspectRatio="none"
    role="application"
    tabindex="0"
    aria-label="The sea, with {bay.sea.floes.size.with_noun("piece", "pieces")} of ice and {bay.sea.walruses.size.with_noun("walrus", "walruses")}"
    on.pointerdown={if event.button == 0 { gestures.press(:pointer(event.id), spot_of(event)) }}
    on.pointermove={gestures.move(:pointer(event.id), spot_of(event))}
    on.pointerup={gestures.release(:pointer(event.id), spot_of(event))}
    on.pointercancel={gestures.lose(:pointer(event.id))}
    on.keydown={cursor.click(event)}
  >
    <g transform="{svg.place(@camera.origin())} scale({@camera.scale()})">
      <Backdrop/>
      for ice in bay.sea.floes key ice.id { <Ice ice={ice}/> }
      for one in bay.sea.walruses key one.id { <Animal one={one}/> }
      <Water/>
      <Splashes/>
      if play.shows_physics { <Forces/> }
      <GestureMarks/>
    </g>
    <Complaints/>
    <Cry/>
    <Crosshair/>
  </svg>
}
