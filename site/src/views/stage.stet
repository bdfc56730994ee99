// The picture that fills the window.
import ../gestures
import ../play
import ./backdrop { Backdrop, Water }
import ./effects { Cry, Splashes }
import ./forces { Forces }
import ./ice { Ice }
import ./marks { GestureMarks }
import ./svg
import ./walruses { Animal, Complaints }

pub view Stage() {
  live camera = play.camera

  <svg
    class="stage"
    data-tool={gestures.tool.name}
    viewBox="0 0 {@camera.width} {@camera.height}"
    preserveAspectRatio="none"
    role="img"
    aria-label="The sea, with {play.sea.floes.size.with_noun("piece", "pieces")} of ice and {play.sea.walruses.size.with_noun("walrus", "walruses")}"
    on.pointerdown={gestures.press(event)}
    on.pointermove={gestures.move(event)}
    on.pointerup={gestures.release(event)}
    on.pointercancel={gestures.lose(event)}
  >
    <g transform="{svg.place(@camera.origin())} scale({@camera.scale()})">
      <Backdrop/>
      for ice in play.sea.floes key ice.id { <Ice ice={ice}/> }
      for one in play.sea.walruses key one.id { <Animal one={one}/> }
      <Water/>
      <Splashes/>
      if play.shows_physics { <Forces/> }
      <GestureMarks/>
    </g>
    <Complaints/>
    <Cry/>
  </svg>
}
