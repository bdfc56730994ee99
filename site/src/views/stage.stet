// The picture that fills the window.
import ../play
import ./backdrop { Backdrop, Water }
import ./ice { Ice }
import ./svg

pub view Stage() {
  live camera = play.camera

  <svg
    class="stage"
    viewBox="0 0 {@camera.width} {@camera.height}"
    preserveAspectRatio="none"
    role="img"
    aria-label="The sea, with {play.sea.floes.size.with_noun("piece", "pieces")} of ice"
  >
    <g transform="{svg.place(@camera.origin())} scale({@camera.scale()})">
      <Backdrop/>
      for ice in play.sea.floes key ice.id { <Ice ice={ice}/> }
      <Water/>
    </g>
  </svg>
}
