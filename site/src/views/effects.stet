// Splashes, and the cry that goes up when the ice turns over.
import ../bay
import ../play
import ../rules/polygon { point }
import ./svg

pub view Splashes() {
  <path
    class="spray"
    d={bay.timeline.shown().spray.drops.map(drop => "M{svg.pair(drop.at)}h0").join("")}
  />
}

// This is drawn in pixels.
pub view Cry() {
  x = bay.timeline.shown().cry() else return
  spot = play.camera.to_screen(point(x, -2.7))

  <text class="cry" x={spot.x} y={spot.y}>"Over it goes!"</text>
}
