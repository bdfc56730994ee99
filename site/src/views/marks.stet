// Shows the gesture that's under way.
import ../gestures
import ../play
import ./svg

pub view GestureMarks() {
  match gestures.gesture {
    :drawing(stroke) => <polyline class="sketch" points={svg.points(stroke)}/>
    :slicing(stroke) => <polyline class="blade" points={svg.points([stroke.from, stroke.to])}/>
    :holding => <Hold/>
    :idle => {}
  }
}

view Hold() {
  grip = play.sea.grip else return
  ice = play.sea.floe(grip.floe) else return
  spot = ice.to_world(grip.spot)

  <g class="hold">
    <polyline points={svg.points([spot, grip.target])}/>
    <circle cx={spot.x} cy={spot.y} r="0.16"/>
  </g>
}
