// Shows the gesture that's under way.
import ../bay
import ../cursor
import ../gestures
import ../play
import ./svg

pub view GestureMarks() {
  match gestures.gesture {
    :drawing(stroke) => <polyline class="sketch" points={svg.points(stroke)}/>
    :slicing(stroke) => <polyline class="blade" points={svg.points([stroke.from, stroke.to])}/>
    :idle | :holding => {}
  }

  <Hold/>
}

// In the past, this shows why the ice moved, though the hand has let go since.
view Hold() {
  grip = bay.sea.grip() else return
  ice = bay.sea.floe(grip.floe) else return
  spot = ice.to_world(grip.spot)

  <g class={if bay.timeline.is_in_the_past() { "past-hold" } else { "hold" }}>
    <polyline points={svg.points([spot, grip.target])}/>
    <circle cx={spot.x} cy={spot.y} r="0.16"/>
  </g>
}

// This is drawn in pixels, and only shows while the keys are on the sea.
pub view Crosshair() {
  <g class="crosshair" transform={svg.place(play.camera.to_screen(cursor.spot))}>
    <circle r="9"/>
    <path d="M-15,0 H-4 M4,0 H15 M0,-15 V-4 M0,4 V15"/>
  </g>
}
