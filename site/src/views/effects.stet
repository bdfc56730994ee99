// Splashes, and the cry that goes up when the ice turns over.
import ../bay
import ../play
import ../rules/capsize { Lookout }
import ./svg

pub view Splashes() {
  <path class="spray" d={play.spray.drops.map(drop => "M{svg.pair(drop.at)}h0").join("")}/>
}

// This is drawn in pixels.
pub view Cry() {
  var x: F64? = none

  task watch {
    restart on play.chosen?.id, bay.swaps

    @x = none
    var lookout = Lookout()
    loop {
      if play.chosen is some(ice) and lookout.sees_roll(ice) {
        @x = play.camera.to_screen(ice.motion.at).x
        await sleep(3s)
        @x = none
      }

      await sleep(100ms)
    }
  }

  if @x is some(x) {
    <text class="cry" x={x} y={play.camera.origin().y - 2.7 * play.camera.scale()}>
      "Over it goes!"
    </text>
  }
}
