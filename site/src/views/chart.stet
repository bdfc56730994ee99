// The card that shows each way up that the chosen floe could float.
import math { pi, tau }
import ../play
import ../rules/balance { Balance, Pose }
import ../rules/floe { Load }
import ../rules/polygon { Point, point }
import ./svg

const width = 248.0
const hill_height = 62.0

// With more valleys than this, the pictures of them would run together.
const most_pictures = 7

pub view Chart() {
  var found: Balance? = none

  // Trying every angle is too slow for each frame, so it's done now and then, if anything moved.
  task follow_floe {
    restart on play.chosen?.shape

    var last: Load? = none
    loop {
      if play.chosen is some(ice) and play.measures is some(reading) {
        weight = Load {
          ..reading.weight,
          at: ice.to_local(reading.weight.at).map(n => n.round_to(3)),
        }

        if weight != last { @found = balance.of(ice.shape, ice.weight, weight) }
        last = weight
      }

      await sleep(300ms)
    }
  }

  if @found is some(found) {
    <Hills found={found} angle={play.chosen?.motion.angle else 0.0}/>
  }
}

// The energies at the bottom and the top of the chart.
data Scale { low: F64, high: F64 }

fn scale_for(poses: [Pose]) -> Scale {
  var low = F64.infinity(), high = -F64.infinity()
  for pose in poses {
    low = min(low, pose.energy)
    high = max(high, pose.energy)
  }

  // Round ice has almost no hills, and shouldn't be magnified until it seems to.
  Scale { low, high: max(high, low + 0.05) }
}

fn Scale.plot(self, pose: Pose) -> Point {
  point(width * (pose.angle + pi) / tau, hill_height * (@high - pose.energy) / (@high - @low))
}

// Where the line is at any angle, between the two poses on either side of it.
fn Scale.plot_angle(self, poses: [Pose], angle: F64) -> Point {
  share = (angle + pi).floor_mod(tau) / tau
  place = share * F64(poses.size)
  at = place.floor().to_int_clamped(0, poses.size - 1)
  between = @plot(poses[at]).mix(@plot(poses[(at + 1) % poses.size]), place - F64(at))
  point(width * share, between.y)
}

view Hills(found: Balance, angle: F64) {
  live scale = scale_for(found.bare + found.laden)
  live valleys = balance.valleys(found.laden)
  live bare_line = svg.points(found.bare.map(pose => @scale.plot(pose)))
  live laden_line = svg.points(found.laden.map(pose => @scale.plot(pose)))
  live now = @scale.plot_angle(found.laden, angle)

  <section class="panel chart" aria-label="Ways to float">
    <h2>"{@valleys.size.with_noun("way", "ways")} to float"</h2>
    <svg
      viewBox="0 -6 {width} {hill_height + 46.0}"
      role="img"
      aria-label="The ice's energy through a full turn"
    >
      <polyline class="bare" points={@bare_line}/>
      <polyline class="laden" points={@laden_line}/>
      if @valleys.size <= most_pictures {
        for at, pose in @valleys key at { <Valley pose={pose} at={@scale.plot(pose)}/> }
      }
      <circle class="now" cx={@now.x} cy={@now.y} r="5"/>
    </svg>
    <p>
      "The dot rolls downhill as the ice turns, and can rest in any dip."
      if @bare_line != @laden_line {
        " The solid line supposes that the walruses hold on, and the dashes that they don't."
      }
    </p>
  </section>
}

// A small picture of the ice as it floats in one valley.
view Valley(pose: Pose, at: Point) {
  bounds = polygon.bounds(pose.outline)
  size = 24.0 / (bounds.high - bounds.low).max_abs_component()

  <path class="leader" d="M{svg.pair(at)} V{hill_height + 10.0}"/>
  <g class="valley" transform={svg.place(point(at.x, hill_height + 16.0))}>
    <polygon points={svg.points(pose.outline.map(corner => corner * size))}/>
    <path d="M-15,0 H15"/>
  </g>
}
