// Shows where the weight and the lift act on the chosen floe.
import ../play
import ../rules/polygon { Point, point }
import ./svg

// The weight's arrow is always this many meters long, and the lift's is to the same scale.
const arrow_length = 1.7

pub view Forces() {
  reading = play.measures else return

  <g class="forces">
    <polygon class="displaced" points={svg.points(reading.underwater)}/>
    <g class="weight"><Arrow from={reading.weight.at} length={arrow_length} label="weight"/></g>
    if reading.lift is some(lift) {
      length = -arrow_length * lift.kilograms / reading.weight.kilograms
      <g class="lift"><Arrow from={lift.center} length={length} label="lift"/></g>
    }
  </g>
}

// An arrow that points down, or up if its length is negative.
view Arrow(from: Point, length: F64, label: Str) {
  back = length - 0.25 * length.sign()

  <g transform={svg.place(from)}>
    <path d="M0,0 V{length} M-0.18,{back} L0,{length} L0.18,{back}"/>
    <circle r="0.11"/>
    <text
      transform="{svg.place(point(0.3, 0.6 * length))} scale({1.0 / play.camera.scale()})"
      y="4"
    >
      {label}
    </text>
  </g>
}
