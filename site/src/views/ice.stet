// Draws a floe.
import ../rules/floe { Floe }
import ../rules/polygon { Point }
import ./svg

pub view Ice(ice: Floe) {
  <g class="floe" transform={svg.place(ice.motion.at, angle: ice.motion.angle)}>
    <Face id={ice.id} shape={ice.shape}/>
  </g>
}

// The facets are only decoration, but they make it easy to see the ice turn.
view Face(id: Int, shape: List<Point>) {
  <clipPath id="floe-{id}"><polygon points={svg.points(shape)}/></clipPath>
  <polygon class="face" points={svg.points(shape)} fill="#f4fbff"/>
  <g clip-path="url(#floe-{id})" fill="#58aede">
    for at, side in polygon.edges(shape) key at {
      inner = side.at(0.5) * (0.35 + F64(at * 7 % 4) * 0.08)
      next =
        polygon.edge(shape, (at + 1) % shape.size).at(0.5) * (0.35 + F64((at + 1) * 7 % 4) * 0.08)
      <polygon
        points={svg.points([side.from, side.to, inner])}
        opacity={0.06 + F64(at * 3 % 5) * 0.04}
      />
      <polygon points={svg.points([side.to, next, inner])} opacity={0.03 + F64(at * 2 % 3) * 0.06}/>
    }
  </g>
  <polygon
    points={svg.points(shape)}
    fill="none"
    stroke="white"
    stroke-width="0.05"
    stroke-linejoin="round"
  />
}
