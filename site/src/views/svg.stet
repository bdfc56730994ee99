// Writes geometry as SVG attributes.
import ../rules/polygon { Point }

pub fn pair(spot: Point) -> Text { "{spot.x.to_fixed(3)},{spot.y.to_fixed(3)}" }

pub fn points(corners: [Point]) -> Text { corners.map(corner => pair(corner)).join(" ") }

// Moves a drawing to `at`, turned clockwise by `angle` radians.
pub fn place(at: Point, angle: F64 = 0.0) -> Text {
  "translate({pair(at)}) rotate({angle.to_degrees().to_fixed(2)})"
}
