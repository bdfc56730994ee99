// Outlines for the other tests.
import math { tau }
import ./floe { Floe }
import ./polygon { Point, point, turn }

pub type Spoke = Int where 1 <= it <= 40
pub type Offset = Int where -50 <= it <= 50

pub fn outline_of(corners: [(F64, F64)]) -> List<Point> { corners.map(((x, y)) => point(x, y)) }

// A jagged outline that never crosses itself, with a corner at the end of each spoke.
pub fn star(spokes: [Spoke], x: F64 = 0.0, y: F64 = 0.0) -> List<Point> {
  lengths = [20, 12, 25, 9] + spokes[..min(spokes.size, 16)].map(spoke => Int(spoke))
  List.filled_by(lengths.size, at => {
    point(x, y) + turn(tau * F64(at) / F64(lengths.size)) * (0.5 + F64(lengths[at]) / 10.0)
  })
}

// An arch 6 wide and 4 tall, whose legs are 2 wide and 3 long.
pub fn arch(top: F64) -> List<Point> {
  corners = outline_of([
    (0.0, 0.0), (6.0, 0.0), (6.0, 4.0), (4.0, 4.0), (4.0, 1.0), (2.0, 1.0), (2.0, 4.0), (0.0, 4.0),
  ])
  corners.map(corner => corner + point(0.0, top))
}

pub fn floe_of(outline: [Point], id: Int = 0) -> Floe { Floe(id, outline, floe.weigh(outline)) }

// A block that's floating level, and at rest.
pub fn block(width: F64, height: F64, id: Int = 0) -> Floe {
  floe_of(polygon.rectangle(-width / 2.0, -height * 108.0 / 1025.0, width, height), id: id)
}
