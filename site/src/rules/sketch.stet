// Turns what a hand drew into an outline that can float.
import ./floe
import ./polygon { Point, Segment, point }

const most_corners = 48

// A wobble of less than this many meters is smoothed away, so that a line can be drawn level.
const wobble = 0.12

// Closes a stroke into a clockwise outline that doesn't cross itself, unless it's too small.
pub fn outline_from(stroke: [Point]) -> List<Point>? {
  if stroke.size < 3 { return none }
  var tolerance = wobble, corners = simplify(stroke, tolerance)
  while corners.size > most_corners {
    tolerance *= 1.3
    corners = simplify(stroke, tolerance)
  }

  // Pixels line up exactly, so edges can touch without crossing. This tiny nudge parts them.
  for at, edit corner in corners { corner += polygon.turn(F64(at * at)) * 1e-6 }
  corners = largest_loop(corners)

  // Closing and untangling make new corners, and the least nick in a flat top would end a ledge.
  while slightest_corner(corners) is some(at) {
    corners.remove(at)
    corners = largest_loop(corners)
  }

  if polygon.area(corners) < 0.0 { corners.reverse() }
  if floe.is_crumb(corners) { none } else { corners }
}

// Keeps the ends of a line, and the points that stray from it by more than `tolerance`.
// This is the Ramer-Douglas-Peucker method.
fn simplify(line: [Point], tolerance: F64) -> List<Point> {
  if line.size <= 2 { return line }
  shortcut = Segment { from: line[0], to: line[line.size - 1] }
  var farthest = 1
  for at in 2..line.size - 1 {
    if shortcut.distance(line[at]) > shortcut.distance(line[farthest]) { farthest = at }
  }

  if shortcut.distance(line[farthest]) <= tolerance { return [shortcut.from, shortcut.to] }
  simplify(line[..farthest + 1], tolerance) + simplify(line[farthest..], tolerance)[1..]
}

// The corner that makes the thinnest triangle with its neighbors, if that's only a wobble.
fn slightest_corner(corners: [Point]) -> Int? {
  if corners.size <= 3 { return none }
  thicknesses = List.filled_by(corners.size, at => {
    before = corners[(at + corners.size - 1) % corners.size]
    Segment { from, to } = polygon.edge(corners, at)
    across = Segment { from: before, to }.distance(from)

    // If the outline doubles back here, one neighbor lies beside the edge to the other.
    min(
      across,
      min(Segment { from, to }.distance(before), Segment { from: before, to: from }.distance(to)),
    )
  })

  thinnest = try thicknesses.min()
  if thinnest < wobble { thicknesses.find(thinnest) } else { none }
}

// The largest of an outline's loops, which is all of it unless it crosses itself. Only untangled
// loops are compared, since the area of a tangle sets one loop off against another.
fn largest_loop(corners: [Point]) -> List<Point> {
  for first in 0..corners.size {
    for second in first + 2..corners.size {
      are_neighbors = first == 0 and second == corners.size - 1
      if are_neighbors { continue }
      knot = polygon.edge(corners, first).crossing(polygon.edge(corners, second)) else continue
      inner = largest_loop([knot] + corners[first + 1..second + 1])
      outer = largest_loop(corners[..first + 1] + [knot] + corners[second + 1..])
      return if polygon.area(inner).abs() > polygon.area(outer).abs() { inner } else { outer }
    }
  }

  corners
}
