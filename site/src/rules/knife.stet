// Slicing ice. A stroke of the knife crosses an outline in chords, and each chord splits one
// piece in two, so the weight only ever has to be divided between two.
import ./floe { Floe, Weight }
import ./polygon { Point, Segment }

data Part { outline: List<Point>, weight: Weight }

// Divides a weight so that the first part has about `share` of it.
pub fn divide(weight: Weight, share: F64) -> (Weight, Weight) {
  require weight >= 2
  claim result.0 + result.1 == weight

  first = (F64(weight) * share).round().to_int_clamped(1, weight - 1)
  (Weight(first), Weight(weight - first))
}

// Returns the pieces that a stroke leaves, numbered from `first_id`. It only cuts where it goes
// in one side and out of another, so there's just one piece if it misses or stops short.
pub fn slice(ice: Floe, stroke: Segment, first_id: Int) -> List<Floe> {
  claim result.sum(piece => piece.weight) == ice.weight
  claim result.size == piece_count(ice, stroke) and result.size >= 1
  claim every at in 0..result.size { result[at].id == first_id + at }

  parts = parts_of(ice, stroke)
  var pieces = List<Floe>()
  for at, part in parts {
    var piece = Floe(first_id + at, part.outline, part.weight)

    // The pieces spring a little apart, which leaves their total momentum as it was.
    spring = (piece.motion.at - ice.motion.at) * 0.2
    piece.motion.velocity = ice.velocity_at(piece.motion.at) + spring
    piece.motion.spin = ice.motion.spin
    pieces.push(piece)
  }

  pieces
}

// How many pieces a stroke leaves of a floe.
pub spec fn piece_count(ice: Floe, stroke: Segment) -> Int { parts_of(ice, stroke).size }

pub spec fn divides(ice: Floe, stroke: Segment) -> Bool { piece_count(ice, stroke) > 1 }

fn parts_of(ice: Floe, stroke: Segment) -> List<Part> {
  claim result.sum(part => part.weight) == ice.weight

  (outline, chords) = mark(ice.outline(), stroke)
  var parts: List<Part> = [Part { outline, weight: ice.weight }]
  for chord in chords { parts = split_all(parts, chord) }
  parts
}

// Adds a corner wherever the stroke's line crosses the outline, and finds the chords between
// those corners that the stroke covers.
fn mark(outline: [Point], stroke: Segment) -> (List<Point>, List<Segment>) {
  if stroke.length() < 0.01 { return (outline, []) }
  blade = clear_of_corners(stroke, outline)
  var marked = List<Point>(), crossings = List<Point>()
  for side in polygon.edges(outline) {
    marked.push(side.from)
    crossing = side.crossing_line(blade) else continue
    marked.push(crossing)
    crossings.push(crossing)
  }

  // Along the line, the crossings go into the ice and out of it by turns.
  crossings.sort_with((a, b) => blade.fraction_at(a) < blade.fraction_at(b))
  var chords = List.filled_by(crossings.size / 2, at => {
    Segment { from: crossings[2 * at], to: crossings[2 * at + 1] }
  })

  chords.retain(
    chord => blade.fraction_at(chord.from) >= 0.0 and blade.fraction_at(chord.to) <= 1.0
  )
  (marked, chords)
}

// A cut exactly through a corner or along an edge could leave a piece with a spike of no width,
// so such a stroke is moved aside by a millimeter.
fn clear_of_corners(stroke: Segment, outline: [Point]) -> Segment {
  aside = stroke.span().perpendicular().normalize_or_zero() * 0.001
  var blade = stroke
  while outline.any(corner => blade.side(corner).abs() < 0.0001 * blade.length()) {
    blade = Segment { from: blade.from + aside, to: blade.to + aside }
  }

  blade
}

fn split_all(parts: [Part], chord: Segment) -> List<Part> {
  claim result.sum(part => part.weight) == parts.sum(part => part.weight)

  var after = List<Part>()
  for part in parts {
    if split(part, chord) is some((first, second)) {
      after.push(first)
      after.push(second)
    } else {
      after.push(part)
    }
  }

  after
}

// This is none if the chord is in some other part, or would only chip off a crumb.
fn split(part: Part, chord: Segment) -> (Part, Part)? {
  claim if result is some((first, second)) { first.weight + second.weight == part.weight }

  corners = part.outline
  (a, b) = (try corners.find(chord.from), try corners.find(chord.to))
  (low, high) = (min(a, b), max(a, b))
  first = corners[low..high + 1]
  second = corners[high..] + corners[..low + 1]
  if floe.is_crumb(first) or floe.is_crumb(second) or part.weight < 2 { return none }
  weights = divide(part.weight, polygon.area(first) / polygon.area(corners))
  (Part { outline: first, weight: weights.0 }, Part { outline: second, weight: weights.1 })
}
