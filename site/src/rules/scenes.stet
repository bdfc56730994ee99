// Ready-made seas to start from.
import ./haul_out { Kind }
import ./polygon { Point, point }
import ./sea { Sea }

pub table Scene | title: Str         | blurb: Str {
  late_arrival  | "The late arrival" | "This berg is happy with two walruses aboard. Call one more."
  raft          | "The raft"         | "Wide, flat ice is hard to tip. Slice it, and see who still has room."
  postcard      | "The postcard"     | "Icebergs are always drawn standing up like this. Watch what a real one does."
  open_sea      | "Open water"       | "Draw any outline you like, and see which way up it floats."
}

pub fn Scene.sea(self, half_width: F64) -> Sea {
  var made = Sea(half_width)
  @fill(edit made) catch _ { panic("a new sea has room for any scene") }
  made
}

fn Scene.fill(self, edit made: Sea) {
  match self {
    :late_arrival => {
      made.add_ice(outline(barrel()))
      made.add_walrus(:cow, point(-0.8, -0.9))
      made.add_walrus(:cow, point(6.0, 0.6))
    }
    :raft => {
      made.add_ice(outline(raft()))
      made.add_walrus(:bull, point(-0.4, -0.7))
      made.add_walrus(:calf, point(1.8, -0.7))
      for kind in [Kind.cow, :cow, :calf, :bull] { made.call_walrus(kind) }
    }
    :postcard => made.add_ice(outline(postcard()))
    :open_sea => {}
  }
}

fn outline(corners: [(F64, F64)]) -> List<Point> { corners.map(((x, y)) => point(x, y)) }

// The two cows only just keep this upright, and a bull is too much for it.
fn barrel() -> List<(F64, F64)> {
  [
    (-2.95, -0.66), (-0.6, -0.74), (2.95, -0.66), (2.97, 0.5), (3.2, 2.09), (3.23, 3.96),
    (3.2, 5.83), (1.68, 7.15), (0.62, 7.7), (-0.94, 7.26), (-2.45, 5.94), (-3.23, 3.63),
    (-3.1, 1.76), (-3.02, 0.6),
  ]
}

fn raft() -> List<(F64, F64)> {
  [
    (-5.3, -0.42), (-1.0, -0.5), (2.4, -0.42), (5.3, -0.45), (5.7, 1.2), (4.9, 3.6), (2.4, 4.5),
    (0.6, 4.1), (-1.8, 4.6), (-4.6, 3.7), (-5.7, 1.6),
  ]
}

fn postcard() -> List<(F64, F64)> {
  [
    (-1.7, 0.0), (-1.1, -1.3), (-0.6, -1.0), (0.2, -2.6), (0.9, -1.2), (1.3, -1.4), (1.9, 0.0),
    (2.3, 1.6), (1.7, 3.0), (1.6, 4.4), (0.7, 5.6), (0.2, 7.0), (-0.7, 5.4), (-1.4, 4.7),
    (-1.6, 3.0), (-2.2, 1.5),
  ]
}
