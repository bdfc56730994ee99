// Ready-made seas to start from.
import ./polygon { Point, point }
import ./sea { Sea }

pub table Scene | title: Str     | blurb: Str {
  raft          | "The raft"     | "Wide, flat ice is hard to tip. Slice it, and see who still has room."
  postcard      | "The postcard" | "Icebergs are always drawn standing up like this. Watch what a real one does."
  open_sea      | "Open water"   | "Draw any outline you like, and see which way up it floats."
}

pub fn Scene.sea(self, half_width: F64) -> Sea {
  var made = Sea(half_width)
  corners = match self {
    :raft => raft()
    :postcard => postcard()
    :open_sea => return made
  }

  _ = made.add_ice(corners.map(((x, y)) => point(x, y))) catch _ { panic("a new sea has room") }
  made
}

fn raft() -> List<(F64, F64)> {
  [
    (-5.2, -0.3), (-1.0, -0.36), (2.4, -0.3), (5.2, -0.32), (5.5, 0.8), (4.7, 2.3), (2.4, 2.9),
    (0.6, 2.6), (-1.8, 3.0), (-4.4, 2.4), (-5.5, 1.1),
  ]
}

fn postcard() -> List<(F64, F64)> {
  [
    (-1.7, 0.0), (-1.1, -1.3), (-0.6, -1.0), (0.2, -2.6), (0.9, -1.2), (1.3, -1.4), (1.9, 0.0),
    (2.3, 1.6), (1.7, 3.0), (1.6, 4.4), (0.7, 5.6), (0.2, 7.0), (-0.7, 5.4), (-1.4, 4.7),
    (-1.6, 3.0), (-2.2, 1.5),
  ]
}
