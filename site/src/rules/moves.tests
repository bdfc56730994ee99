// Random things to do to a sea, for the tests that play whole sessions.
import ./haul_out { Kind }
import ./polygon { Point, Segment, point }
import ./sea { Sea }
import ./shapes { Offset, Spoke, star }

// Half of a window's width, in half meters. The camera never shows less than 13 m across.
pub type Window = Int where 13 <= it <= 40

pub type Move =
  | draw(List<Spoke>, Offset, Offset)
  | slice(Offset, Offset)
  | drag(Offset, Offset, Offset)
  | roll
  | call(Kind)
  | drop(Kind, Offset)

pub fn spot(x: Offset, y: Offset) -> Point { point(F64(x) / 6.0, F64(y) / 8.0) }

pub fn make_move(edit sea: Sea, move: Move) {
  match move {
    :draw(spokes, x, y) => sea.add_ice(star(spokes).map(corner => corner * 0.6 + spot(x, y)))
    :slice(a, b) => _ = sea.slice(Segment { from: spot(a, -50), to: spot(b, 50) })
    :drag(which, x, y) => {
      if sea.floes.is_empty() { return }
      sea.grab(sea.floes[which.floor_mod(sea.floes.size)].motion.at)
      sea.drag(spot(x, y))
    }
    :roll => if sea.floes.last()?.id is some(id) { sea.roll(id) }
    :call(kind) => sea.call_walrus(kind)
    :drop(kind, x) => sea.add_walrus(kind, spot(x, -30))
  }
}
