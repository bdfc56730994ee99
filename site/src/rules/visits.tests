// Random visits, which add all that a session leaves out, and check the ice's weights as they go.
import extra/undo
import ./haul_out { Kind }
import ./moves { Move, Window, make_move, spot }
import ./polygon { Segment }
import ./scenes { Scene }
import ./sea { Cut, Refusal, Sea }
import ./sea_checks { check_it_settles, step_checking_everything }
import ./shapes { Offset }
import ./sketch

// Each Offset that comes first picks one of the floes or the walruses.
type Act =
  | move(Move)
  | split(Offset)
  | melt(Offset)
  | dunk(Offset)
  | slash(Offset, Offset, Offset, Offset)
  | scribble(List<(Offset, Offset)>)
  | carry(Offset, Offset, Offset)
  | dangle(Kind, Offset, Offset)
  | let_go
  | shoo
  | undo
  | resize(Window)
  | open(Scene)

// These are tenths of a second. A short pause catches a walrus in mid-climb, or ice in mid-air.
type Pause = Int where 0 <= it <= 40

type Acts = List<(Act, Pause)> where 6 <= it.size <= 16

// `ledger` is what the pieces should weigh, going only by what the sea has reported.
data Visit {
  sea: Sea,
  history: undo.History<Sea> = undo.History<Sea>.new(),
  ledger: List<Int>,
  earlier_ledgers: List<List<Int>> = [],
}

fn weights_in(sea: Sea) -> List<Int> { sea.floes.map(ice => Int(ice.weight)).sorted() }

fn Visit.floe_id(self, which: Offset) -> Int? {
  if @sea.floes.is_empty() { none } else { @sea.floes[which.floor_mod(@sea.floes.size)].id }
}

fn Visit.strike_off(edit self, weight: Int) {
  @ledger.remove(@ledger.find(weight) else panic("no piece weighed {weight} kg"))
}

fn Visit.enter(edit self, cuts: [Cut]) {
  for cut in cuts { @strike_off(cut.whole) }
  for cut in cuts { @ledger.extend(cut.pieces) }
}

fn Visit.change(edit self, act: Act) {
  match act {
    :move(:slice(a, b)) => @enter(@sea.slice(Segment { from: spot(a, -50), to: spot(b, 50) }))
    :move(move) => {
      make_move(edit @sea, move)
      if move is :draw(_, _, _) { @ledger.push(@sea.floes[@sea.floes.size - 1].weight) }
    }
    :split(which) => if @floe_id(which) is some(id) { @enter([@sea.split(id)]) }
    :melt(which) => if @floe_id(which) is some(id) {
      @strike_off(@sea.floe(id)?.weight else 0)
      @sea.melt(id)
    }
    :dunk(which) => if @floe_id(which) is some(id) { @sea.dunk(id) }
    :slash(x, y, across, down) => {
      (middle, reach) = (spot(x, y) * 0.5, spot(across, down).normalize_or_zero() * 8.0)
      @enter(@sea.slice(Segment { from: middle - reach, to: middle + reach }))
    }
    :scribble(stroke) => if sketch.outline_from(stroke.map(((x, y)) => spot(x, y) * 0.7))
        is some(outline) {
      @sea.add_ice(outline)
      @ledger.push(@sea.floes[@sea.floes.size - 1].weight)
    }
    :carry(which, x, y) => if not @sea.walruses.is_empty() {
      @sea.grab(@sea.walruses[which.floor_mod(@sea.walruses.size)].center())
      @sea.drag(spot(x, y))
    }
    :dangle(kind, x, y) => @sea.dangle_walrus(kind, spot(x, y))
    :let_go => @sea.let_go()
    :shoo => @sea.shoo_walruses()
    :open(scene) => {
      @sea = scene.sea(@sea.half_width)
      @ledger = weights_in(@sea)
    }
    :resize(window) => @sea.half_width = F64(window) / 2.0
    :undo => {
      half_width = @sea.half_width
      if not @history.undo(edit @sea) { return }
      @sea.resume(half_width)
      @ledger = @earlier_ledgers.pop() else panic("each step has a ledger")
    }
  }
}

// Plays a visit, and checks all that a session does.
fn play(scene: Scene, acts: [(Act, Pause)]) {
  first = scene.sea(13.0)
  var visit = Visit { sea: first, ledger: weights_in(first) }
  for done, (act, pause) in acts {
    // Keys work while the hand is holding something, so it only lets go to do something else.
    if act is :move(:drag(_, _, _)) | :carry(_, _, _) | :dangle(_, _, _) { visit.sea.let_go() }
    (before, ledger) = (copy visit.sea, copy visit.ledger)
    visit.change(act) catch Refusal(_) {}
    if act is not :undo | :resize(_) | :let_go {
      visit.history.record(before)
      visit.earlier_ledgers.push(ledger)
    }

    // A piece weighs 1,834 kg for each square meter. Each cut may round off one kilogram.
    expect weights_in(visit.sea) == visit.ledger.sorted()
    for ice in visit.sea.floes {
      expect F64(ice.weight).is_near(1834.0 * polygon.area(ice.shape), F64(done + 2))
    }

    step_checking_everything(edit visit.sea, 100ms * pause)
  }

  visit.sea.let_go()
  check_it_settles(edit visit.sea)
}

test "whatever a visitor does, the weights add up and the sea keeps its rules" (
  scene: Scene,
  acts: Acts,
) {
  set_time_limit(5m)
  play(scene, acts)
}

test "anything can happen in the middle of a climb, and be undone" {
  set_time_limit(5m)
  act: Act =
    each(:split(0), :melt(0), :dunk(0), :slash(0, 0, 1, 0), :carry(2, 0, -20), :shoo, :resize(13))

  // This finds when the raft's first cow is partway up.
  var sea = Scene.raft.sea(13.0), tenths = 0
  while not (sea.walruses[2].doing is :climbing(climb) and climb.progress > 0.3) {
    step_checking_everything(edit sea, 100ms)
    tenths += 1
    expect tenths < 100
  }

  wait: List<(Act, Pause)> = List.filled(tenths, (Act.let_go, Pause(1)))
  play(:raft, wait + [(act, 5), (:resize(30), 0), (:undo, 20)])
}

test "a narrow window holds a sea that's full of ice and walruses" {
  set_time_limit(5m)
  splits = List.filled_by(16, at => (Act.split(at / 2), Pause(3)))
  calls = List.filled(8, (Act.move(:call(:bull)), Pause(5)))
  play(:raft, splits + calls + [(:resize(13), 40)])
}

test "a stroke that doubles back along its top leaves no nick for a climber to take as its end" {
  play(:late_arrival, [
    (:melt(0), 0),
    (:scribble([(-1, 2), (1, 2), (0, 0), (0, 2), (16, 2), (0, 5)]), 0),
  ])
}

test "a berg that's pinned under a slab slips out late, and then the sea holds both up" {
  play(:late_arrival, [(:scribble([(0, 6), (49, 0), (0, 42), (-41, 0), (0, 0)]), 0)])
}
