// How the hand takes hold of ice or a walrus, moves it and lets go.
part of sea

// A press has moved once it's this many meters from where it began.
const click_wobble = 0.08

// A press on ice is only a click for this many ticks.
const longest_click = 30

// A hand that has `spot`, a place on a floe's shape, and wants it at `target`.
pub data Grip { floe: Int, spot: Point, target: Point }

// What the hand has, which is one thing at a time. A press begins as `clicking_ice` or
// `pressing_walrus`, and only `moved_to` and `after_a_tick` make more of it than that.
type Handling =
  | empty
  // The ice is left alone, since a jolt to ice that's rocking could throw a walrus off.
  | clicking_ice(Grip, ticks: Int)
  // The press has outlasted a click without moving, so the ice is held where it was pressed.
  | holding_ice(Grip)
  // The press has moved, and the ice follows it.
  | dragging_ice(Grip)
  // The press hasn't moved from `spot`, so the walrus doesn't follow it yet.
  | pressing_walrus(id: Int, spot: Point)
  // The press has moved, and the walrus follows it.
  | carrying_walrus(id: Int)

fn Handling.moved_to(self, target: Point) -> Handling {
  if @pressed_spot() is some(spot) and not ((target - spot).length() >= click_wobble) {
    return self
  }

  match self {
    :empty => :empty
    :clicking_ice(grip, _) | :holding_ice(grip) | :dragging_ice(grip) =>
      :dragging_ice(Grip { ..grip, target })
    :pressing_walrus(id, _) | :carrying_walrus(id) => :carrying_walrus(id)
  }
}

fn Handling.after_a_tick(self) -> Handling {
  :clicking_ice(grip, ticks) = self else return self
  if ticks < longest_click { :clicking_ice(grip, ticks + 1) } else { :holding_ice(grip) }
}

// Where a press began, if it hasn't moved since.
fn Handling.pressed_spot(self) -> Point? {
  match self {
    :clicking_ice(grip, _) | :holding_ice(grip) => grip.target
    :pressing_walrus(_, spot) => spot
    :empty | :dragging_ice(_) | :carrying_walrus(_) => none
  }
}

// Pulls a floe, if it's the one that's held or dragged. The hand's speed and strength are limited,
// so that it can't force one floe through another.
fn Handling.pull(self, edit ice: Floe) {
  :holding_ice(grip) | :dragging_ice(grip) = self else return
  if grip.floe != ice.id { return }
  spot = ice.to_world(grip.spot)
  gap = grip.target - spot
  change = gap.normalize_or_zero() * min(gap.length() * 7.0, 7.0) - ice.velocity_at(spot)
  direction = change.normalize() else return
  strongest = ice.mass * 25.0 * tick
  ice.push(direction * min(0.4 * change.length() / ice.give(direction, spot), strongest), spot)

  // Fingers don't hold like a pin, or ice that's lifted out would swing forever.
  ice.motion.spin *= 0.98
}

// Where the hand is on the ice, even if that's only a click so far.
pub fn Sea.grip(self) -> Grip? {
  match @hand {
    :clicking_ice(grip, _) | :holding_ice(grip) | :dragging_ice(grip) => grip
    :empty | :pressing_walrus(_, _) | :carrying_walrus(_) => none
  }
}

// Whether the hand is on a walrus, and has yet to move it.
pub fn Sea.is_pressing(self, one: Walrus) -> Bool {
  @hand is :pressing_walrus(id, _) and id == one.id
}

pub spec fn Sea.has_nothing_held(self) -> Bool {
  @hand is :empty and every one in @walruses { one.doing is not :held }
}

// Presses on the walrus or the ice at `spot`. Returns false if there's nothing there.
pub fn Sea.grab(edit self, spot: Point) -> ignorable Bool {
  claim every at in 0..@walruses.size {
    (old @walruses)[at].seat() is none or identical(@walruses[at], (old @walruses)[at])
  }

  @let_go()
  if @walrus_at(spot) is some(at) {
    // One who's swimming or falling is caught at once. One who's aboard isn't lifted until the
    // press moves, since it might not land there again.
    if @walruses[at].seat() is none { @walruses[at].pick_up() }
    @hand = :pressing_walrus(@walruses[at].id, spot)
    return true
  }

  ice = @floes.first_where(ice => ice.contains(spot)) else return false
  @hand = :clicking_ice(Grip { floe: ice.id, spot: ice.to_local(spot), target: spot }, 0)
  @touched_id = ice.id
  true
}

// The place in the herd of the walrus that's drawn at a spot. Off the ice, a near miss will do.
fn Sea.walrus_at(self, spot: Point) -> Int? {
  if @walruses.find_last_where(one => one.covers(spot)) is some(at) { return at }
  if @floes.any(ice => ice.contains(spot)) { return none }
  @walruses.find_last_where(one => (one.center() - spot).length() < 0.42 * one.length())
}

// A new walrus that's carried from the start, to be dropped by `let_go`.
pub fn Sea.dangle_walrus(edit self, kind: Kind, at: Point) {
  id = @next_id
  @add_walrus(kind, at)
  @let_go()
  @hand = :carrying_walrus(id)
  @drag(at)
}

pub fn Sea.drag(edit self, target: Point) {
  claim if old @has_nothing_held() { identical(self, old self) }
  claim if (old @hand).pressed_spot() is some(spot) and identical(target, spot) {
    identical(self, old self)
  }

  @hand = @hand.moved_to(target)
  :carrying_walrus(id) = @hand else return
  for edit one in @walruses {
    if one.id != id { continue }
    one.pick_up()
    one.at += target - one.center()
  }
}

pub fn Sea.let_go(edit self) {
  claim @has_nothing_held()
  claim if old @has_nothing_held() { identical(self, old self) }
  claim every at in 0..@walruses.size {
    (old @walruses)[at].doing is :held or identical(@walruses[at], (old @walruses)[at])
  }

  @hand = :empty
  for edit one in @walruses {
    if one.doing is :held { one.drop() }
  }
}

spec fn clicked(before: Sea, spot: Point) -> Sea {
  var sea = before
  sea.grab(spot)
  sea.drag(spot)
  sea.let_go()
  sea
}

// A click moves no ice, and leaves whoever is aboard just as they were.
pub proof fn survives_a_click(before: Sea, spot: Point) {
  require before.has_nothing_held()

  after = clicked(before, spot)
  claim identical(after.floes, before.floes) and after.walruses.size == before.walruses.size
  claim every at in 0..before.walruses.size {
    before.walruses[at].seat() is none or identical(after.walruses[at], before.walruses[at])
  }
}
