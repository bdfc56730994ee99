// How the hand takes hold of ice or a walrus, moves it and lets go.
part of sea

// A press is only a click until it has moved this many meters. On ice, it's also a hold once it has
// lasted this many ticks.
const click_wobble = 0.08
const longest_click = 30

// A hand that's pulling `spot`, a place on a floe's shape, toward `target`.
pub data Grip { floe: Int, spot: Point, target: Point }

// A press that hasn't moved from `spot`, and the walrus that it's on, if any.
data Press { spot: Point, walrus: Int? = none, ticks: Int = 0 }

pub spec fn Sea.has_nothing_held(self) -> Bool {
  @grip is none and @press is none and every one in @walruses { one.doing is not :held }
}

// A new walrus that's in the hand, to be dropped by `let_go`.
pub fn Sea.dangle_walrus(edit self, kind: Kind, at: Point) {
  @add_walrus(kind, at)
  @walruses[@walruses.size - 1].pick_up()
  @drag(at)
}

// Takes hold of the walrus or the ice at `spot`. Returns false if there's nothing there.
pub fn Sea.grab(edit self, spot: Point) -> ignorable Bool {
  claim every at in 0..@walruses.size {
    (old @walruses)[at].seat() is none or identical(@walruses[at], (old @walruses)[at])
  }

  if @walrus_at(spot) is some(at) {
    // One who's aboard is lifted as the press moves, since it might not land there again.
    if @walruses[at].seat() is none { @walruses[at].pick_up() }
    @press = Press { spot, walrus: @walruses[at].id }
    return true
  }

  ice = @floes.first_where(ice => ice.contains(spot)) else return false
  @grip = Grip { floe: ice.id, spot: ice.to_local(spot), target: spot }
  @press = Press { spot }
  @touched_id = ice.id
  true
}

// The place in the herd of the walrus that's drawn at a spot. Off the ice, a near miss will do.
fn Sea.walrus_at(self, spot: Point) -> Int? {
  if @walruses.find_last_where(one => one.covers(spot)) is some(at) { return at }
  if @floes.any(ice => ice.contains(spot)) { return none }
  @walruses.find_last_where(one => (one.center() - spot).length() < 0.42 * one.length())
}

// Whether the hand is on a walrus, and has yet to move it.
pub fn Sea.is_pressing(self, one: Walrus) -> Bool { @press?.walrus == one.id }

pub fn Sea.drag(edit self, target: Point) {
  claim if old @has_nothing_held() { identical(self, old self) }
  claim if old @press is some(press) and identical(target, press.spot) { identical(self, old self) }

  if @press is some(press) {
    if not ((target - press.spot).length() >= click_wobble) { return }
    for edit one in @walruses {
      if one.id == press.walrus { one.pick_up() }
    }

    @press = none
  }

  if edit @grip is some(grip) { grip.target = target }
  for edit one in @walruses {
    if one.doing is :held { one.at += target - one.center() }
  }
}

pub fn Sea.let_go(edit self) {
  claim @has_nothing_held()
  claim if old @has_nothing_held() { identical(self, old self) }
  claim every at in 0..@walruses.size {
    (old @walruses)[at].doing is :held or identical(@walruses[at], (old @walruses)[at])
  }

  @grip = none
  @press = none
  for edit one in @walruses {
    if one.doing is :held { one.drop() }
  }
}

spec fn clicked(before: Sea, spot: Point) -> Sea {
  var sea = before
  sea.grab(spot)
  sea.drag(spot)
  sea.let_go()
  sea
}

// A click moves no ice, and leaves whoever is aboard just as they were.
pub proof fn survives_a_click(before: Sea, spot: Point) {
  require before.has_nothing_held()

  after = clicked(before, spot)
  claim identical(after.floes, before.floes) and after.walruses.size == before.walruses.size
  claim every at in 0..before.walruses.size {
    before.walruses[at].seat() is none or identical(after.walruses[at], before.walruses[at])
  }
}

// The hand's speed and strength are limited, so that it can't force one floe through another.
fn pull(edit ice: Floe, grip: Grip) {
  spot = ice.to_world(grip.spot)
  gap = grip.target - spot
  change = gap.normalize_or_zero() * min(gap.length() * 7.0, 7.0) - ice.velocity_at(spot)
  direction = change.normalize() else return
  strongest = ice.mass * 25.0 * tick
  ice.push(direction * min(0.4 * change.length() / ice.give(direction, spot), strongest), spot)

  // Fingers don't hold like a pin, or ice that's lifted out would swing forever.
  ice.motion.spin *= 0.98
}
