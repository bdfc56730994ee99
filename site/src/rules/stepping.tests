// Ways to move a sea on that check nothing. room_checks.tests and sea_checks.tests have the ways
// that do.
import ./haul_out { Kind }
import ./polygon { Point }
import ./sea { Sea }
import ./walrus { Walrus }

pub fn ticks_in(time: Duration) -> Int { time.ms() * 60 / 1000 }

pub fn step_for(edit sea: Sea, time: Duration) {
  for _ in 0..ticks_in(time) { sea.step() }
}

// Steps for all of this time, and returns whether something was true after any of the steps.
pub fn happens_within(edit sea: Sea, time: Duration, is_so: fn(Sea) -> Bool) -> Bool {
  var has_happened = false
  for _ in 0..ticks_in(time) {
    sea.step()
    if is_so(sea) { has_happened = true }
  }

  has_happened
}

// Steps until the first walrus has begun to climb, or has made some `progress` from 0 to 1.
pub fn step_until_climbing(edit sea: Sea, progress: F64 = 0.0) {
  for _ in 0..ticks_in(1m) {
    if sea.walruses[0].doing is :climbing(climb) and climb.progress >= progress { return }
    sea.step()
  }

  panic("the walrus never got that far")
}

// Floats an outline, calls some walruses, and gives them time to get aboard.
pub fn float_and_call(outline: [Point], kinds: [Kind]) -> Sea {
  var sea = Sea(12.0)
  sea.add_ice(outline)
  for kind in kinds {
    sea.call_walrus(kind)
    step_for(edit sea, 8s)
  }

  step_for(edit sea, 10s)
  sea
}

// The walruses who have finished getting aboard.
pub fn riders(sea: Sea) -> List<Walrus> { sea.walruses.filter(one => one.doing is :riding(_)) }
