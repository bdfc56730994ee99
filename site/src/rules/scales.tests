// Checks one step of a sea against Newton's law, piece by piece. The lift is worked out from the
// water's pressure on each edge, which needs no clipping, no area and no center.
import ./floe { Floe }
import ./polygon { Bounds, Point }
import ./sea { Sea }
import ./tape

const seconds = 1.0 / 60.0

// The kilograms that the water holds up, and their moment about the upright line through `x`.
fn pressure_on(corners: [Point], x: F64) -> (F64, F64) {
  var force = 0.0, moment = 0.0
  for at, from in corners {
    to = corners[(at + 1) % corners.size]
    if from.y <= 0.0 and to.y <= 0.0 { continue }
    surface = from.y / (from.y - to.y)
    (first, last) =
      (if from.y < 0.0 { surface } else { 0.0 }, if to.y < 0.0 { surface } else { 1.0 })

    // Simpson's rule is exact here, since the pressure grows evenly with depth.
    for (fraction, share) in [(first, 1.0), ((first + last) / 2.0, 4.0), (last, 1.0)] {
      spot = from + (to - from) * fraction
      push = 2.0 * 1025.0 * spot.y * (from.x - to.x) * (last - first) * share / 6.0
      force += push
      moment += push * (spot.x - x)
    }
  }

  (force, moment)
}

// How a floe would be moving after a step, were there no drag and nothing to bump it.
data Forecast { mass: F64, lift: F64, sinking: F64, spin: F64 }

fn forecast(sea: Sea, ice: Floe) -> Forecast {
  center = ice.motion.at
  (lift, moment) = pressure_on(tape.corners_of(ice), center.x)
  var mass = F64(ice.weight), inertia = mass * polygon.spread(ice.shape), torque = -moment
  for load in sea.loads_on(ice) {
    mass += load.kilograms
    inertia += load.kilograms * (load.at - center).length_squared()
    torque += load.kilograms * (load.at.x - center.x)
  }

  Forecast {
    mass,
    lift,
    sinking: ice.motion.velocity.y + 9.81 * (1.0 - lift / mass) * seconds,
    spin: ice.motion.spin + 9.81 * torque / inertia * seconds,
  }
}

// The most that drag may take off a speed. That's none in the air, and next to none near rest.
fn Forecast.drag(self, speed: F64, overall: F64) -> F64 {
  speed * (1.0 + overall) * @lift / @mass * seconds
}

// Gives the same number to floes that might be touching, directly or by way of others.
fn group(floes: [Floe]) -> List<Int> {
  boxes: List<Bounds> = floes.map(ice => polygon.bounds(tape.corners_of(ice)))
  var groups = List.filled_by(floes.size, at => at)
  for a in 0..floes.size {
    for b in 0..a {
      if not boxes[a].meets(boxes[b]) { continue }
      (kept, merged) = (groups[a], groups[b])
      for edit number in groups {
        if number == merged { number = kept }
      }
    }
  }

  groups
}

// Whether a hand or a landing walrus pushed a floe during the step.
fn was_pushed(id: Int, before: Sea, after: Sea) -> Bool {
  before.grip()?.floe == id or any at in 0..before.walruses.size {
    before.walruses[at].doing is :falling and after.walruses[at].seat()?.floe == id
  }
}

// A bump gives one floe what it takes from another, so floes that touch are added up.
pub fn check_step(before: Sea, after: Sea) {
  groups = group(before.floes)
  for number in Set.of(groups) {
    members = List.filled_by(groups.size, at => at).filter(at => groups[at] == number)
    if members.any(at => was_pushed(before.floes[at].id, before, after)) { continue }
    var momentum = 0.0, least = 0.0, most = 0.0
    for at in members {
      (was, now) = (before.floes[at].motion, after.floes[at].motion)
      expect (now.at - (was.at + now.velocity * seconds)).length() <= 1e-9
      expect now.angle.is_near(was.angle + now.spin * seconds, 1e-9)

      free = forecast(before, before.floes[at])
      drag = free.drag(free.sinking, free.sinking.abs() + was.velocity.x.abs())
      momentum += free.mass * now.velocity.y
      least += free.mass * (free.sinking - max(drag, 0.0) - 1e-9)
      most += free.mass * (free.sinking - min(drag, 0.0) + 1e-9)
      if members.size > 1 { continue }
      slowed = free.spin - free.drag(free.spin, free.spin.abs())
      expect min(free.spin, slowed) - 1e-9 <= now.spin <= max(free.spin, slowed) + 1e-9
    }

    expect least <= momentum <= most
  }
}
