// What a pointer or the crosshair does with each tool.
import ./bay
import ./pace
import ./play
import ./rules/polygon { Point, Segment }

pub table Tool | label: Str | hint: Str {
  draw         | "Draw"     | "Drag a loop anywhere, and let go to drop it in."
  push         | "Push"     | "Drag the ice to press it under, tip it or lift it. Walruses can be picked up too."
  slice        | "Slice"    | "Drag a line right through the ice."
  drop         | "Drop"     | "Press above the ice for a walrus, and let go to drop it."
}

pub type Gesture = idle | drawing(List<Point>) | slicing(Segment) | holding

pub type Hand = pointer(id: Int) | keys

// A drawing records a point each time that the pointer has gone this many meters.
const pen_step = 0.08

pub var tool = Tool.draw
pub var gesture = Gesture.idle

// The hand that began the gesture. Any other is ignored until it's over, except that a pointer's
// press takes over from the keys.
var owner = Hand.keys

// A pointer that's let go in another window is never reported.
task cancel_on_blur {
  loop {
    await Window.wait_for(["blur"])
    cancel()
  }
}

pub fn choose(next: Tool) {
  cancel()
  @tool = next
  play.note_use()
}

pub fn press(hand: Hand, spot: Point) {
  claim bay.timeline.has_as_much_ice_as(old bay.timeline)

  // Only a pointer that's already down can keep a press from acting, and then it's not disturbed.
  spec is_second = old @gesture is not :idle and old @owner is :pointer(_) and hand != old @owner
  claim if is_second {
    identical(@gesture, old @gesture) and identical(bay.timeline, old bay.timeline)
  }

  claim @owner == if is_second { old @owner } else { hand }
  claim is_second or cancel called

  // Draw begins a line just when the sea has room for another piece.
  claim if not is_second and old @tool == :draw {
    (@gesture is :drawing(_)) == (bay.timeline.shown().sea.floes.size < 14)
  }

  if @gesture is not :idle and @owner is :pointer(_) and hand != @owner { return }
  cancel()
  match @tool {
    :draw => if play.ask_to_draw() { @gesture = :drawing([spot]) }
    :slice => @gesture = :slicing(Segment { from: spot, to: spot })
    :drop => {
      play.dangle_walrus(spot)
      @gesture = :holding
    }
    :push => {
      if pace.is_paused { bay.choose(spot) } else { bay.grab(spot) }
      @gesture = :holding
    }
  }

  @owner = hand
  play.note_use()
}

pub fn move(hand: Hand, spot: Point) {
  claim (@gesture is :drawing(_)) == (old @gesture is :drawing(_))
  claim bay.timeline.has_as_much_ice_as(old bay.timeline)

  // A pointer that's merely passing disturbs nothing.
  claim if hand != old @owner {
    identical(@gesture, old @gesture) and identical(bay.timeline, old bay.timeline)
  }

  if hand != @owner { return }
  match edit @gesture {
    :idle => return
    :drawing(stroke) => if (spot - stroke[stroke.size - 1]).length() >= pen_step {
      stroke.push(spot)
    }
    :slicing(stroke) => stroke.to = spot
    :holding => bay.drag(spot)
  }
}

pub fn release(hand: Hand, spot: Point) {
  claim old @gesture is :drawing(_) or bay.timeline.has_as_much_ice_as(old bay.timeline)

  if hand != @owner { return }
  move(hand, spot)
  match @gesture {
    :drawing(stroke) => play.freeze(stroke)
    :slicing(stroke) => play.slice(stroke)
    :idle | :holding => {}
  }

  cancel()
}

pub fn lose(hand: Hand) {
  claim bay.timeline.has_as_much_ice_as(old bay.timeline)

  if hand == @owner { cancel() }
}

// Ends the gesture without drawing or slicing anything.
pub fn cancel() {
  claim bay.timeline.has_as_much_ice_as(old bay.timeline)

  bay.let_go()
  @gesture = :idle
}
