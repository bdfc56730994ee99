// What the pointer does with each tool.
import ./play
import ./rules/polygon { Point, Segment }
import ./rules/sea { have_as_much_ice }

pub table Tool | label: Str | hint: Str {
  draw         | "Draw"     | "Drag a loop anywhere, and let go to drop it in."
  push         | "Push"     | "Drag the ice to press it under, tip it or lift it. Walruses can be picked up too."
  slice        | "Slice"    | "Drag a line right through the ice."
  drop         | "Drop"     | "Press above the ice for a walrus, and let go to drop it."
}

pub type Gesture = idle | drawing(List<Point>) | slicing(Segment) | holding

// A drawing records a point each time that the pointer has gone this many meters.
const pen_step = 0.08

pub var tool = Tool.draw
pub var gesture = Gesture.idle

// The pointer that began the gesture. Any other finger is ignored until it's over.
var pointer_id = 0

// A pointer that's let go in another window is never reported.
task cancel_on_blur {
  loop {
    await Window.wait_for(["blur"])
    cancel()
  }
}

pub fn choose(next: Tool) {
  cancel()
  @tool = next
}

pub fn press(event: PointerEvent) {
  claim have_as_much_ice(play.sea, old play.sea)

  if event.button != 0 or (@gesture is not :idle and event.id != @pointer_id) { return }
  cancel()
  @pointer_id = event.id
  spot = play.camera.to_sea(event.x, event.y)
  match @tool {
    :draw => @gesture = :drawing([spot])
    :slice => @gesture = :slicing(Segment { from: spot, to: spot })
    :drop => {
      play.dangle_walrus(spot)
      @gesture = :holding
    }
    :push => {
      play.grab(spot)
      @gesture = :holding
    }
  }
}

pub fn move(event: PointerEvent) {
  claim (@gesture is :drawing(_)) == (old @gesture is :drawing(_))
  claim have_as_much_ice(play.sea, old play.sea)

  if event.id != @pointer_id { return }
  spot = play.camera.to_sea(event.x, event.y)
  match edit @gesture {
    :idle => return
    :drawing(stroke) => if (spot - stroke[stroke.size - 1]).length() >= pen_step {
      stroke.push(spot)
    }
    :slicing(stroke) => stroke.to = spot
    :holding => play.drag(spot)
  }
}

pub fn release(event: PointerEvent) {
  claim old @gesture is :drawing(_) or have_as_much_ice(play.sea, old play.sea)

  if event.id != @pointer_id { return }
  move(event)
  match @gesture {
    :drawing(stroke) => play.freeze(stroke)
    :slicing(stroke) => play.slice(stroke)
    :idle | :holding => {}
  }

  cancel()
}

pub fn lose(event: PointerEvent) {
  claim have_as_much_ice(play.sea, old play.sea)

  if event.id == @pointer_id { cancel() }
}

// Ends the gesture without drawing or slicing anything.
pub fn cancel() {
  claim have_as_much_ice(play.sea, old play.sea)

  play.let_go()
  @gesture = :idle
}
