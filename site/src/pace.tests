import test_tabs { BrowserTab, css, wait }
import ./hands {
  begin_drag, center_of, draw_block, figures, figures_are_about, go_to_start, make_two_pieces,
  open_paused, open_scene, picture, press_times, time_shown, use_tool,
}

with test_tabs

test "while it's paused, ice is drawn, sliced and chosen, and none of it moves" {
  tab = open_paused("Open water")
  use_tool(tab, "Draw", [(-4.0, -1.5), (4.0, -1.5), (4.0, 1.5), (-4.0, 1.5)])
  drawn = picture(tab)
  wait(10s)
  expect picture(tab) == drawn
  expect figures(tab) == ["44,016 kg", "0 kg", "44,016 kg", "24,600 kg", "50.0%"]
  use_tool(tab, "Slice", [(-2.0, -2.0), (-2.0, 4.0)])
  expect figures(tab) == ["33,012 kg", "0 kg", "33,012 kg", "18,450 kg", "50.0%"]
  sliced = picture(tab)
  tab.click("Push")
  begin_drag(tab, [(-3.0, 0.0), (-7.0, -3.0)])
  wait(1s)
  expect picture(tab) == sliced and tab.count(css(".hold")) == 0
  expect figures(tab) == ["11,004 kg", "0 kg", "11,004 kg", "6,150 kg", "50.0%"]
}

test "a cow whose ice is sliced or split while it's paused counts at once on her own piece" {
  set_time_limit(120s)
  tab = open_scene("Open water")
  draw_block(tab, 8.0, 3.0)
  wait(2s)
  tab.click("A cow")
  use_tool(tab, "Drop", [(0.0, -2.0)])
  wait(20s)
  tab.click("Pause")
  use_tool(tab, "Slice", [(-2.0, -1.0), (-2.0, 4.0)])
  expect tab.is_visible("1 walrus aboard") and figures(tab)[..2] == ["33,012 kg", "900 kg"]
  use_tool(tab, "Push", [(-3.0, 1.0)])
  expect tab.is_visible("0 walruses aboard") and figures(tab)[..2] == ["11,004 kg", "0 kg"]
  use_tool(tab, "Push", [(2.0, 1.0)])
  tab.click("Split")
  for (x, aboard) in [(0.0, "900 kg"), (2.0, "0 kg")] {
    use_tool(tab, "Push", [(x, 1.0)])
    expect figures(tab)[..2] == ["16,506 kg", aboard]
  }
}

test "a paused Push doesn't pick up a walrus, and a dropped one hangs until Play" {
  tab = open_paused("Open water")
  draw_block(tab, 8.0, 3.0)
  use_tool(tab, "Drop", [(6.0, -2.0), (0.0, -3.0)])
  dropped = picture(tab)
  use_tool(tab, "Push", [(0.0, -3.0), (5.0, -2.0)])
  wait(2s)
  expect picture(tab) == dropped and center_of(tab, ".walrus").1 < -2.5
  tab.click("Play")
  wait(2s)
  expect tab.count(css(".walrus.riding")) == 1
}

test "Dunk waits for the clock" {
  tab = open_paused("Open water")
  draw_block(tab, 5.0, 2.0)
  drawn = picture(tab)
  tab.click("Dunk")
  wait(1s)
  expect picture(tab) == drawn
  tab.press("k")
  wait(1s)
  expect center_of(tab, ".face").1 > 2.0
}

fn draw_slab_in_the_sky(tab: BrowserTab) {
  use_tool(tab, "Draw", [(-2.0, -4.0), (2.0, -4.0), (2.0, -3.0), (-2.0, -3.0)])
}

fn fall_of_slab(tab: BrowserTab) -> F64 { center_of(tab, ".face").1 + 3.5 }

test "Forward and Back move a falling slab by tenths of a second" {
  tab = open_paused("Open water")
  draw_slab_in_the_sky(tab)
  expect tab.is_disabled("Back")
  for _ in 0..5 { tab.click("Forward") }
  halfway = (picture(tab), figures(tab))
  expect fall_of_slab(tab).is_near(1.27, 0.005)
  expect figures(tab) == ["7,336 kg", "0 kg", "7,336 kg", "0 kg", "0.0%"]
  press_times(tab, ".", 5)
  expect figures(tab) == ["7,336 kg", "0 kg", "7,336 kg", "8,200 kg", "100.0%"]
  for _ in 0..5 { tab.click("Back") }
  expect time_shown(tab) == "0.5 s ago" and (picture(tab), figures(tab)) == halfway
  expect tab.attribute(css(".spray"), "d") == ""
}

test "two seconds at a quarter speed are half a second of the sea's" {
  tab = open_paused("Open water")
  draw_slab_in_the_sky(tab)
  press_times(tab, "f", 2)
  tab.click("Play")
  wait(2s)
  expect fall_of_slab(tab).is_near(1.27, 0.1)
}

test "Speed goes round, and Undo, Redo and the scenes leave it and the pause alone" {
  tab = open_scene("The raft")
  for label in ["1×", "4×", "¼×", "1×"] {
    expect tab.texts(css("#speed")) == [label]
    tab.click("Speed")
  }

  tab.click("Forward")
  for button in ["The postcard", "Undo", "Redo"] {
    tab.click(button)
    before = picture(tab)
    wait(1s)
    expect picture(tab) == before and tab.is_visible("Play") and tab.texts(css("#speed")) == ["4×"]
  }
}

test "a scene that's opened while paused has none of the last sea's splashes" {
  tab = open_paused("Open water")
  draw_slab_in_the_sky(tab)
  press_times(tab, ".", 10)
  expect tab.attribute(css(".spray"), "d") != ""
  tab.click("The raft")
  expect tab.attribute(css(".spray"), "d") == ""
}

test "the raft comes to the same sea, whether or not it's wound back on the way" {
  set_time_limit(120s)
  (straight, winding) = (open_paused("The raft"), open_paused("The raft"))
  press_times(straight, ".", 100)
  for (key, times) in [(".", 60), (",", 30), (".", 70)] { press_times(winding, key, times) }
  expect time_shown(straight) == "Now" and time_shown(winding) == "Now"
  expect picture(straight) == picture(winding) and figures(straight) == figures(winding)
}

test "at any speed and frame rate, the sea goes through the same moments" {
  set_time_limit(120s)
  played = open_paused("The raft")
  (presses, frames_a_second, time) = each((0, 60, 3s), (1, 25, 1s), (1, 2, 4s), (2, 10, 9s))
  press_times(played, "f", presses)
  played.set_frame_rate(frames_a_second)
  played.click("Play")
  wait(time)
  _ = go_to_start(played)
  first = picture(played)

  // A replay at 1× gets to the moment that was recorded two seconds in.
  played.set_frame_rate(10)
  press_times(played, "f", (3 - presses) % 3)
  played.click("Play")
  wait(2s)
  played.click("Pause")
  stepped = open_paused("The raft")
  expect picture(stepped) == first
  press_times(stepped, ".", 20)
  expect picture(stepped) == picture(played)
}

test "twenty seconds at 4× fill the record" {
  set_time_limit(120s)
  tab = open_scene("The raft")
  tab.click("Speed")
  wait(20s)
  expect go_to_start(tab) == "60.0 s ago" and tab.is_disabled("Back") and tab.is_visible("Play")
}

test "with the focus on the slider, the arrows move it by tenths and leave the crosshair alone" {
  tab = open_scene("The postcard")
  wait(2s)
  tab.press_in("Time", "left")
  for key in ["left", "down", "left", "right"] { tab.press(key) }
  expect time_shown(tab) == "0.3 s ago" and tab.is_focused("Time") and tab.is_visible("Play")
  expect tab.attribute("Time", "aria-valuetext") == "0.3 s ago"
  tab.press("k")
  wait(1s)
  expect time_shown(tab) == "Now" and tab.value("Time") == "0"
}

test "going back drops an unfinished stroke, and lets go of what's held" {
  set_time_limit(120s)
  tab = open_scene("Open water")
  draw_block(tab, 8.0, 3.0)
  tool = each("Draw", "Slice", "Push", "Drop")
  tab.click(tool)
  begin_drag(tab, [(0.0, 1.2), (3.0, -3.0), (0.0, -3.0)])
  wait(2s)
  expect tab.count(css(".sketch, .blade, .hold, .walrus")) == 1
  tab.press(",")
  expect tab.count(css(".sketch, .blade, .hold")) == 0
  tab.press("k")
  wait(5s)
  expect center_of(tab, ".face").1 > 0.0
  expect tab.count(css(".walrus.riding")) == if tool == "Drop" { 1 } else { 0 }
  tab.pointer_up()
  expect tab.count(css(".floe")) == 1
}

test "the record begins afresh at a Melt, and again at its Undo" {
  set_time_limit(120s)
  tab = open_scene("Open water")
  make_two_pieces(tab)
  wait(10s)
  tab.click("Melt")
  wait(2s)
  tab.click("Pause")
  expect go_to_start(tab) == "2.0 s ago"
  for _ in 0..20 {
    expect tab.count(css(".floe")) == 1 and figures_are_about(tab) == "11,004 kg"
    tab.click("Forward")
  }

  tab.click("Undo")
  expect tab.count(css(".floe")) == 2 and tab.is_visible("Play") and tab.is_disabled("Back")
}

test "a drawing, Redo and a scene begin the record afresh, and nothing else does" {
  set_time_limit(120s)
  tab = open_paused("The raft")
  for button in ["Call a walrus", "Undo"] { tab.click(button) }
  press_times(tab, ".", 3)
  act = each("Draw", "Redo", "The raft", "Split", "Dunk", "Shoo", "Call a walrus")
  if act == "Draw" { draw_slab_in_the_sky(tab) } else { tab.click(act) }
  expect go_to_start(tab) == if act is "Draw" | "Redo" | "The raft" { "Now" } else { "0.3 s ago" }
}

test "a frame round the window says when the sea is paused or in the past" {
  tab = open_scene("The postcard")
  wait(1s)
  expect tab.count(css(".time-frame")) == 0
  for (key, label) in [("k", "Paused"), (",", "In the past"), ("k", "Replaying")] {
    tab.press(key)
    expect tab.texts(css(".time-frame")) == [label]
  }

  wait(200ms)
  expect tab.count(css(".time-frame")) == 0
}

test "the help explains the clock, and lists its keys" {
  tab = open_scene("Open water")
  tab.click("How it works")
  for control in ["Pause", "Play", "Speed", "Back and Forward", "Time"] {
    expect tab.has_text(css(".help li"), control)
  }

  for line in ["Pause or play K", "Change the speed F", "Back a tenth ,", "Forward a tenth ."] {
    expect tab.texts(css(".shortcuts > *")).has(line)
  }
}

test "the slider follows a drag" {
  tab = open_scene("The postcard")
  wait(4s)
  width = tab.bounding_box("Time").width
  tab.point_at("Time", width - 8.0, 18.0)
  tab.pointer_down()
  for (x, time) in [(width / 2.0, "2.0 s ago"), (-20.0, "4.0 s ago"), (width + 20.0, "Now")] {
    tab.point_at("Time", x, 18.0)
    wait(200ms)
    expect time_shown(tab) == time
  }
}

test "memory stops growing once the record is full" {
  set_time_limit(5m)
  tab = open_scene("The raft")
  tab.click("Speed")
  empty = tab.memory()
  wait(20s)
  full = tab.memory()
  wait(15s)
  expect tab.memory() - full < (full - empty) / 10
}
