import test_tabs { BrowserTab, css, wait }
import ./hands {
  begin_drag, center_of, draw_block, figures, open_paused, open_scene, picture, press_times,
  use_tool,
}

with test_tabs

test "while it's paused, ice is drawn, sliced and chosen, and none of it moves" {
  tab = open_paused("Open water")
  use_tool(tab, "Draw", [(-4.0, -1.5), (4.0, -1.5), (4.0, 1.5), (-4.0, 1.5)])
  drawn = picture(tab)
  wait(10s)
  expect picture(tab) == drawn
  expect figures(tab) == ["44,016 kg", "0 kg", "44,016 kg", "24,600 kg", "50.0%"]
  use_tool(tab, "Slice", [(-2.0, -2.0), (-2.0, 4.0)])
  expect figures(tab) == ["33,012 kg", "0 kg", "33,012 kg", "18,450 kg", "50.0%"]
  sliced = picture(tab)
  tab.click("Push")
  begin_drag(tab, [(-3.0, 0.0), (-7.0, -3.0)])
  wait(1s)
  expect picture(tab) == sliced and tab.count(css(".hold")) == 0
  expect figures(tab) == ["11,004 kg", "0 kg", "11,004 kg", "6,150 kg", "50.0%"]
}

test "a paused Push doesn't pick up a walrus, and a dropped one hangs until Play" {
  tab = open_paused("Open water")
  draw_block(tab, 8.0, 3.0)
  use_tool(tab, "Drop", [(6.0, -2.0), (0.0, -3.0)])
  dropped = picture(tab)
  use_tool(tab, "Push", [(0.0, -3.0), (5.0, -2.0)])
  wait(2s)
  expect picture(tab) == dropped and center_of(tab, ".walrus").1 < -2.5
  tab.click("Play")
  wait(2s)
  expect tab.count(css(".walrus.riding")) == 1
}

test "Dunk waits for the clock" {
  tab = open_paused("Open water")
  draw_block(tab, 5.0, 2.0)
  drawn = picture(tab)
  tab.click("Dunk")
  wait(1s)
  expect picture(tab) == drawn
  tab.press("k")
  wait(1s)
  expect center_of(tab, ".face").1 > 2.0
}

fn draw_slab_in_the_sky(tab: BrowserTab) {
  use_tool(tab, "Draw", [(-2.0, -4.0), (2.0, -4.0), (2.0, -3.0), (-2.0, -3.0)])
}

fn fall_of_slab(tab: BrowserTab) -> F64 { center_of(tab, ".face").1 + 3.5 }

test "Forward moves a falling slab by tenths of a second" {
  tab = open_paused("Open water")
  draw_slab_in_the_sky(tab)
  for _ in 0..5 { tab.click("Forward") }
  expect fall_of_slab(tab).is_near(1.27, 0.005)
  expect figures(tab) == ["7,336 kg", "0 kg", "7,336 kg", "0 kg", "0.0%"]
  press_times(tab, ".", 5)
  expect figures(tab) == ["7,336 kg", "0 kg", "7,336 kg", "8,200 kg", "100.0%"]
}

test "two seconds at a quarter speed are half a second of the sea's" {
  tab = open_paused("Open water")
  draw_slab_in_the_sky(tab)
  press_times(tab, "f", 2)
  tab.click("Play")
  wait(2s)
  expect fall_of_slab(tab).is_near(1.27, 0.1)
}

test "Speed goes round, and Undo, Redo and the scenes leave it and the pause alone" {
  tab = open_scene("The raft")
  for label in ["1×", "4×", "¼×", "1×"] {
    expect tab.texts(css("#speed")) == [label]
    tab.click("Speed")
  }

  tab.click("Forward")
  for button in ["The postcard", "Undo", "Redo"] {
    tab.click(button)
    before = picture(tab)
    wait(1s)
    expect picture(tab) == before and tab.is_visible("Play") and tab.texts(css("#speed")) == ["4×"]
  }
}

test "a scene that's opened while paused has none of the last sea's splashes" {
  tab = open_paused("Open water")
  draw_slab_in_the_sky(tab)
  press_times(tab, ".", 10)
  expect tab.attribute(css(".spray"), "d") != ""
  tab.click("The raft")
  expect tab.attribute(css(".spray"), "d") == ""
}
