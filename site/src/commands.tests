import test_tabs { css, open_tab, wait }
import ./hands { begin_drag, center_of, draw_block, news, open_scene }

with test_tabs

test "a block is split in half, a half is melted, and both are undone" {
  tab = open_scene("Open water")
  expect tab.is_disabled("Split") and tab.is_disabled("Melt")
  draw_block(tab, 8.0, 2.0)
  tab.click("Split")
  expect news(tab) == "Sliced: 29,344 kg = 14,672 + 14,672."
  tab.click("Melt")
  expect news(tab) == "14,672 kg of ice melted away." and tab.count(css(".floe")) == 1
  tab.click("Undo")
  expect tab.count(css(".floe")) == 2
  tab.click("Undo")
  expect tab.count(css(".floe")) == 1 and tab.texts(css(".figures dd"))[0] == "29,344 kg"
}

test "Dunk sends the ice under, and Roll turns it" {
  tab = open_scene("Open water")
  draw_block(tab, 5.0, 2.0)
  tab.click("Dunk")
  wait(1s)
  expect center_of(tab, ".face").1 > 2.0
  tab.click("Roll")
  wait(1s)
  expect tab.bounding_box(css(".face")).height > 200.0
}

test "what's refused isn't a step to undo" {
  tab = open_tab("/")
  expect tab.is_disabled("Undo")
  for _ in 0..11 { tab.press("w") }
  for _ in 0..10 { tab.click("Undo") }
  expect tab.is_disabled("Undo") and tab.count(css(".walrus")) == 2
}

test "undoing to a time when the ice was held doesn't leave it held" {
  tab = open_scene("Open water")
  draw_block(tab, 5.0, 2.0)
  tab.click("Push")
  begin_drag(tab, [(0.0, 0.8), (0.0, -3.0)])
  wait(1s)
  tab.press("w")
  tab.pointer_up()
  tab.click("Undo")
  wait(2s)
  expect center_of(tab, ".face").1 > 0.0
}

test "keys choose tools, and do nothing to ice that isn't there" {
  tab = open_tab("/")
  tab.press("3")
  expect tab.is_visible("Drag a line right through the ice.")
  for key in ["m", "m", "s", "d", "r"] { tab.press(key) }
  expect tab.count(css(".floe")) == 0
}

test "the help gives the limits that the walruses keep" {
  tab = open_tab("/")
  tab.click("How it works")
  expect tab.texts(css(".help li"))[2]
    == "A walrus climbs a ledge that's no more than 0.9 m high and slopes no more than 12°. It needs room too: 1.2 m for a calf, 1.7 m for a cow, 2.2 m for a bull."
  tab.click("Back to the ice")
  expect tab.count(css(".help")) == 0
}
