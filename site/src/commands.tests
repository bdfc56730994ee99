import test_tabs { BrowserTab, css, open_tab, wait }
import ./hands {
  begin_drag, center_of, draw_block, figures_are_about, make_two_pieces, news, open_scene, picture,
  use_tool,
}

with test_tabs

test "a block is split in half, a half is melted, and both are undone" {
  tab = open_scene("Open water")
  expect tab.is_disabled("Split") and tab.is_disabled("Melt")
  draw_block(tab, 8.0, 2.0)
  tab.click("Split")
  expect news(tab) == "Sliced: 29,344 kg = 14,672 + 14,672."
  tab.click("Melt")
  expect news(tab) == "14,672 kg of ice melted away." and tab.count(css(".floe")) == 1
  tab.click("Undo")
  expect tab.count(css(".floe")) == 2
  tab.click("Undo")
  expect tab.count(css(".floe")) == 1 and figures_are_about(tab) == "29,344 kg"
}

test "each press of Split cuts just the piece that the figures are about" {
  set_time_limit(120s)
  tab = open_scene("The late arrival")
  wait(10s)
  for _ in 0..6 {
    heaviest = figures_are_about(tab)
    tab.click("Split")
    expect news(tab).starts_with("Sliced: {heaviest} = ") and not news(tab).contains(", and ")
    wait(3s)
  }
}

// A C of 57,588 kg, with a block of 10,270 kg in its mouth.
fn open_c_and_block() -> BrowserTab {
  tab = open_scene("Open water")
  use_tool(tab, "Draw", [
    (-5.0, -0.5), (5.0, -0.5), (5.0, 0.8), (-3.0, 0.8), (-3.0, 3.5), (5.0, 3.5), (5.0, 4.8),
    (-5.0, 4.8),
  ])
  use_tool(tab, "Draw", [(-2.0, 1.4), (2.0, 1.4), (2.0, 2.8), (-2.0, 2.8)])
  tab
}

test "Split spares a block in the chosen piece's mouth, by its button or its key" {
  set_time_limit(120s)
  tab = open_c_and_block()
  use_tool(tab, "Push", [(-4.0, 2.0)])
  if each(true, false) { tab.click("Split") } else { tab.press("s") }
  expect news(tab) == "Sliced: 57,588 kg = 13,561 + 13,561 + 30,466."
  expect tab.count(css(".floe")) == 4
  use_tool(tab, "Push", [(1.0, 2.0)])
  expect figures_are_about(tab) == "10,270 kg"
}

test "Slice cuts both a piece and the block in its mouth" {
  tab = open_c_and_block()
  use_tool(tab, "Slice", [(0.0, -2.0), (0.0, 6.0)])
  expect news(tab) == "Sliced: 57,588 kg = 11,921 + 11,921 + 33,746, and 10,270 kg = 5,135 + 5,135."
  expect tab.count(css(".floe")) == 5
}

test "Dunk sends the ice under, and Roll turns it" {
  tab = open_scene("Open water")
  draw_block(tab, 5.0, 2.0)
  tab.click("Dunk")
  wait(1s)
  expect center_of(tab, ".face").1 > 2.0
  tab.click("Roll")
  wait(1s)
  expect tab.bounding_box(css(".face")).height > 200.0
}

test "holding down the key for Dunk doesn't send the ice out of the window" {
  set_time_limit(120s)
  tab = open_scene("Open water")
  draw_block(tab, 5.0, 2.0)
  for _ in 0..20 {
    tab.press("d")
    wait(300ms)
  }

  expect tab.bounding_box(css(".face")).y < 850.0
}

test "what's refused isn't a step to undo" {
  tab = open_tab("/")
  expect tab.is_disabled("Undo")
  for _ in 0..11 { tab.press("w") }
  for _ in 0..10 { tab.click("Undo") }
  expect tab.is_disabled("Undo") and tab.count(css(".walrus")) == 2
}

test "undoing to a time when the ice was held doesn't leave it held" {
  tab = open_scene("Open water")
  draw_block(tab, 5.0, 2.0)
  tab.click("Push")
  begin_drag(tab, [(0.0, 0.8), (0.0, -3.0)])
  wait(1s)
  tab.press("w")
  tab.pointer_up()
  tab.click("Undo")
  wait(2s)
  expect center_of(tab, ".face").1 > 0.0
}

test "after an undo, the ice is kept in the window as it is now" {
  set_time_limit(120s)
  tab = open_scene("Open water")
  use_tool(tab, "Draw", [(8.0, -0.1), (11.0, -0.1), (11.0, 0.9), (8.0, 0.9)])
  tab.click("Melt")
  tab.resize(650, 850)
  tab.click("Undo")
  wait(15s)
  box = tab.bounding_box(css(".face"))
  expect box.x >= 0.0 and box.x + box.width <= 655.0
}

test "keys choose tools, and do nothing to ice that isn't there" {
  tab = open_tab("/")
  tab.press("3")
  expect tab.is_visible("Drag a line right through the ice.")
  for key in ["m", "m", "s", "d", "r"] { tab.press(key) }
  expect tab.count(css(".floe")) == 0
}

test "the help gives the limits that the walruses keep" {
  tab = open_tab("/")
  tab.click("How it works")
  expect tab.texts(css(".help li"))[2]
    == "A walrus climbs a ledge that's no more than 0.9 m high and slopes no more than 12°. It needs room too: 1.2 m for a calf, 1.7 m for a cow, 2.2 m for a bull."
  tab.click("Back to the ice")
  expect tab.count(css(".help")) == 0
}

test "after a drawing is undone, Melt still takes the heavier piece of a slice" {
  tab = open_scene("Open water")
  draw_block(tab, 8.0, 2.0)
  use_tool(tab, "Draw", [(7.0, -0.1), (9.0, -0.1), (9.0, 0.9), (7.0, 0.9)])
  tab.click("Undo")
  use_tool(tab, "Slice", [(2.0, -1.0), (2.0, 3.0)])
  tab.click("Melt")
  expect news(tab) == "22,008 kg of ice melted away."
}

test "whatever is undone, the same piece is chosen as if it had never been done" {
  set_time_limit(5m)
  tab = open_scene("Open water")
  draw_block(tab, 8.0, 2.0)
  use_tool(tab, "Draw", [(7.0, -0.1), (9.0, -0.1), (9.0, 0.9), (7.0, 0.9)])
  match each("Draw", "Split", "Melt", "The raft", "Call a walrus") {
    "Draw" => use_tool(tab, "Draw", [(-9.0, -0.1), (-6.0, -0.1), (-6.0, 0.9), (-9.0, 0.9)])
    button => tab.click(button)
  }

  if each(false, true) { use_tool(tab, "Push", [(0.0, 1.0)]) }
  tab.click("Undo")
  expect figures_are_about(tab) == "3,668 kg"

  // New pieces haven't been drawn or pushed, so that leaves the heaviest.
  tab.click("Split")
  expect figures_are_about(tab) == "29,344 kg"
}

test "a slice and a melt are redone after a dunk, until a walrus is called" {
  tab = open_scene("Open water")
  make_two_pieces(tab)
  use_tool(tab, "Push", [(-3.0, 1.0)])
  tab.click("Melt")
  expect tab.is_disabled("Redo")
  for _ in 0..2 { tab.click("Undo") }
  expect tab.count(css(".floe")) == 1 and figures_are_about(tab) == "44,016 kg"
  tab.click("Dunk")
  tab.click("Redo")
  expect news(tab) == "Redone."
  expect tab.count(css(".floe")) == 2 and figures_are_about(tab) == "11,004 kg"
  tab.press("ctrl+shift+z")
  expect tab.count(css(".floe")) == 1 and figures_are_about(tab) == "33,012 kg"
  expect tab.is_disabled("Redo")
  tab.click("Undo")
  expect tab.count(css(".floe")) == 2 and tab.is_enabled("Redo")
  tab.click("Call a walrus")
  expect tab.is_disabled("Redo")
  tab.press("ctrl+shift+z")
  expect news(tab) == "Here comes a bull, all 1,500 kg of it."
}

test "each Redo gives back the sea as it was when its Undo was pressed" {
  set_time_limit(120s)
  tab = open_scene("The raft")
  buttons = ["Call a walrus", "Split", "Melt", "Shoo", "The postcard"]
  for button in buttons {
    tab.click(button)
    wait(1s)
  }

  var undone = List<(List<Text?>, Text)>()
  for _ in buttons {
    undone.push((picture(tab), figures_are_about(tab)))
    tab.click("Undo")
    wait(1s)
  }

  for was in undone.reversed() {
    expect picture(tab) != was.0
    tab.click("Redo")
    expect (picture(tab), figures_are_about(tab)) == was
    wait(1s)
  }
}

test "the longest run of undos can all be redone" {
  set_time_limit(120s)
  tab = open_tab("/")
  for _ in 0..55 { tab.click("The postcard") }
  tab.click("Melt")
  for _ in 0..50 { tab.click("Undo") }
  expect tab.is_disabled("Undo")
  for _ in 0..50 { tab.click("Redo") }
  expect tab.is_disabled("Redo") and tab.count(css(".floe")) == 0
}

test "only a step that can be undone ends the chance to redo" {
  set_time_limit(120s)
  tab = open_scene("The raft")
  tab.click("Melt")
  tab.click("Undo")
  for button in ["Dunk", "Roll"] { tab.click(button) }
  use_tool(tab, "Push", [(0.0, 2.0), (1.0, 2.0)])
  use_tool(tab, "Slice", [(8.0, -2.0), (8.0, 3.0)])
  use_tool(tab, "Draw", [(8.0, -2.0)])
  expect tab.is_enabled("Redo")
  match each("Draw", "Slice", "Drop", "Split", "Melt", "Shoo", "Open water") {
    "Draw" => use_tool(tab, "Draw", [(7.0, -3.0), (9.0, -3.0), (9.0, -1.0)])
    "Slice" => use_tool(tab, "Slice", [(3.0, -2.0), (3.0, 6.0)])
    "Drop" => use_tool(tab, "Drop", [(3.0, -2.0)])
    button => tab.click(button)
  }

  expect tab.is_disabled("Redo")
}

test "the help lists the key for Redo" {
  tab = open_tab("/")
  tab.click("How it works")
  expect tab.texts(css(".shortcuts > *", showing: "Redo")) == ["Redo Ctrl Shift Z"]
}
