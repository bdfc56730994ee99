import test_tabs { BrowserTab, css, wait }
import ./gestures { Tool }
import ./hands {
  begin_drag, center_of, draw_block, figures_are_about, news, open_page, open_scene, point_to,
  use_tool,
}

with test_tabs

fn press_all(tab: BrowserTab, keys: [Str]) {
  for key in keys { tab.press(key) }
}

test "someone with only a keyboard can draw ice in open water" {
  tab = open_scene("Open water")
  press_all(tab, ["shift+up", "space", "shift+right", "shift+right", "shift+down"])
  press_all(tab, ["shift+left", "shift+left", "space"])
  expect news(tab) == "You drew 3,668 kg of ice."
}

// The crosshair starts 3 m above the middle of the sea, and goes a meter at a time with Shift.
fn drag_by_keys(tab: BrowserTab, spots: [(Int, Int)]) {
  var x = 0, y = -3
  for at, spot in spots {
    for _ in 0..(spot.0 - x).abs() {
      tab.press(if spot.0 > x { "shift+right" } else { "shift+left" })
    }

    for _ in 0..(spot.1 - y).abs() {
      tab.press(if spot.1 > y { "shift+down" } else { "shift+up" })
    }

    x = spot.0
    y = spot.1
    if at == 0 { tab.press("space") }
  }
}

// The news, the chosen piece's weight, and where all the ice and the walruses end up.
fn outcome(tool: Tool, spots: [(Int, Int)], by_keys: Bool) -> (Text, Text, List<(F64, F64)>) {
  tab = open_scene("Open water")
  draw_block(tab, 6.0, 2.0)
  use_tool(tab, "Draw", [(7.0, -0.1), (9.0, -0.1), (9.0, 0.9), (7.0, 0.9)])
  tab.click(tool.label)
  if by_keys {
    drag_by_keys(tab, spots)
  } else {
    begin_drag(tab, spots.map(((x, y)) => (F64(x), F64(y))))
  }

  wait(500ms)
  if by_keys { tab.press("space") } else { tab.pointer_up() }
  wait(500ms)
  places = tab.bounding_boxes(css(".face, .walrus ellipse")).map(box => (box.x, box.y))
  found = (news(tab), figures_are_about(tab), places)
  tab.close()
  found
}

test "every tool does by the keys just what it does by the pointer" {
  set_time_limit(10m)
  tool = each(Tool.all)
  spots: List<(Int, Int)> = each([(-1, 1), (-4, 1), (-4, -2)], [(1, -2), (1, 3), (2, 3)])
  (keys, pointer) = (outcome(tool, spots, true), outcome(tool, spots, false))
  expect (keys.0, keys.1, keys.2.size) == (pointer.0, pointer.1, pointer.2.size)
  for at, (x, y) in keys.2 {
    expect x.is_near(pointer.2[at].0, 1.0) and y.is_near(pointer.2[at].1, 1.0)
  }
}

test "the crosshair only shows for the keys, and stops at the window's edge" {
  tab = open_scene("Open water")
  draw_block(tab, 6.0, 2.0)
  expect not tab.is_visible(css(".crosshair"))
  for _ in 0..14 { tab.press("shift+right") }
  tab.press("left")
  expect tab.is_visible(css(".crosshair")) and tab.is_visible(css(".for-keys"))
  (x, y) = center_of(tab, ".crosshair")
  expect x.is_near(11.9, 0.01) and y.is_near(-3.0, 0.01)
}

test "moving the pointer doesn't disturb a stroke that the keys began, and Escape abandons it" {
  tab = open_scene("Open water")
  drag_by_keys(tab, [(0, -2), (2, -2), (2, -1), (0, -1)])
  for (x, y) in [(5.0, 3.0), (6.0, 4.0)] { point_to(tab, x, y) }
  expect tab.count(css(".sketch")) == 1
  (key, pieces) = each(("enter", 1), ("escape", 0))
  tab.press(key)
  expect tab.count(css(".sketch")) == 0 and tab.count(css(".floe")) == pieces
}

test "the mouse still draws after a stray press of Space" {
  tab = open_scene("Open water")
  draw_block(tab, 8.0, 3.0)
  tab.press("space")
  begin_drag(tab, [(6.0, -0.3), (9.0, -0.3), (9.0, 1.7), (6.0, 1.7)])
  tab.pointer_up()
  expect news(tab) == "You drew 11,004 kg of ice."
  expect tab.count(css(".floe")) == 2 and tab.count(css(".sketch")) == 0
  tab.click("Undo")
  expect tab.count(css(".floe")) == 1 and figures_are_about(tab) == "44,016 kg"
}

test "with any tool, a press by mouse or finger ends what the keys began, and acts as usual" {
  set_time_limit(5m)
  by_finger = each(false, true)
  tab = open_page(has_touch: by_finger)
  for button in ["The raft", "Shoo"] { tab.click(button) }
  tool = each(Tool.all)
  tab.click(tool.label)
  drag_by_keys(tab, if tool == :push { [(0, 1), (1, 1)] } else { [(0, -2), (1, -2), (1, -1)] })
  if by_finger {
    tab.finger_down(css(".stage"), 450.0, 457.0)
    for (x, y) in [(450.0, 757.0), (350.0, 757.0)] { tab.finger_move(css(".stage"), x, y) }
  } else {
    begin_drag(tab, [(-3.0, 2.0), (-3.0, 8.0), (-5.0, 8.0)])
  }

  // What's under way is the pointer's, and is all to the left of what the keys did.
  mark = match tool {
    :draw => ".sketch"
    :push => ".hold"
    :slice => ".blade"
    :drop => ":nth-child(2 of .walrus)"
  }

  box = tab.bounding_box(css(mark))
  expect box.x + box.width < 500.0 and tab.count(css(".floe")) == 1
  wait(1s)
  expect tab.count(css(".walrus.riding")) == if tool == :drop { 1 } else { 0 }
}
