import test_tabs { BrowserTab, css, wait }
import ./hands {
  begin_drag, center_of, draw_block, figures, figures_are_about, news, open_page, open_paused,
  open_scene, point_to, use_tool, weight_aboard,
}

with test_tabs

test "a loop in the sky becomes ice, which falls and floats nine tenths under" {
  tab = open_scene("Open water")
  begin_drag(tab, [(0.0, -4.0), (5.0, -4.0), (5.0, -2.0), (0.0, -2.0)])
  expect tab.count(css(".sketch")) == 1 and tab.count(css(".floe")) == 0
  tab.pointer_up()
  expect news(tab) == "You drew 18,340 kg of ice." and tab.count(css(".sketch")) == 0
  wait(20s)
  (x, y) = center_of(tab, ".face")
  expect x.is_near(2.5, 0.05) and y.is_near(2.0 * 917.0 / 1025.0 - 1.0, 0.03)
}

test "a click with the pencil says how to draw" {
  tab = open_scene("Open water")
  use_tool(tab, "Draw", [(0.0, -2.0)])
  expect news(tab) == "That's too small or thin to float. Hold and drag to draw a bigger loop."
  expect tab.count(css(".floe")) == 0
}

test "Escape abandons a drawing or a slice" {
  tab = open_scene("The raft")
  tab.click(each("Draw", "Slice"))
  begin_drag(tab, [(0.0, -2.0), (3.0, -2.0), (0.0, 5.0)])
  tab.press("escape")
  tab.pointer_up()
  expect tab.count(css(".floe")) == 1 and tab.count(css(".sketch, .blade")) == 0
}

test "a slice shows its sum, and one that stops short says so" {
  tab = open_scene("Open water")
  draw_block(tab, 8.0, 2.0)
  use_tool(tab, "Slice", [(2.0, -1.0), (2.0, 1.0)])
  expect news(tab) == "Nothing came off. Slice right through the ice, and take more than a crumb."
  use_tool(tab, "Slice", [(2.0, -1.0), (2.0, 3.0)])
  expect news(tab) == "Sliced: 29,344 kg = 7,336 + 22,008."
  expect tab.count(css(".floe")) == 2
}

test "ice that's pressed under stays there until it's let go" {
  tab = open_scene("Open water")
  draw_block(tab, 8.0, 2.0)
  tab.click("Push")
  begin_drag(tab, [(0.0, 0.8), (0.0, 4.0)])
  wait(3s)
  expect center_of(tab, ".face").1.is_near(4.0, 0.1)
  tab.pointer_up()
  point_to(tab, 0.0, 6.0)
  wait(15s)
  expect center_of(tab, ".face").1.is_near(0.79, 0.05)
}

test "a second finger doesn't disturb the first one's slice" {
  tab = open_page(has_touch: true)
  tab.click("Slice")
  tab.finger_down(css(".stage"), 600.0, 250.0)
  tab.finger_down(css(".stage"), 100.0, 300.0, finger: 2)
  tab.finger_move(css(".stage"), 150.0, 300.0, finger: 2)
  tab.finger_up(finger: 2)
  expect tab.count(css(".blade")) == 1
  tab.finger_move(css(".stage"), 600.0, 760.0)
  tab.finger_up()
  expect tab.count(css(".floe")) == 2
}

test "a full sea refuses Draw at the press, by pointer or by keys, until a piece is melted" {
  set_time_limit(120s)
  tab = open_scene("The raft")
  for _ in 0..13 {
    tab.click("Split")
    wait(1s)
  }

  expect tab.count(css(".floe")) == 14
  stroke = [(0.0, -4.0), (2.0, -4.0), (2.0, -3.0), (0.0, -3.0)]
  by_keys = each(false, true)
  if by_keys {
    for key in ["up", "space", "shift+right", "shift+up"] { tab.press(key) }
  } else {
    begin_drag(tab, stroke)
  }

  expect news(tab) == "The sea only holds 14 pieces of ice. Melt one first."
  expect tab.count(css(".sketch")) == 0
  if not by_keys { tab.pointer_up() }
  tab.click("Melt")
  use_tool(tab, "Draw", stroke)
  expect news(tab) == "You drew 3,668 kg of ice." and tab.count(css(".floe")) == 14
}

test "a press that never moves holds sunken ice down, until it's let go" {
  set_time_limit(120s)
  tab = open_paused("Open water")
  use_tool(tab, "Draw", [(-2.0, 3.0), (2.0, 3.0), (2.0, 5.0), (-2.0, 5.0)])
  for button in ["Push", "Play"] { tab.click(button) }
  begin_drag(tab, [(0.0, 4.0)])
  wait(10s)
  expect figures(tab)[2..] == ["14,672 kg", "16,400 kg", "100.0%"]
  tab.pointer_up()
  wait(40s)
  expect figures(tab)[4] == "89.5%"
}

test "a block that's drawn inside another is raised clear of it" {
  tab = open_paused("Open water")
  draw_block(tab, 8.0, 3.0)
  use_tool(tab, "Draw", [(-1.0, 0.5), (1.0, 0.5), (1.0, 1.5), (-1.0, 1.5)])
  expect news(tab) == "You drew 3,668 kg of ice." and figures(tab)[3..] == ["0 kg", "0.0%"]
  (x, y) = center_of(tab, ":nth-child(2 of .floe) .face")
  expect x.is_near(0.0, 0.001) and y.is_near(-1.0, 0.001)
}

// Twelve teeth on a bar, clockwise from the top of the first.
fn comb() -> List<(F64, F64)> {
  teeth = List
    .filled_by(12, at => F64(at) - 6.0)
    .flat_map(left => [(left, 1.0), (left, -2.0), (left + 0.5, -2.0), (left + 0.5, 1.0)])
  teeth[1..47] + [(5.5, 2.0), (-6.0, 2.0)]
}

test "a comb with 48 corners is kept as drawn, and one stroke takes off all twelve tips" {
  set_time_limit(120s)
  tab = open_paused("Open water")
  use_tool(tab, "Draw", comb())
  corners = tab.attribute(css(".face"), "points") else ""
  expect corners.words().list().size == 48 and figures_are_about(tab) == "54,103 kg"
  use_tool(tab, "Slice", [(-7.0, -1.0), (7.0, -1.0)])
  parts = news(tab).strip_prefix("Sliced: 54,103 kg = ")?.strip_suffix(".") else ""
  expect parts.split_text(" + ").list().sorted() == ["43,099"] + List.filled(12, "917")
  expect tab.count(css(".floe")) == 13
}

test "only the larger loop of a figure of eight becomes ice" {
  tab = open_scene("Open water")
  use_tool(tab, "Draw", [(-4.0, -6.0), (2.0, -3.0), (2.0, -5.0), (-4.0, -2.0)])
  expect news(tab) == "You drew 14,672 kg of ice." and tab.count(css(".floe")) == 1
}

// A bull lies at the middle of a block whose top is 0.28 m above the water.
fn open_with_a_bull_aboard() -> BrowserTab {
  tab = open_scene("Open water")
  draw_block(tab, 8.0, 3.0)
  use_tool(tab, "Drop", [(0.0, -2.0)])
  wait(15s)
  tab
}

test "a click on a bull, or on the ice just under him, leaves him aboard" {
  set_time_limit(120s)
  tab = open_with_a_bull_aboard()
  use_tool(tab, "Push", [(0.0, each(-0.1, -0.6))])
  for _ in 0..10 {
    expect tab.is_visible("1 walrus aboard") and weight_aboard(tab) == "1,500 kg"
    wait(500ms)
  }

  expect center_of(tab, ".walrus").0.is_near(0.0, 0.1)
}

test "a drag from the ice just under a bull takes the ice" {
  set_time_limit(120s)
  tab = open_with_a_bull_aboard()
  tab.click("Push")
  begin_drag(tab, [(0.0, -0.1), (0.0, 3.0)])
  wait(5s)
  expect figures(tab)[3..] == ["49,200 kg", "100.0%"]
}

test "a bull stays aboard until the press on him has moved 8 cm, and can then be carried" {
  set_time_limit(120s)
  tab = open_with_a_bull_aboard()
  tab.click("Push")
  begin_drag(tab, [(0.0, -0.6), (0.06, -0.6)])
  wait(3s)
  expect weight_aboard(tab) == "1,500 kg"
  point_to(tab, 0.1, -0.6)
  expect weight_aboard(tab) == "0 kg"
  point_to(tab, 0.0, -3.0)
  tab.pointer_up()
  wait(15s)
  expect weight_aboard(tab) == "1,500 kg"
}
