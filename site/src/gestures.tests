import test_tabs { css, open_blank_tab, wait }
import ./hands { begin_drag, center_of, draw_block, news, open_scene, point_to, use_tool }

with test_tabs

test "a loop in the sky becomes ice, which falls and floats nine tenths under" {
  tab = open_scene("Open water")
  begin_drag(tab, [(0.0, -4.0), (5.0, -4.0), (5.0, -2.0), (0.0, -2.0)])
  expect tab.count(css(".sketch")) == 1 and tab.count(css(".floe")) == 0
  tab.pointer_up()
  expect news(tab) == "You drew 18,340 kg of ice." and tab.count(css(".sketch")) == 0
  wait(20s)
  (x, y) = center_of(tab, ".face")
  expect x.is_near(2.5, 0.05) and y.is_near(2.0 * 917.0 / 1025.0 - 1.0, 0.03)
}

test "a click with the pencil says how to draw" {
  tab = open_scene("Open water")
  use_tool(tab, "Draw", [(0.0, -2.0)])
  expect news(tab) == "That's too small or thin to float. Hold and drag to draw a bigger loop."
  expect tab.count(css(".floe")) == 0
}

test "Escape abandons a drawing or a slice" {
  tab = open_scene("The raft")
  tab.click(each("Draw", "Slice"))
  begin_drag(tab, [(0.0, -2.0), (3.0, -2.0), (0.0, 5.0)])
  tab.press("escape")
  tab.pointer_up()
  expect tab.count(css(".floe")) == 1 and tab.count(css(".sketch, .blade")) == 0
}

test "a slice shows its sum, and one that stops short says so" {
  tab = open_scene("Open water")
  draw_block(tab, 8.0, 2.0)
  use_tool(tab, "Slice", [(2.0, -1.0), (2.0, 1.0)])
  expect news(tab) == "Nothing came off. Slice right through the ice, and take more than a crumb."
  use_tool(tab, "Slice", [(2.0, -1.0), (2.0, 3.0)])
  expect news(tab) == "Sliced: 29,344 kg = 7,336 + 22,008."
  expect tab.count(css(".floe")) == 2
}

test "ice that's pressed under stays there until it's let go" {
  tab = open_scene("Open water")
  draw_block(tab, 8.0, 2.0)
  tab.click("Push")
  begin_drag(tab, [(0.0, 0.8), (0.0, 4.0)])
  wait(3s)
  expect center_of(tab, ".face").1.is_near(4.0, 0.1)
  tab.pointer_up()
  point_to(tab, 0.0, 6.0)
  wait(15s)
  expect center_of(tab, ".face").1.is_near(0.79, 0.05)
}

test "a second finger doesn't disturb the first one's slice" {
  tab = open_blank_tab()
  tab.add_touch_screen()
  tab.resize(1200, 850)
  tab.visit("/")
  tab.click("Slice")
  tab.finger_down(css(".stage"), 600.0, 250.0)
  tab.finger_down(css(".stage"), 100.0, 300.0, finger: 2)
  tab.finger_move(css(".stage"), 150.0, 300.0, finger: 2)
  tab.finger_up(finger: 2)
  expect tab.count(css(".blade")) == 1
  tab.finger_move(css(".stage"), 600.0, 760.0)
  tab.finger_up()
  expect tab.count(css(".floe")) == 2
}

test "a full sea refuses Draw at the press, by pointer or by keys, until a piece is melted" {
  set_time_limit(120s)
  tab = open_scene("The raft")
  for _ in 0..13 {
    tab.click("Split")
    wait(1s)
  }

  expect tab.count(css(".floe")) == 14
  stroke = [(0.0, -4.0), (2.0, -4.0), (2.0, -3.0), (0.0, -3.0)]
  by_keys = each(false, true)
  if by_keys {
    for key in ["up", "space", "shift+right", "shift+up"] { tab.press(key) }
  } else {
    begin_drag(tab, stroke)
  }

  expect news(tab) == "The sea only holds 14 pieces of ice. Melt one first."
  expect tab.count(css(".sketch")) == 0
  if not by_keys { tab.pointer_up() }
  tab.click("Melt")
  use_tool(tab, "Draw", stroke)
  expect news(tab) == "You drew 3,668 kg of ice." and tab.count(css(".floe")) == 14
}
