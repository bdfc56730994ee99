import test_tabs { css, wait }
import ../hands {
  begin_drag, center_of, draw_block, figures, figures_are_about, open_scene, point_to, use_tool,
}

with test_tabs

test "at rest, the lift is the weight of the ice and whoever is aboard" {
  set_time_limit(120s)
  tab = open_scene("Open water")
  expect figures(tab) == []
  draw_block(tab, 8.0, 2.0)
  wait(25s)
  expect figures(tab) == ["29,344 kg", "0 kg", "29,344 kg", "29,344 kg", "89.5%"]

  // One lands on the ice, and the other is still in the air.
  use_tool(tab, "Drop", [(0.0, -2.0)])
  begin_drag(tab, [(2.0, -4.0)])
  wait(30s)
  expect figures(tab) == ["29,344 kg", "1,500 kg", "30,844 kg", "30,844 kg", "94.0%"]
  expect tab.is_visible("1 walrus aboard")
}

test "ice that's held under has the lift of all of it, and in the air it has none" {
  tab = open_scene("Open water")
  draw_block(tab, 4.0, 1.0)
  tab.click("Push")
  begin_drag(tab, [(0.0, 0.4), (0.0, 4.0)])
  wait(3s)
  expect figures(tab) == ["7,336 kg", "0 kg", "7,336 kg", "8,200 kg", "100.0%"]
  expect tab.count(css(".forces .lift")) == 1
  point_to(tab, 0.0, -4.0)
  wait(3s)
  expect figures(tab)[3..] == ["0 kg", "0.0%"] and tab.count(css(".forces .lift")) == 0
}

test "the arrows start at the middle of the ice and of its wet part" {
  set_time_limit(120s)
  tab = open_scene("Open water")
  draw_block(tab, 8.0, 4.0)
  wait(25s)
  draft = 4.0 * 917.0 / 1025.0
  expect center_of(tab, ".forces .weight circle").1.is_near(draft - 2.0, 0.02)
  expect center_of(tab, ".forces .lift circle").1.is_near(draft / 2.0, 0.02)
  expect tab.bounding_box(css(".displaced")).height.is_near(50.0 * draft, 1.0)
  expect center_of(tab, ".forces .weight path").1.is_near(draft - 2.0 + 0.85, 0.05)
  expect center_of(tab, ".forces .lift path").1.is_near(draft / 2.0 - 0.85, 0.05)
  tab.click("Physics")
  expect tab.count(css(".forces, .figures")) == 0
}

test "the figures follow the heaviest piece, until another is touched" {
  tab = open_scene("Open water")
  draw_block(tab, 8.0, 2.0)
  use_tool(tab, "Slice", [(2.0, -1.0), (2.0, 3.0)])
  expect figures_are_about(tab) == "22,008 kg"
  use_tool(tab, "Push", [(3.2, 1.0)])
  expect figures_are_about(tab) == "7,336 kg"
}
