import test_tabs { BrowserTab, css, wait }
import ../hands { draw_block, open_scene, use_tool }

with test_tabs

fn dot(tab: BrowserTab, name: Str) -> F64 {
  (tab.attribute(css(".now"), name) else "").to_float() else panic("the dot has no {name}")
}

test "a slab floats two ways, and the dot rests in the middle valley" {
  tab = open_scene("Open water")
  draw_block(tab, 8.0, 2.0)
  wait(1s)
  expect tab.texts(css(".chart h2")) == ["2 ways to float"] and tab.count(css(".valley")) == 2
  expect dot(tab, "cx").is_near(124.0, 0.5) and dot(tab, "cy").is_near(62.0, 0.5)
}

test "a walrus takes away one of a narrow block's four ways, until it leaves" {
  tab = open_scene("Open water")
  draw_block(tab, 4.6, 6.0)
  wait(1s)
  ways = tab.texts(css(".chart h2"))
  expect tab.attribute(css(".bare"), "points") == tab.attribute(css(".laden"), "points")
  use_tool(tab, "Drop", [(0.0, -1.5)])
  wait(2s)
  expect ways == ["4 ways to float"] and tab.texts(css(".chart h2")) == ["3 ways to float"]
  expect tab.attribute(css(".bare"), "points") != tab.attribute(css(".laden"), "points")
  tab.click("Shoo")
  wait(1s)
  expect tab.texts(css(".chart h2")) == ways
}

test "the chart follows a change of scene" {
  tab = open_scene("The late arrival")
  before = tab.attribute(css(".bare"), "points")
  tab.click("The postcard")
  expect tab.attribute(css(".bare"), "points") != before
}

test "the dot climbs to the right as the ice is rolled clockwise" {
  tab = open_scene("Open water")
  draw_block(tab, 8.0, 2.0)
  tab.click("Roll")
  wait(500ms)
  expect 134.0 < dot(tab, "cx") < 160.0 and dot(tab, "cy") < 58.0
}
