// Weights in kilograms and in pounds, wherever the page shows them.
import test_tabs { BrowserTab, css, wait }
import ./hands {
  begin_drag, draw_block, figures, figures_are_about, go_back, go_to_start, news, open_page,
  open_paused, open_scene, picture, time_shown, use_tool,
}

with test_tabs

fn units_shown(tab: BrowserTab) -> Text { tab.texts(css("#units")).join("") }

fn open_in_pounds() -> BrowserTab {
  tab = open_scene("Open water")
  tab.press("u")
  tab
}

test "the figures and the news that's showing switch to pounds, and back" {
  tab = open_paused("Open water")
  use_tool(tab, "Draw", [(-4.0, -1.5), (4.0, -1.5), (4.0, 1.5), (-4.0, 1.5)])
  expect units_shown(tab) == "kg"
  tab.press("u")
  expect units_shown(tab) == "lb" and news(tab) == "You drew 97,039 lb of ice."
  expect figures(tab) == ["97,039 lb", "0 lb", "97,039 lb", "54,234 lb", "50.0%"]
  expect not tab.has_text(css("body"), "kg")
  tab.click("Units")
  expect units_shown(tab) == "kg" and news(tab) == "You drew 44,016 kg of ice."
  expect figures(tab) == ["44,016 kg", "0 kg", "44,016 kg", "24,600 kg", "50.0%"]
}

test "a slice and a melt are told in pounds, which Undo, Redo and the scenes leave on" {
  tab = open_in_pounds()
  draw_block(tab, 8.0, 3.0)
  wait(2s)
  use_tool(tab, "Slice", [(-2.0, -1.0), (-2.0, 4.0)])
  expect news(tab) == "Sliced: 97,039 lb = 72,779 + 24,260."
  tab.click("Melt")
  expect news(tab) == "72,779 lb of ice melted away."
  tab.click("Undo")
  expect tab.count(css(".floe")) == 2 and figures_are_about(tab) == "72,779 lb"
  for button in ["Redo", "The raft", "Undo"] { tab.click(button) }
  expect figures_are_about(tab) == "24,260 lb"
}

test "equal halves of an odd number of pounds still add up" {
  tab = open_in_pounds()
  draw_block(tab, 8.0, 3.0)
  tab.click("Split")
  expect news(tab) == "Sliced: 97,039 lb = 48,520 + 48,519."
  tab.press("u")
  expect news(tab) == "Sliced: 44,016 kg = 22,008 + 22,008."
}

test "walruses are weighed in pounds, on their buttons and in the news" {
  tab = open_in_pounds()
  expect tab.texts(css(".kinds small")) == ["882 lb", "1,984 lb", "3,307 lb"]
  tab.click("Call a walrus")
  expect news(tab) == "Here comes a bull, all 3,307 lb of it."
  tab.click("A calf")
  use_tool(tab, "Drop", [(0.0, -2.0)])
  expect news(tab) == "Look out below for an 882 lb calf."
  tab.click("A cow")
  tab.press("u")
  expect news(tab) == "Look out below for a 400 kg calf."
  expect tab.texts(css(".kinds small")) == ["400 kg", "900 kg", "1,500 kg"]
}

test "the late arrival is weighed in pounds" {
  set_time_limit(120s)
  tab = open_in_pounds()
  tab.click("The late arrival")
  wait(15s)
  expect figures(tab)[..3] == ["188,213 lb", "3,968 lb", "192,181 lb"]
}

test "the help gives its weights in either unit and its lengths in meters, and lists the key" {
  (tab, ice, sea) = if each(false, true) {
    (open_in_pounds(), "2,022 lb", "2,260 lb")
  } else {
    (open_page(), "917 kg", "1,025 kg")
  }

  tab.click("How it works")
  expect tab.texts(css(".help li"))[0]
    == "Each outline is a slab 2 m thick. A cubic meter of ice weighs {ice} and one of sea weighs {sea}, so about nine tenths of it ends up under."
  expect tab.texts(css(".shortcuts > *")).has("Switch the units U")

  // A phone doesn't show the sheet of keys.
  tab.resize(390, 844)
  expect tab.is_visible("Units (U) switches the weights between kilograms and pounds.")
}

test "switching in the past is no act, and no step to undo" {
  set_time_limit(120s)
  tab = open_scene("Open water")
  draw_block(tab, 8.0, 3.0)
  for button in ["Call a walrus", "Undo"] { tab.click(button) }
  wait(10s)
  present = picture(tab)
  go_back(tab, 50)
  past = picture(tab)
  tab.press("u")
  expect time_shown(tab) == "5.0 s ago" and picture(tab) == past
  expect figures_are_about(tab) == "97,039 lb" and go_to_start(tab) == "10.0 s ago"
  tab.click("Redo")
  expect tab.count(css(".walrus")) == 1
  tab.click("Undo")
  expect picture(tab) == present
  tab.click("Undo")
  expect tab.count(css(".floe")) == 0 and units_shown(tab) == "lb"
}

test "switching doesn't drop a stroke that's under way" {
  tab = open_paused("Open water")
  begin_drag(tab, [(-4.0, -1.5), (4.0, -1.5), (4.0, 1.5), (-4.0, 1.5)])
  tab.press("u")
  tab.pointer_up()
  expect news(tab) == "You drew 97,039 lb of ice."
}
