import test_tabs { BrowserTab, becomes_true, css, open_tab, wait }
import ./hands {
  begin_drag, block_corners, center_of, draw_block, figures, figures_are_about, news, open_page,
  open_paused, open_scene, use_tool,
}

with test_tabs

test "a called walrus of the chosen kind hauls out, and leaves when it's shooed" {
  tab = open_scene("Open water")
  expect tab.is_disabled("Shoo")
  draw_block(tab, 8.0, 3.0)
  tab.click("A cow")
  tab.click("Call a walrus")
  expect news(tab) == "Here comes a cow, all 900 kg of it."
  wait(10s)
  expect tab.count(css(".walrus.riding")) == 1
  tab.click("Shoo")
  expect tab.count(css(".walrus")) == 0
}

const peak: List<(F64, F64)> = [(0.0, -1.0), (6.0, 1.0), (6.0, 2.0), (-6.0, 2.0), (-6.0, 1.0)]
const gable: List<(F64, F64)> = [(-5.0, 1.0), (0.0, -1.5), (5.0, 1.0), (5.0, 3.0), (-5.0, 3.0)]

test "a walrus says why it won't climb, and thinks again when the ice is replaced" {
  set_time_limit(120s)
  (time, bergs): (Duration, List<(List<(F64, F64)>, Str)>) = each(
    (10s, [(block_corners(2.0, 1.0), "No room!")]),
    (12s, [(block_corners(12.0, 10.0), "Too high!")]),
    (12s, [(gable, "Too steep!")]),
    (8s, [(block_corners(14.0, 9.5), "Too high!"), (peak, "Too steep!")]),
  )
  tab = open_scene("Open water")
  for at, (corners, complaint) in bergs {
    if at > 0 { tab.click("Melt") }
    use_tool(tab, "Draw", corners)
    if at == 0 { tab.click("Call a walrus") }
    wait(time)
    expect tab.texts(css(".complaint")) == [complaint]
  }
}

test "a walrus hangs until it's dropped, and can be carried off again" {
  tab = open_scene("Open water")
  draw_block(tab, 8.0, 3.0)
  tab.click("Drop")
  begin_drag(tab, [(6.0, -2.0), (0.0, -3.0)])
  wait(2s)
  expect center_of(tab, ".walrus").1 < -2.5
  tab.pointer_up()
  wait(6s)
  expect tab.count(css(".walrus.riding")) == 1
  use_tool(tab, "Push", [center_of(tab, ".walrus"), (9.0, -1.0)])
  wait(1s)
  expect tab.count(css(".walrus.swimming")) == 1
}

test "a thirteenth walrus is refused" {
  tab = open_tab("/")
  tab.click("Open water")
  for _ in 0..13 { tab.click("Call a walrus") }
  expect tab.count(css(".walrus")) == 12
  expect news(tab) == "There are only 12 walruses in this bay, and they're all here."
}

test "beside a bull who lies across the end of a hump's top, a calf fits and a bull doesn't" {
  set_time_limit(240s)
  (newcomer, aboard, weight) =
    each(("A bull", "1 walrus aboard", "1,500 kg"), ("A calf", "2 walruses aboard", "1,900 kg"))
  tab = open_scene("Open water")
  use_tool(tab, "Draw", [
    (-1.3, -0.8), (1.3, -0.8), (6.0, 0.6), (6.0, 3.4), (-6.0, 3.4), (-6.0, 0.6),
  ])
  wait(10s)
  use_tool(tab, "Drop", [(1.5, -2.0)])
  wait(10s)
  tab.click(newcomer)
  tab.click("Call a walrus")
  wait(15s)
  expect figures(tab)[..2] == ["80,366 kg", weight] and tab.is_visible(aboard)
}

test "a bull climbs a flat top, though the drawing began and ended in the middle of it" {
  set_time_limit(120s)
  tab = open_scene("Open water")
  use_tool(tab, "Draw", [
    (0.0, -0.3), (2.0, -0.3), (2.0, 2.7), (-2.0, 2.7), (-2.0, -0.3), (0.0, -0.26),
  ])
  tab.click("Call a walrus")
  expect becomes_true(10s, () => tab.is_visible("1 walrus aboard"))
}

test "a second bull waits by a hump's top, says there's no room, and climbs once there is" {
  set_time_limit(240s)
  tab = open_scene("Open water")
  use_tool(tab, "Draw", [
    (-1.3, -0.8), (1.3, -0.8), (6.0, 0.6), (6.0, 3.4), (-6.0, 3.4), (-6.0, 0.6),
  ])
  tab.click("Call a walrus")
  expect becomes_true(15s, () => tab.count(css(".walrus.riding")) == 1)
  tab.click("Call a walrus")
  wait(12s)
  expect tab.texts(css(".complaint")) == ["No room!"]
  expect center_of(tab, ".walrus.swimming").0.abs().is_near(2.4, 0.5)
  expect figures(tab)[..2] == ["80,366 kg", "1,500 kg"]
  tab.click("Push")
  begin_drag(tab, [center_of(tab, ".walrus.riding"), (0.0, -4.0)])
  expect tab.count(css(".walrus.riding")) == 0
  expect becomes_true(10s, () => tab.count(css(".walrus.riding")) == 1)
}

test "a bull climbs ice whose ends are far outside the window" {
  set_time_limit(240s)
  tab = open_scene("Open water")
  draw_block(tab, 18.0, 3.0)
  tab.resize(390, 844)
  tab.click("Call a walrus")
  expect becomes_true(60s, () => tab.count(css(".walrus.riding")) == 1)
  expect figures(tab)[..3] == ["99,036 kg", "1,500 kg", "100,536 kg"]
  expect tab.is_visible("1 walrus aboard")
}

fn draw_gap(tab: BrowserTab, gap: F64, width: F64, top: F64, bottom: F64) {
  for left in [-gap / 2.0 - width, gap / 2.0] {
    use_tool(tab, "Draw", [
      (left, top),
      (left + width, top),
      (left + width, bottom),
      (left, bottom),
    ])
  }
}

test "a walrus who's dropped between two blocks climbs one of them" {
  set_time_limit(120s)
  (walrus, gap) = each(("A bull", 1.0), ("A cow", 0.6))
  tab = open_scene("Open water")
  draw_gap(tab, gap, 6.0, -0.3, 2.7)
  tab.click(walrus)
  use_tool(tab, "Drop", [(0.0, -2.0)])
  expect becomes_true(30s, () => tab.count(css(".walrus.riding")) == 1)
}

test "a bull who's dropped between two calves' blocks says there's no room" {
  set_time_limit(120s)
  tab = open_scene("Open water")
  draw_gap(tab, 0.6, 2.6, -0.2, 1.6)
  tab.click("A calf")
  for x in [-1.6, 1.6] { use_tool(tab, "Drop", [(x, -2.0)]) }
  wait(10s)
  tab.click("A bull")
  use_tool(tab, "Drop", [(0.0, -2.0)])
  expect becomes_true(30s, () => tab.texts(css(".complaint")) == ["No room!"])
  expect tab.count(css(".walrus.riding")) == 2 and tab.count(css(".walrus.swimming")) == 1
}

// Where each walrus is drawn, and 1 if it faces right or -1 if it faces left.
fn places_and_facings(tab: BrowserTab) -> List<(F64, F64, F64)> {
  List.filled_by(tab.count(css(".walrus")), at => {
    transform = tab.attribute(css(":nth-child({at + 1} of .walrus)"), "transform") else ""
    words = transform.replace("(", " ").replace(")", " ").replace(",", " ").words().list()
    [x, y, _, scale_across, _] = words.filter_map(word => word.to_float())
      else panic("a walrus has a place, a tilt and a scale")
    (x, y, scale_across.sign())
  })
}

test "called walruses start out of sight, on each side by turns, and each call is a step to undo" {
  tab = open_paused("Open water")
  for button in ["A calf", "Call a walrus"] { tab.click(button) }
  tab.press("w")
  tab.click("Call a walrus")
  left = (-13.0, 1.5, 1.0)
  right = (13.0, 1.5, -1.0)
  expect places_and_facings(tab) == [left, right, left]
  expect news(tab) == "Here comes a calf, all 400 kg of it."
  tab.click("Undo")
  expect places_and_facings(tab) == [left, right]
}

test "after a visit to another window, the sea holds the block and no other ice" {
  tab = open_scene("Open water")
  draw_block(tab, 8.0, 3.0)
  tab.hide()
  wait(5s)
  tab.show()
  wait(1s)
  expect tab.count(css(".floe")) == 1 and figures_are_about(tab) == "44,016 kg"
}

// What can happen to a tab while nobody is using it.
type Chance = hide | show | narrow | widen | go_offline | go_online | darken | pause

test "nothing that happens to the window changes the ice" {
  set_time_limit(120s)
  tab = open_scene("The raft")
  for button in ["Shoo", "Split", "Melt"] { tab.click(button) }
  weight = figures_are_about(tab)
  for chance in [each(Chance.all), each(Chance.all)] {
    match chance {
      :hide => tab.hide()
      :show => tab.show()
      :narrow => tab.resize(400, 850)
      :widen => tab.resize(1600, 850)
      :go_offline => tab.set_network(:offline)
      :go_online => tab.set_network(:ok)
      :darken => tab.set_dark_mode(true)
      :pause => wait(5s)
    }

    wait(200ms)
    expect tab.count(css(".floe")) == 1 and figures_are_about(tab) == weight
  }
}

test "Physics starts on in a window that's at least 900 wide, and resizing leaves it alone" {
  (width, later_width, is_on) = each((899, 1200, false), (900, 600, true))
  tab = open_page(width: width, height: 700)
  expect tab.is_visible(css(".figures")) == is_on
  tab.resize(later_width, 700)
  expect tab.is_visible(css(".figures")) == is_on
  expect tab.attribute("Physics", "aria-pressed") == "{is_on}"
}
