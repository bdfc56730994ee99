// Whether everything can be seen and pressed, in a window of any size.
import test_tabs { BoundingBox, BrowserTab, css, open_tab, wait }
import ./hands { figures_are_about, news, open_page, use_tool }
import ./rules/scenes { Scene }

with test_tabs

// Says which matches aren't whole on the screen, or overlap another.
fn faults(tab: BrowserTab, width: Int, height: Int, selector: Str) -> List<Text> {
  boxes = tab.bounding_boxes(css(selector))
  var found = List<Text>()
  for at, box in boxes {
    BoundingBox { x, y, .. } = box
    name = "at {width} by {height}, what's at {x.to_fixed(0)}, {y.to_fixed(0)}"
    if x < 0.0 or y < 0.0 or x + box.width > F64(width) or y + box.height > F64(height) {
      found.push("{name} is cut off")
    }

    if boxes[..at].any(other => other.overlaps(box)) { found.push("{name} overlaps") }
  }

  found
}

// Checks that a box is within a phone's width, and clear of everything that a selector matches.
fn check_stands_clear(tab: BrowserTab, box: BoundingBox, selector: Str) {
  expect box.x >= 0.0 and box.x + box.width <= F64(phone_width)
  expect not tab.bounding_boxes(css(selector)).any(other => other.overlaps(box))
}

const phone_width = 390

// The row of scenes counts as one, since it may scroll.
const controls = ".masthead nav, .actions button, .dock button, .time input, .time span"

test "on a small phone, Physics can be read, switched to pounds and put away" {
  set_time_limit(120s)
  (width, height) = each((667, 331), (568, 320), (640, 360), (667, 375), (720, 560), (375, 553))
  tab = open_page(width: width, height: height, has_touch: true)
  tab.tap("Physics")
  expect faults(tab, width, height, "{controls}, .hint, .masthead p, .figures dl") == []
  expect figures_are_about(tab) == "85,372 kg"
    and tab.is_visible("↓ Weight")
    and tab.is_visible("↑ Lift")
  tab.tap("Units")
  expect figures_are_about(tab) == "188,213 lb"
  tab.tap("Physics")
  expect tab.count(css(".panel")) == 0
}

test "on a narrow phone, every control is whole, and the scenes and the help can be reached" {
  set_time_limit(120s)
  (width, height) = each((320, 568), (360, 640), (390, 844))
  tab = open_page(width: width, height: height, has_touch: true)
  expect faults(tab, width, height, controls) == []
  for scene in Scene.all {
    if scene == :open_sea { tab.scroll_by(css(".masthead nav"), 200.0, 0.0) }
    tab.tap(scene.title)
    expect news(tab) == scene.blurb
  }

  tab.tap("How it works")
  expect tab.is_visible("Back to the ice")
}

test "on a phone, the clock covers neither the first scene's berg nor any button" {
  set_time_limit(120s)
  tab = open_page(width: phone_width, height: each(664, 761, 844), has_touch: each(false, true))
  wait(8s)
  tab.click("Back")
  for box in tab.bounding_boxes(css(".clock, .time-frame strong")) {
    check_stands_clear(tab, box, ".face, .walrus, .masthead button, .actions button, .bar")
  }
}

test "on a phone, Units stands clear of every other button and of the news" {
  set_time_limit(120s)
  tab = open_page(width: phone_width, height: each(664, 844), has_touch: each(false, true))
  tab.click("Pause")
  for symbol in ["kg", "lb"] {
    expect tab.texts(css("#units")) == [symbol]
    BoundingBox { x, y, width, height } = tab.bounding_box("Units")
    around = BoundingBox { x: x - 3.0, y: y - 3.0, width: width + 6.0, height: height + 6.0 }
    check_stands_clear(tab, around, "button:not(.units), .masthead p, .time-frame strong")
    tab.click("Units")
  }
}

test "the first screen's controls fit a window that's resized, in either unit" {
  set_time_limit(120s)
  (width, height) = each((360, 700), (390, 664), (390, 844), (721, 900), (844, 390), (1001, 700))
  tab = open_tab("/")
  tab.resize(width, height)
  if each(false, true) { tab.click("Units") }
  selector = ".actions button, .dock button, .time, .masthead p, .masthead nav button:first-child"
  expect faults(tab, width, height, selector) == []
}

// These are the smallest sizes, and both sides of each one at which the layout changes.
const widths: List<Int> = [320, 389, 390, 567, 568, 720, 721, 1000, 1001, 1100, 1101, 1600]
const heights: List<Int> = [320, 553, 560, 561, 640, 641, 760, 761]

fn faults_in_any_window(tab: BrowserTab, selector: Str) -> List<Text> {
  var found = List<Text>()
  for width in widths {
    for height in heights {
      if width < 568 and height < 553 { continue }
      tab.resize(width, height)
      found.append(faults(tab, width, height, selector))
    }
  }

  found
}

test "in any window, nothing is cut off or lies over anything else" {
  set_time_limit(5m)
  tab = open_page(width: 800, height: 800, has_touch: each(false, true))

  // This shows the longest hint, label and scene's news.
  for button in ["Pause", "The raft", "Forward", "Back", "Push", "Units"] { tab.click(button) }
  shown = each("no cards", "cards", "cards, and the hint for keys")
  if shown != "no cards" { tab.click("Physics") }
  if shown == "cards, and the hint for keys" { tab.press("up") }
  selector = "{controls}, h1, .masthead p, .hint, .figures :is(h2, dl), .time-frame strong"
  expect faults_in_any_window(tab, selector) == []
}

test "the longest news leaves the controls and the figures in the clear" {
  set_time_limit(5m)
  tab = open_page(has_touch: true)
  tab.set_storage_full(true)
  for button in ["Pause", "Open water"] { tab.click(button) }
  for at in 0..7 {
    (top, bottom) = (-3.0 + F64(at), -2.2 + F64(at))
    use_tool(tab, "Draw", [(-5.0, top), (5.0, top), (5.0, bottom), (-5.0, bottom)])
  }

  use_tool(tab, "Slice", [(0.0, -3.5), (0.0, 5.0)])
  expect news(tab).size > 200 and tab.is_visible(css(".unkept"))
  expect faults_in_any_window(tab, "{controls}, .hint, .figures dl") == []
}

test "in the smallest windows, with the cards out, the pointer reaches every button and the sea" {
  set_time_limit(120s)
  (width, height) = each((320, 553), (568, 320))
  tab = open_page(width: width, height: height, has_touch: true)
  for button in ["Pause", "The raft", "Melt", "Undo", "Forward", "Physics"] { tab.tap(button) }
  for button in [
    "The raft", "Dunk", "Roll", "Split", "Melt", "Physics", "Units", "Undo", "Redo", "How it works",
    "Back", "Play", "Forward", "Speed", "Time", "Draw", "Push", "Slice", "Drop", "A calf", "A cow",
    "A bull", "Call a walrus", "Shoo",
  ] {
    // This fails if anything else is at that point.
    box = tab.bounding_box(button)
    tab.point_at(button, box.width / 2.0, box.height / 2.0)
  }

  tab.point_at(css(".stage"), F64(width) / 2.0, F64(height) * 0.42)
  tab.tap("How it works")
  expect faults(tab, width, height, ".help button") == []
}
