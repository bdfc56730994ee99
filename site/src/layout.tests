// Whether everything can be seen and pressed, in a window of any size.
import test_tabs { BoundingBox, BrowserTab, css, open_blank_tab }
import ./hands { figures, news }
import ./rules/scenes { Scene }

with test_tabs

fn open_window(width: Int, height: Int, has_touch: Bool = true) -> BrowserTab {
  tab = open_blank_tab()
  if has_touch { tab.add_touch_screen() }
  tab.resize(width, height)
  tab.visit("/")
  tab.set_frame_rate(4)
  tab
}

// Says which matches aren't whole on the screen, or overlap another.
fn faults(tab: BrowserTab, width: Int, height: Int, selector: Str) -> List<Text> {
  boxes = tab.bounding_boxes(css(selector))
  var found = List<Text>()
  for at, box in boxes {
    BoundingBox { x, y, .. } = box
    name = "at {width} by {height}, what's at {x.to_fixed(0)}, {y.to_fixed(0)}"
    if x < 0.0 or y < 0.0 or x + box.width > F64(width) or y + box.height > F64(height) {
      found.push("{name} is cut off")
    }

    if boxes[..at].any(other => other.overlaps(box)) { found.push("{name} overlaps") }
  }

  found
}

// The row of scenes counts as one, since it may scroll.
const controls = ".masthead nav, .actions button, .dock button, .time input, .time span"

test "on a small phone, Physics can be read, switched to pounds and put away" {
  set_time_limit(120s)
  (width, height) = each((667, 331), (568, 320), (640, 360), (667, 375), (720, 560), (375, 553))
  tab = open_window(width, height)
  tab.tap("Physics")
  expect faults(tab, width, height, "{controls}, .hint, .masthead p, .figures dl") == []
  expect figures(tab)[0] == "85,372 kg" and tab.is_visible("↓ Weight") and tab.is_visible("↑ Lift")
  tab.tap("Units")
  expect figures(tab)[0] == "188,213 lb"
  tab.tap("Physics")
  expect tab.count(css(".panel")) == 0
}

test "on a narrow phone, every control is whole, and the scenes and the help can be reached" {
  set_time_limit(120s)
  (width, height) = each((320, 568), (360, 640), (390, 844))
  tab = open_window(width, height)
  expect faults(tab, width, height, controls) == []
  for scene in Scene.all {
    tab.tap(scene.title)
    expect news(tab) == scene.blurb
  }

  tab.tap("How it works")
  expect tab.is_visible("Back to the ice")
}
