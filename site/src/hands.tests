// Steps for the page tests. Spots are in meters, and assume the usual window, which has 50 pixels
// to each.
import test_tabs { BrowserTab, css, open_blank_tab, wait }

pub fn open_page(width: Int = 1200, height: Int = 850, has_touch: Bool = false) -> BrowserTab {
  tab = open_blank_tab()
  if has_touch { tab.add_touch_screen() }
  tab.resize(width, height)
  tab.visit("/")
  tab.set_frame_rate(10)
  tab
}

pub fn open_scene(title: Str) -> BrowserTab {
  tab = open_page()
  tab.click(title)
  tab
}

// The scene is opened after the pause, so it hasn't moved at all.
pub fn open_paused(title: Str) -> BrowserTab {
  tab = open_page()
  tab.click("Pause")
  tab.click(title)
  tab
}

pub fn press_times(tab: BrowserTab, key: Str, times: Int) {
  for _ in 0..times { tab.press(key) }
}

pub fn time_shown(tab: BrowserTab) -> Text { tab.texts(css(".time span")).join("") }

pub fn go_back(tab: BrowserTab, tenths: Int) { tab.type("Time", "{-tenths}") }

// Moves the slider to its far end, and returns what it reads there.
pub fn go_to_start(tab: BrowserTab) -> Text {
  tab.press_in("Time", "home")
  time_shown(tab)
}

pub fn point_to(tab: BrowserTab, x: F64, y: F64) {
  tab.point_at(css(".stage"), 600.0 + 50.0 * x, 357.0 + 50.0 * y)
}

// Presses at the first spot and moves through the rest, without letting go.
pub fn begin_drag(tab: BrowserTab, spots: [(F64, F64)]) {
  for at, (x, y) in spots {
    point_to(tab, x, y)
    if at == 0 { tab.pointer_down() }
  }
}

pub fn use_tool(tab: BrowserTab, tool: Str, spots: [(F64, F64)]) {
  tab.click(tool)
  begin_drag(tab, spots)
  tab.pointer_up()
}

// A block in the middle of the sea, about as deep as it will float.
pub fn block_corners(width: F64, height: F64) -> List<(F64, F64)> {
  (half, top) = (width / 2.0, -height / 10.0)
  [(-half, top), (half, top), (half, top + height), (-half, top + height)]
}

pub fn draw_block(tab: BrowserTab, width: F64, height: F64) {
  use_tool(tab, "Draw", block_corners(width, height))
}

// A piece of 11,004 kg on the left, and one of 33,012 kg.
pub fn make_two_pieces(tab: BrowserTab) {
  draw_block(tab, 8.0, 3.0)
  wait(2s)
  use_tool(tab, "Slice", [(-2.0, -1.0), (-2.0, 4.0)])
  expect news(tab) == "Sliced: 44,016 kg = 33,012 + 11,004."
}

// The ice, those aboard, the weight, the lift and the percentage that's under.
pub fn figures(tab: BrowserTab) -> List<Text> { tab.texts(css(".figures dd, .figures strong")) }

// The weight of the chosen piece, which tells it from the others.
pub fn figures_are_about(tab: BrowserTab) -> Text { figures(tab)[0] }

pub fn weight_aboard(tab: BrowserTab) -> Text { figures(tab)[1] }

// Each piece's outline, place and tilt, and each walrus's place and size, just as they're drawn.
pub fn picture(tab: BrowserTab) -> List<Text?> {
  var found = List<Text?>()
  for (thing, part, attribute) in [
    (".floe", ".face", "points"), (".floe", "", "transform"), (".walrus", "", "transform"),
  ] {
    for number in 1..=tab.count(css(thing)) {
      found.push(tab.attribute(css(":nth-child({number} of {thing}) {part}"), attribute))
    }
  }

  found
}

pub fn news(tab: BrowserTab) -> Text { tab.texts(css(".masthead [role=status]")).join("") }

// The middle of the one element that a selector matches.
pub fn center_of(tab: BrowserTab, selector: Str) -> (F64, F64) {
  box = tab.bounding_box(css(selector))
  ((box.x + box.width / 2.0 - 600.0) / 50.0, (box.y + box.height / 2.0 - 357.0) / 50.0)
}
