// Steps for the page tests, in meters. The window is sized for 50 pixels to each.
import test_tabs { BrowserTab, css, open_blank_tab }

pub fn open_scene(title: Str) -> BrowserTab {
  tab = open_blank_tab()
  tab.resize(1200, 850)
  tab.visit("/")
  tab.set_frame_rate(10)
  tab.click(title)
  tab
}

pub fn point_to(tab: BrowserTab, x: F64, y: F64) {
  tab.point_at(css(".stage"), 600.0 + 50.0 * x, 357.0 + 50.0 * y)
}

// Presses at the first spot and moves through the rest, without letting go.
pub fn begin_drag(tab: BrowserTab, spots: [(F64, F64)]) {
  for at, (x, y) in spots {
    point_to(tab, x, y)
    if at == 0 { tab.pointer_down() }
  }
}

pub fn use_tool(tab: BrowserTab, tool: Str, spots: [(F64, F64)]) {
  tab.click(tool)
  begin_drag(tab, spots)
  tab.pointer_up()
}

// Draws a block in the middle of the sea, about as deep as it will float.
pub fn draw_block(tab: BrowserTab, width: F64, height: F64) {
  (half, top) = (width / 2.0, -height / 10.0)
  use_tool(tab, "Draw", [(-half, top), (half, top), (half, top + height), (-half, top + height)])
}

pub fn news(tab: BrowserTab) -> Text { tab.texts(css(".masthead [role=status]")).join("") }

// The middle of the one element that a selector matches.
pub fn center_of(tab: BrowserTab, selector: Str) -> (F64, F64) {
  box = tab.bounding_box(css(selector))
  ((box.x + box.width / 2.0 - 600.0) / 50.0, (box.y + box.height / 2.0 - 357.0) / 50.0)
}
