import test_tabs { BrowserTab, css, wait }
import ./hands { news, open_scene }

with test_tabs

fn press_all(tab: BrowserTab, keys: [Str]) {
  for key in keys { tab.press(key) }
}

test "someone with only a keyboard can draw ice in open water" {
  tab = open_scene("Open water")
  press_all(tab, ["shift+up", "space", "shift+right", "shift+right", "shift+down"])
  press_all(tab, ["shift+left", "shift+left", "space"])
  expect news(tab) == "You drew 3,668 kg of ice."
}
