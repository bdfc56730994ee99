import test_tabs { css, open_tab, wait }

with test_tabs

test "a scene replaces what was in the sea" {
  tab = open_tab("/")
  expect tab.count(css(".floe")) == 1
  tab.click("Open water")
  expect tab.count(css(".floe")) == 0
  expect tab.is_visible("Draw any outline you like, and see which way up it floats.")
}
