import test_tabs { css, open_tab }

with test_tabs

test "a scene replaces what was in the sea" {
  tab = open_tab("/")
  expect tab.count(css(".floe")) == 1
  tab.click("Open water")
  expect tab.count(css(".floe")) == 0
  expect tab.is_visible("Draw any outline you like, and see which way up it floats.")
}

test "random clicks and keys break nothing" {
  set_time_limit(120s)
  tab = open_tab("/")
  tab.set_frame_rate(4)
  tab.run_random_steps(60)
}
