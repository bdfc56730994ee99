import test_tabs { css, open_tab }

with test_tabs

test "a scene replaces what was in the sea" {
  tab = open_tab("/")
  expect tab.count(css(".floe")) == 1
  tab.click("Open water")
  expect tab.count(css(".floe")) == 0
  expect tab.is_visible("Draw any outline you like, and see which way up it floats.")
}

test "the controls fit the window, and don't cover each other" {
  (width, height) = each((360, 700), (721, 900), (844, 390), (1001, 700))
  tab = open_tab("/")
  tab.resize(width, height)
  boxes = tab.bounding_boxes(
    css(".actions button, .dock button, .masthead p, .masthead nav button:first-child")
  )
  for at, box in boxes {
    expect box.x >= 0.0 and box.x + box.width <= F64(width) and box.y + box.height <= F64(height)
    expect not boxes[..at].any(other => other.overlaps(box))
  }
}

test "random clicks and keys break nothing" {
  set_time_limit(120s)
  tab = open_tab("/")
  tab.set_frame_rate(4)
  tab.run_random_steps(60)
}
