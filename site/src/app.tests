import test_tabs { BoundingBox, css, open_tab, wait }
import ./hands { open_page }

with test_tabs

test "a scene replaces what was in the sea" {
  tab = open_tab("/")
  expect tab.count(css(".floe")) == 1
  tab.click("Open water")
  expect tab.count(css(".floe")) == 0
  expect tab.is_visible("Draw any outline you like, and see which way up it floats.")
}

test "the controls fit the window, and don't cover each other" {
  set_time_limit(120s)
  (width, height) = each((360, 700), (390, 664), (390, 844), (721, 900), (844, 390), (1001, 700))
  tab = open_tab("/")
  tab.resize(width, height)
  if each(false, true) { tab.click("Units") }
  boxes = tab.bounding_boxes(
    css(".actions button, .dock button, .time, .masthead p, .masthead nav button:first-child")
  )
  for at, box in boxes {
    expect box.x >= 0.0 and box.x + box.width <= F64(width) and box.y + box.height <= F64(height)
    expect not boxes[..at].any(other => other.overlaps(box))
  }
}

test "on a phone, the clock covers neither the first scene's berg nor any button" {
  set_time_limit(120s)
  tab = open_page(width: 390, height: each(664, 761, 844), has_touch: each(false, true))
  wait(8s)
  tab.click("Back")
  for box in tab.bounding_boxes(css(".clock, .time-frame strong")) {
    expect box.x >= 0.0 and box.x + box.width <= 390.0
    others = tab.bounding_boxes(css(".face, .walrus, .masthead button, .actions button, .bar"))
    expect not others.any(other => other.overlaps(box))
  }
}

test "on a phone, Units stands clear of every other button and of the news" {
  set_time_limit(120s)
  tab = open_page(width: 390, height: each(664, 844), has_touch: each(false, true))
  tab.click("Pause")
  for symbol in ["kg", "lb"] {
    expect tab.texts(css("#units")) == [symbol]
    box = tab.bounding_box("Units")
    around = BoundingBox {
      x: box.x - 3.0,
      y: box.y - 3.0,
      width: box.width + 6.0,
      height: box.height + 6.0,
    }

    expect around.x >= 0.0 and around.x + around.width <= 390.0
    others = tab.bounding_boxes(css("button:not(.units), .masthead p, .time-frame strong"))
    expect not others.any(other => other.overlaps(around))
    tab.click("Units")
  }
}

test "random clicks and keys break nothing" {
  set_time_limit(120s)
  tab = open_tab("/")
  tab.set_frame_rate(4)
  tab.run_random_steps(60)
}
