import test_tabs { becomes_true, css, open_tab, wait }

with test_tabs

test "the first screen does what it says: one more walrus turns the berg over" {
  set_time_limit(120s)
  tab = open_tab("/")
  tab.set_frame_rate(10)
  wait(8s)
  expect tab.count(css(".walrus.riding")) == 2 and tab.count(css(".cry")) == 0
  tab.click("Call a walrus")
  expect becomes_true(12s, () => tab.count(css(".walrus.riding")) == 3)
  expect becomes_true(15s, () => tab.texts(css(".cry")) == ["Over it goes!"])
  expect tab.count(css(".walrus.riding")) == 0
  wait(4s)
  expect tab.count(css(".cry")) == 0
}

test "there's no cry when Undo stands the berg up again" {
  set_time_limit(120s)
  tab = open_tab("/")
  tab.set_frame_rate(10)
  wait(3s)
  tab.click("Call a walrus")
  wait(45s)
  tab.click("Undo")
  wait(500ms)
  expect tab.count(css(".cry")) == 0
}

test "a cry is only about the sea that's showing, however the last one was left" {
  set_time_limit(5m)
  scene = each("The late arrival", "The postcard")
  tab = open_tab("/")
  tab.set_frame_rate(10)
  tab.click(scene)
  wait(2s)
  tab.click("Call a walrus")
  expect becomes_true(30s, () => tab.count(css(".cry")) == 1)
  wait(each(0s, 30s))
  tab.click(each("Undo", scene))

  // Neither berg can turn far in this time.
  for _ in 0..5 {
    wait(100ms)
    expect tab.count(css(".cry")) == 0
  }
}
