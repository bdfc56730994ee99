import test_tabs { becomes_true, css, open_tab, wait }
import ./hands { figures, news, open_scene, weight_aboard }

with test_tabs

test "a scene replaces what was in the sea" {
  tab = open_tab("/")
  expect tab.count(css(".floe")) == 1
  tab.click("Open water")
  expect tab.count(css(".floe")) == 0
  expect tab.is_visible("Draw any outline you like, and see which way up it floats.")
}

test "random clicks and keys break nothing" {
  set_time_limit(120s)
  tab = open_tab("/")
  tab.set_frame_rate(4)
  tab.run_random_steps(60)
}

test "README.md's example runs as shown" {
  set_time_limit(120s)
  tab = open_scene("The late arrival")
  wait(15s)
  expect figures(tab)[..3] == ["85,372 kg", "1,800 kg", "87,172 kg"]
  expect tab.is_visible("2 walruses aboard")
  tab.click("Call a walrus")
  expect news(tab) == "Here comes a bull, all 1,500 kg of it."
  expect becomes_true(15s, () => figures(tab)[1..3] == ["3,300 kg", "88,672 kg"])
  expect tab.is_visible("3 walruses aboard")
  expect becomes_true(20s, () => tab.texts(css(".cry")) == ["Over it goes!"])
  expect weight_aboard(tab) == "0 kg"
}
