// Looking at the past, and acting in it.
import test_tabs { BrowserTab, css, wait }
import ./hands {
  begin_drag, center_of, draw_block, figures_are_about, go_back, go_to_start, news, open_paused,
  open_scene, picture, press_times, time_shown, use_tool, weight_aboard,
}

with test_tabs

fn tilt(tab: BrowserTab) -> F64 {
  transform = tab.attribute(css(".floe"), "transform") else ""
  degrees = transform.cut_text("rotate(").1?.strip_suffix(")")
  (degrees?.to_float() else panic("the ice has no angle")).abs()
}

// Each walrus's size tells its kind.
fn herd(tab: BrowserTab) -> List<Text> {
  List.filled_by(tab.count(css(".walrus")), at => {
    transform = tab.attribute(css(":nth-child({at + 1} of .walrus)"), "transform") else ""
    if transform.contains(" 0.012)") {
      "calf"
    } else if transform.contains(" 0.017)") {
      "cow"
    } else {
      "bull"
    }
  })
}

fn capsize_the_late_arrival() -> BrowserTab {
  tab = open_scene("The late arrival")
  wait(15s)
  tab.click("Call a walrus")
  wait(30s)
  expect tilt(tab) > 60.0
  tab
}

// What's shown at the end of each second.
fn shown_each_second(tab: BrowserTab, seconds: Int) -> List<(List<Text?>, List<Text>)> {
  List.filled_by(seconds, _ => {
    wait(1s)
    (picture(tab), tab.texts(css(".figures dd, .complaint, .cry")))
  })
}

test "the late arrival goes over again just as before, and then the sea carries on" {
  set_time_limit(5m)
  tab = open_scene("The late arrival")
  wait(15s)
  with_two_cows = tab.attribute(css(".laden"), "points")
  tab.click("Call a walrus")
  wait(8s)
  first_time = shown_each_second(tab, 22)
  expect tilt(tab) > 60.0 and first_time.any(seen => seen.1.has("Over it goes!"))
  expect tab.attribute(css(".laden"), "points") != with_two_cows
  go_back(tab, 320)
  expect time_shown(tab) == "32.0 s ago" and tilt(tab) < 10.0
  expect weight_aboard(tab) == "1,800 kg" and herd(tab) == ["cow", "cow"]
  wait(400ms)
  expect tab.attribute(css(".laden"), "points") == with_two_cows
  go_back(tab, 220)
  expect time_shown(tab) == "22.0 s ago" and weight_aboard(tab) == "3,300 kg"
  tab.click("Play")
  expect shown_each_second(tab, 22) == first_time and time_shown(tab) == "Now"
  wait(1s)
  expect time_shown(tab) == "Now" and picture(tab) != first_time[21].0
}

test "a calf that's called in the past takes the bull's place, until it's undone" {
  set_time_limit(5m)
  tab = capsize_the_late_arrival()
  left = picture(tab)
  go_back(tab, 320)
  tab.click("A calf")
  tab.click("Call a walrus")
  expect time_shown(tab) == "Now" and herd(tab) == ["cow", "cow", "calf"]
  tab.click("Play")
  wait(8s)
  expect weight_aboard(tab) == "2,200 kg"
  tab.click("Undo")
  expect picture(tab) == left and herd(tab) == ["cow", "cow", "bull"]
}

// The block was whole until three seconds ago, and its smaller piece is chosen.
fn slice_the_block_lately() -> BrowserTab {
  tab = open_scene("Open water")
  draw_block(tab, 8.0, 3.0)
  wait(10s)
  use_tool(tab, "Slice", [(-2.0, -1.0), (-2.0, 4.0)])
  use_tool(tab, "Push", [(-3.0, 1.0)])
  wait(3s)
  tab
}

test "a slice that's refused in the past drops nothing, and a dunk there is one step" {
  set_time_limit(120s)
  tab = slice_the_block_lately()
  go_back(tab, 50)
  expect tab.count(css(".floe")) == 1 and figures_are_about(tab) == "44,016 kg"
  use_tool(tab, "Slice", [(-3.0, -3.0), (3.0, -2.0)])
  expect news(tab).starts_with("Nothing came off.") and time_shown(tab) == "5.0 s ago"
  go_back(tab, 0)
  expect figures_are_about(tab) == "11,004 kg"
  go_back(tab, 50)
  tab.click("Dunk")
  expect time_shown(tab) == "Now" and tab.count(css(".floe")) == 1
  expect figures_are_about(tab) == "44,016 kg"
  tab.click("Undo")
  expect tab.count(css(".floe")) == 2 and figures_are_about(tab) == "11,004 kg"
}

test "the browser keeps the present, and a visit opens playing at 1× with an empty record" {
  set_time_limit(120s)
  tab = slice_the_block_lately()
  latest = picture(tab)
  press_times(tab, "f", 2)
  go_back(tab, 50)
  wait(5s)
  expect tab.count(css(".floe")) == 1
  tab.reload()
  tab.set_frame_rate(10)
  expect picture(tab) == latest and tab.is_visible("Pause") and tab.texts(css("#speed")) == ["1×"]
  wait(1s)
  expect go_to_start(tab) is "0.9 s ago" | "1.0 s ago" and tab.count(css(".floe")) == 2
}

// The raft was split half a second ago, and the time shown is a second ago.
fn look_before_a_split() -> (BrowserTab, List<Text?>) {
  tab = open_paused("The raft")
  press_times(tab, ".", 10)
  tab.click("Split")
  press_times(tab, ".", 5)
  latest = picture(tab)
  go_back(tab, 10)
  (tab, latest)
}

test "every act in the past is one step from the moment shown" {
  set_time_limit(5m)
  (tab, latest) = look_before_a_split()
  (act, pieces, walruses) = each(
    ("Draw", 2, 6),
    ("Slice", 2, 6),
    ("Drop", 1, 7),
    ("Push", 1, 6),
    ("Dunk", 1, 6),
    ("Roll", 1, 6),
    ("Split", 2, 6),
    ("Melt", 0, 6),
    ("Call a walrus", 1, 7),
    ("Shoo", 1, 0),
  )
  match act {
    "Draw" => use_tool(tab, "Draw", [(7.0, -3.0), (9.0, -3.0), (9.0, -1.0)])
    "Slice" => use_tool(tab, "Slice", [(3.0, -2.0), (3.0, 6.0)])
    "Drop" => use_tool(tab, "Drop", [(3.0, -2.0)])
    "Push" => {
      tab.click("Play")
      use_tool(tab, "Push", [(0.0, 2.0)])
    }
    button => tab.click(button)
  }

  expect time_shown(tab) == "Now"
  expect tab.count(css(".floe")) == pieces and tab.count(css(".walrus")) == walruses
  expect go_to_start(tab) == if act is "Draw" | "Melt" { "Now" } else { "0.5 s ago" }
  tab.click("Undo")
  expect picture(tab) == latest
}

// There's a call to redo, and the time shown is half a second ago.
fn look_back_with_a_step_to_redo() -> (BrowserTab, List<Text?>) {
  tab = open_paused("The raft")
  for button in ["Call a walrus", "Undo"] { tab.click(button) }
  press_times(tab, ".", 10)
  latest = picture(tab)
  go_back(tab, 5)
  (tab, latest)
}

test "a roll in the past ends the chance to redo" {
  (tab, _) = look_back_with_a_step_to_redo()
  expect tab.is_enabled("Redo")
  tab.click("Roll")
  expect tab.is_disabled("Redo")
}

test "what's refused, abandoned, only chosen or pressed on nothing drops no moments" {
  set_time_limit(5m)
  (tab, latest) = look_back_with_a_step_to_redo()
  match each("crumb", "abandon", "choose", "miss") {
    "crumb" => use_tool(tab, "Draw", [(8.0, -2.0)])
    "abandon" => {
      begin_drag(tab, [(7.0, -3.0), (9.0, -3.0), (9.0, -1.0)])
      tab.press("escape")
      tab.pointer_up()
    }
    "choose" => use_tool(tab, "Push", [(0.0, 2.0), (2.0, -2.0)])
    else => {
      tab.click("Play")
      use_tool(tab, "Push", [(8.0, -3.0), (0.0, 2.0)])
    }
  }

  expect time_shown(tab) == "0.5 s ago" and tab.is_enabled("Redo")
  go_back(tab, 0)
  expect picture(tab) == latest
}

test "a dunk that does nothing to deep ice drops no moments" {
  tab = open_paused("Open water")
  use_tool(tab, "Draw", [(-2.0, 3.0), (2.0, 3.0), (2.0, 4.0), (-2.0, 4.0)])
  press_times(tab, ".", 5)
  go_back(tab, 3)
  tab.click("Dunk")
  expect time_shown(tab) == "0.3 s ago"
}

test "ice that was held at the moment acted on is let go" {
  set_time_limit(120s)
  tab = open_scene("Open water")
  draw_block(tab, 5.0, 2.0)
  tab.click("Push")
  begin_drag(tab, [(0.0, 0.8), (0.0, -3.0)])
  wait(3s)
  tab.pointer_up()
  wait(1s)
  go_back(tab, 20)
  expect center_of(tab, ".face").1 < -2.0 and tab.count(css(".past-hold")) == 1
  for button in ["Call a walrus", "Play"] { tab.click(button) }
  wait(2s)
  expect center_of(tab, ".face").1 > 0.0 and tab.count(css(".hold, .past-hold")) == 0
}

test "Undo, Redo and the scenes work from the present, whatever is shown" {
  set_time_limit(120s)
  (tab, latest) = look_back_with_a_step_to_redo()
  (there, back) = each(("Undo", "Redo"), ("Redo", "Undo"), ("The postcard", "Undo"))
  tab.click(there)
  expect time_shown(tab) == "Now" and picture(tab) != latest
  tab.click(back)
  expect picture(tab) == latest
}

test "the past has what the walruses said then, and the chart for the ice as it was" {
  set_time_limit(120s)
  tab = open_scene("Open water")
  draw_block(tab, 2.0, 1.0)
  tab.click("Call a walrus")
  wait(10s)
  chart = tab.attribute(css(".bare"), "points")
  for button in ["Shoo", "Split"] { tab.click(button) }
  wait(1s)
  expect tab.count(css(".complaint")) == 0 and tab.attribute(css(".bare"), "points") != chart
  go_back(tab, 15)
  expect tab.texts(css(".complaint")) == ["No room!"] and tab.is_enabled("Shoo")
  expect tab.attribute(css(".bare"), "points") == chart
}
