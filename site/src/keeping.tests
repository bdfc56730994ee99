import clock { FakeRandom }
import test_tabs { BrowserTab, becomes_true, css, wait }
import ./hands {
  begin_drag, center_of, draw_block, figures_are_about, go_back, make_two_pieces, news, open_page,
  open_scene, picture, use_tool,
}
import ./rules/polygon { point, rectangle, turn }

with test_tabs

fn reload(tab: BrowserTab) {
  tab.reload()
  tab.set_frame_rate(10)
}

// The smaller of the two pieces topples late, and then rocks for a long while.
fn let_settle(tab: BrowserTab) {
  for _ in 0..20 {
    before = picture(tab)
    wait(10s)
    if picture(tab) == before { return }
  }

  panic("the sea never settled")
}

test "two pieces, a cow and the choice of piece outlast a reload, and so does an empty sea" {
  set_time_limit(5m)
  tab = open_scene("Open water")
  make_two_pieces(tab)
  tab.click("A cow")
  use_tool(tab, "Drop", [(1.0, -2.0)])
  use_tool(tab, "Push", [(-3.0, 1.0)])
  let_settle(tab)
  before = picture(tab)
  reload(tab)
  expect picture(tab) == before and tab.count(css(".walrus.riding")) == 1
  expect figures_are_about(tab) == "11,004 kg" and news(tab) == "Here's your sea, as you left it."
  expect tab.is_disabled("Undo") and tab.is_disabled("Redo")
  use_tool(tab, "Push", [(center_of(tab, ".walrus").0, 1.5)])
  expect tab.texts(css(".figures dd")) == ["33,012 kg", "900 kg", "33,912 kg", "33,912 kg"]
  for button in ["Melt", "Melt", "Shoo"] { tab.click(button) }
  reload(tab)
  expect tab.count(css(".floe, .walrus")) == 0 and news(tab) == "Here's your sea, as you left it."
}

test "a first visit opens the first scene, and a scene's button gives a fresh one" {
  tab = open_page()
  expect news(tab) == "This berg is happy with two walruses aboard. Call one more."
  tab.click("Split")
  reload(tab)
  expect tab.count(css(".floe")) == 2
  tab.click("The late arrival")
  expect tab.count(css(".floe")) == 1 and figures_are_about(tab) == "85,372 kg"
}

test "each step, Undo and Redo is kept at once" {
  set_time_limit(120s)
  buttons = ["Call a walrus", "Split", "Melt", "Shoo", "The postcard", "Undo", "Redo"]
  tab = open_scene("The raft")
  for button in buttons[..each(1..=buttons.size)] { tab.click(button) }
  before = picture(tab)
  reload(tab)
  expect picture(tab) == before
}

// Returns all that the sea shows in the next two seconds, and checks that it moves in that time.
fn pictures_as_it_moves(tab: BrowserTab) -> List<List<Text?>> {
  var pictures = List<List<Text?>>()
  for _ in 0..20 {
    wait(100ms)
    pictures.push(picture(tab))
  }

  expect pictures[0] != pictures[19]
  pictures
}

test "movement is kept within two seconds, even by a tab that's only been reloaded" {
  tab = open_scene("The postcard")
  for _ in 0..2 {
    wait(3s)
    lately = pictures_as_it_moves(tab)
    reload(tab)
    expect lately.has(picture(tab))
  }
}

test "a reload lets go of what was held, and drops an unfinished stroke" {
  set_time_limit(120s)
  tab = open_scene("Open water")
  draw_block(tab, 8.0, 3.0)
  tool = each("Draw", "Push", "Drop")
  tab.click(tool)
  begin_drag(tab, [(0.0, 1.2), (3.0, -3.0), (0.0, -3.0)])
  wait(3s)
  reload(tab)
  expect tab.count(css(".sketch, .hold")) == 0 and tab.count(css(".floe")) == 1
  wait(5s)
  expect center_of(tab, ".face").1 > 0.0
  expect tab.count(css(".walrus.riding")) == if tool == "Drop" { 1 } else { 0 }
}

test "a sea that's brought back to a narrower window drifts into sight" {
  set_time_limit(120s)
  wide = open_scene("Open water")
  use_tool(wide, "Draw", [(8.0, -0.1), (11.0, -0.1), (11.0, 0.9), (8.0, 0.9)])
  wide.close()
  tab = open_page(width: 650)
  wait(15s)
  box = tab.bounding_box(css(".face"))
  expect box.x >= 0.0 and box.x + box.width <= 655.0 and box.width < 160.0
}

// Fourteen stars, each with as many corners as a drawing can have, and twelve walruses.
fn fullest_sea() -> Sea {
  var full = Sea(12.0)
  for number in 0..14 {
    center = point(F64(number % 7) * 3.2 - 9.6, F64(number / 7) * 3.2)
    full.add_ice(List.filled_by(48, at => {
      center + turn((7.5 * F64(at)).to_radians()) * (if at % 2 == 0 { 1.5 } else { 1.2 })
    }))
  }

  for number in 0..12 { full.add_walrus(:calf, point(F64(number) * 1.6 - 9.6, -3.0)) }
  for _ in 0..60 { full.step() }
  full
}

test "the fullest sea goes through the browser and back, without the least change" {
  set_time_limit(120s)
  full = fullest_sea().kept()
  tab = open_page()
  tab.store(:local, key, json.encode(Kept { tab: "another", sea: full }))
  reload(tab)
  expect tab.count(css(".floe")) == 14 and tab.count(css(".walrus")) == 12
  tab.click("Physics")
  kept = decode(tab.stored(:local, key)) else panic("the sea is kept")
  expect kept.tab != "another" and kept.sea == full
}

test "one stroke that fills the sea adds up in pounds, and leaves all twelve walruses aboard" {
  set_time_limit(120s)
  var row = Sea(12.0)
  for number in 0..7 {
    row.add_ice(rectangle(F64(number) * 3.2 - 11.0, -0.3, 3.0, 2.9))
  }

  for number in 0..12 { row.add_walrus(:calf, point(F64(number) * 1.6 - 10.3, -0.4)) }
  for _ in 0..20 { row.step() }
  tab = open_page()
  tab.store(:local, key, json.encode(Kept { tab: "another", sea: row.kept() }))
  reload(tab)
  for button in ["Pause", "Units"] { tab.click(button) }
  use_tool(tab, "Slice", [(-11.8, 1.0), (11.8, 1.0)])
  sums = news(tab).replace(",", "").replace(".", "").split_text(" and ").list()
  expect sums.size == 7
  for sum in sums {
    numbers = sum.words().list().filter_map(word => word.to_int())
    expect numbers.size == 3 and numbers[0] == 35_177 and numbers[1] + numbers[2] == 35_177
  }

  kept = decode(tab.stored(:local, key))?.sea.sea(12.0) else panic("the sea is kept")
  expect kept.floes.size == 14 and kept.floes.sum(ice => kept.loads_on(ice).size) == 12
}

test "none of a damaged sea is used, and the news says so" {
  set_time_limit(120s)
  tab = open_scene("Open water")
  draw_block(tab, 8.0, 3.0)
  text = tab.stored(:local, key) else panic("the block is kept")
  tab.store(
    :local,
    key,
    each(text.first_bytes(text.size / 2), text.replace(`"weight":44016`, `"weight":1`), "", "null"),
  )
  reload(tab)
  expect news(tab) == "Your last sea couldn't be brought back."
  expect tab.count(css(".floe")) == 1 and figures_are_about(tab) == "85,372 kg"
}

test "if the browser won't keep anything, the page works and says so once" {
  tab = open_page()
  tab.set_storage_full(true)
  tab.click("The postcard")
  tab.click("Split")
  expect tab.texts(css("[role=alert]"))
    == ["This browser won't keep your sea, so it will be lost when you leave."]
  expect news(tab).starts_with("Sliced: ") and tab.count(css(".floe")) == 2
  expect becomes_true(15s, () => tab.count(css(".unkept")) == 0)
  tab.click("Undo")
  wait(3s)
  expect tab.count(css(".unkept")) == 0 and tab.count(css(".floe")) == 1
}

test "the units outlast a reload, and so does the sea" {
  tab = open_scene("Open water")
  draw_block(tab, 8.0, 3.0)
  for weight in ["97,039 lb", "44,016 kg"] {
    tab.press("u")
    reload(tab)
    expect tab.count(css(".floe")) == 1 and figures_are_about(tab) == weight
  }
}

test "units that are missing or can't be read are kilograms, and cost nothing of the sea" {
  set_time_limit(120s)
  tab = open_scene("Open water")
  draw_block(tab, 8.0, 3.0)
  tab.press("u")
  damaged: Str? = each(none, some(""), some("stones"), some("poun"), some("null"))
  tab.store(:local, units_key, damaged)
  reload(tab)
  expect figures_are_about(tab) == "44,016 kg" and news(tab) == "Here's your sea, as you left it."
  tab.press("u")
  reload(tab)
  expect figures_are_about(tab) == "97,039 lb"
}

test "the units still switch if the browser won't keep anything" {
  tab = open_page()
  tab.set_storage_full(true)
  for weight in ["188,213 lb", "85,372 kg", "188,213 lb"] {
    tab.press("u")
    wait(2s)
    expect figures_are_about(tab) == weight and tab.count(css("[role=alert]")) == 1
  }
}

test "each tab keeps its own units, and the last switch is the one that's remembered" {
  set_time_limit(120s)
  (first, second) = (open_scene("The late arrival"), open_scene("The late arrival"))
  second.press("u")
  first.click("Dunk")
  wait(2s)
  expect figures_are_about(first) == "85,372 kg" and figures_are_about(second) == "188,213 lb"
  expect figures_are_about(open_page()) == "188,213 lb"
  for _ in 0..2 { first.press("u") }
  expect figures_are_about(open_page()) == "85,372 kg" and figures_are_about(second) == "188,213 lb"
}

test "an idle tab keeps its own sea, and doesn't overwrite the one that was last used" {
  set_time_limit(240s)
  first = open_scene("The raft")
  raft = figures_are_about(first)
  wait(2s)
  second = open_scene("Open water")
  draw_block(second, 8.0, 3.0)
  second.close()
  first.hide()
  first.show()
  first.resize(1100, 850)
  wait(1m)
  expect figures_are_about(first) == raft and first.count(css(".walrus")) == 6
  third = open_page()
  expect third.count(css(".floe, .walrus")) == 1 and figures_are_about(third) == "44,016 kg"
}

test "of two tabs that are both running, any use of one makes its sea the one that's kept" {
  set_time_limit(120s)
  (first, second) = (open_scene("The raft"), open_scene("The postcard"))
  wait(2s)
  match each(
    "Dunk",
    "Physics",
    "Units",
    "Slice",
    "A calf",
    "Pause",
    "Speed",
    "Back",
    "Time",
    "left",
    "space",
  ) {
    "Time" => go_back(first, 5)
    "left" => first.press("left")
    "space" => first.press_in(css(".stage"), "space")
    button => first.click(button)
  }

  wait(3s)
  expect second.count(css(".walrus")) == 0 and open_page().count(css(".walrus")) == 6
}

test "a tab's movement is still kept after a look at another tab, which wasn't used" {
  used = open_scene("The postcard")
  used.hide()
  idle = open_page()
  wait(2s)
  idle.close()
  used.show()
  wait(3s)
  lately = pictures_as_it_moves(used)
  reload(used)
  expect lately.has(picture(used))
}

// Of these, only `use` is a use of a tab. The number picks one of those that are open.
type Move = open | use(u8) | hide(u8) | show(u8) | close(u8)

// Generated seeds often repeat, which would give two tabs the same UUID, so Random is a fake.
test "whatever happens to the tabs, what's kept follows the one last used" (
  is_reloaded: Bool,
  moves: List<Move>,
) with Random = FakeRandom() {
  set_time_limit(5m)
  var tabs: List<BrowserTab> = [open_scene("The postcard")], last_used = 0

  // A tab that's been reloaded since is still the one that was last used.
  if is_reloaded { reload(tabs[0]) }
  wait(1500ms)
  for move in moves[..min(moves.size, 6)] {
    match move {
      :open => {
        tabs[last_used].hide()
        tabs.push(open_page())
      }
      :use(which) => {
        last_used = Int(which) % tabs.size
        tabs[last_used].show()
        tabs[last_used].click("Dunk")
      }
      :hide(which) => tabs[Int(which) % tabs.size].hide()
      :show(which) => tabs[Int(which) % tabs.size].show()
      :close(which) => {
        at = Int(which) % tabs.size
        if at == last_used { continue }
        tabs.remove(at).close()
        if at < last_used { last_used -= 1 }
      }
    }

    wait(1500ms)
  }

  tabs[last_used].show()
  wait(2s)
  lately = pictures_as_it_moves(tabs[last_used])
  expect lately.has(picture(open_page()))
}
