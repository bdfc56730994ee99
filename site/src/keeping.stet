// Keeps the sea and the units in the browser. A slot would share them between tabs, so this uses
// Storage itself.
import json { Json }
import page
import ./rules/sea { KeptSea, Sea }
import ./rules/units { Units }

const key = "sea"
const units_key = "units"

// With the tab's name in it, no two tabs write the same text, even if their seas are alike.
data Kept { tab: Text, stands_in_for: List<Text> = [], sea: KeptSea }
Kept is Json { is_saved = true }

var this_tab = page.uuid()

// What the browser held when this tab opened, or last wrote.
var known = Storage.get(:local, key)

// Until it's used, a tab only stands in for those whose sea it opened with, and gives way to them.
var stands_in_for: List<Text> = decode(@known).map(kept => kept.stands_in_for + [kept.tab]) else []

pub var has_failed = false

fn decode(text: Text?) -> Kept? { json.try_decode<Kept>(try text) }

pub fn has_any() -> Bool { @known is not none }

// This is none if nothing was kept, or it can't be read, or it breaks the sea's rules.
pub fn last_sea(half_width: F64) -> Sea? {
  kept = try decode(@known)
  kept.sea.sea(half_width)
}

// Call this only when the tab is used, since it takes the place of any other tab's sea.
pub fn keep(sea: Sea) {
  @stands_in_for.clear()
  write(sea)
}

// Keeps up with the sea's own movement, unless a tab that isn't its stand-in has written since.
pub fn keep_up(sea: Sea) {
  text = Storage.get(:local, key)
  if text == @known or (decode(text) is some(kept) and kept.stands_in_for.has(@this_tab)) {
    write(sea)
  }
}

fn write(sea: Sea) {
  text = json.encode(Kept { tab: @this_tab, stands_in_for: @stands_in_for, sea: sea.kept() })
  if Storage.set(:local, key, text) { @known = text } else { @has_failed = true }
}

pub fn last_units() -> Units {
  name = Storage.get(:local, units_key) else return :kilograms
  Units.from_name(name) else :kilograms
}

// If the browser won't keep anything, the warning about the sea says so.
pub fn keep_units(units: Units) { _ = Storage.set(:local, units_key, units.name) }
