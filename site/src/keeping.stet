// Keeps the sea in the browser. A slot would share it between tabs, so this uses Storage itself.
import json { Json }
import page
import ./rules/sea { KeptSea, Sea }

const key = "sea"

// With the tab's name in it, no two tabs write the same text, even if their seas are alike.
data Kept { tab: Text, sea: KeptSea }
Kept is Json { is_saved = true }

var this_tab = page.uuid()

// What the browser held when this tab opened, or last wrote.
var known = Storage.get(:local, key)

pub var has_failed = false

pub fn has_any() -> Bool { @known is not none }

// This is none if nothing was kept, or it can't be read, or it breaks the sea's rules.
pub fn last_sea(half_width: F64) -> Sea? {
  kept = try json.try_decode<Kept>(try @known)
  kept.sea.sea(half_width)
}

// Call this only when the tab is used, since it takes the place of any other tab's sea.
pub fn keep(sea: Sea) {
  text = json.encode(Kept { tab: @this_tab, sea: sea.kept() })
  if Storage.set(:local, key, text) { @known = text } else { @has_failed = true }
}

// Keeps up with the sea's own movement, unless another tab has written since this one did.
pub fn keep_up(sea: Sea) {
  if Storage.get(:local, key) == @known { keep(sea) }
}
