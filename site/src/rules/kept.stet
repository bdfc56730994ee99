// The form in which a sea is kept between visits, and the checks that it passes on its way back.
part of sea

// What's kept of a sea from one visit to the next. It may have been damaged in between.
pub data KeptSea {
  floes: List<KeptFloe>,
  walruses: List<KeptWalrus>,
  touched_id: Int?,
  next_id: Int,
}

pub fn Sea.kept(self) -> KeptSea {
  KeptSea {
    floes: @floes.map(ice => ice.kept()),
    walruses: @walruses.map(one => one.kept()),
    touched_id: @touched_id,
    next_id: @next_id,
  }
}

// This is none if any part of what was kept breaks the sea's rules.
pub fn KeptSea.sea(self, half_width: F64) -> Sea? {
  claim if result is some(found) {
    found.hand is :empty
      and identical(found.half_width, half_width)
      and every one in found.walruses { one.doing is not :held | :climbing(_) }
  }

  if @floes.size > most_floes or @walruses.size > most_walruses { return none }

  // Nobody makes this many things, and it leaves room to count on.
  if not (0 <= @next_id <= 1_000_000_000_000) { return none }
  if @touched_id is some(id) and id >= @next_id { return none }
  if not @floes.all(ice => 0 <= ice.id < @next_id and ice.is_sound()) { return none }
  if not @walruses.all(one => one.is_sound(@next_id)) { return none }
  if has_repeat(@floes.map(ice => ice.id)) or has_repeat(@walruses.map(one => one.id)) {
    return none
  }

  Sea {
    floes: @floes.map(ice => ice.floe()),
    walruses: @walruses.map(one => one.walrus()),
    half_width,
    touched_id: @touched_id,
    next_id: @next_id,
  }
}

fn has_repeat(ids: [Int]) -> Bool {
  claim result == any later in 0..ids.size {
    any earlier in 0..later { ids[earlier] == ids[later] }
  }

  for at, id in ids {
    if ids[..at].has(id) { return true }
  }

  false
}

// A sea that's brought back has just the ice and the walruses that it had, where they were.
pub proof fn comes_back_alike(left: Sea, half_width: F64) {
  claim if left.kept().sea(half_width) is some(found) {
    floe.lie_alike(found.floes, left.floes)
      and found.touched_id == left.touched_id
      and found.walruses.size == left.walruses.size
      and every at in 0..left.walruses.size {
        (now, was) = (found.walruses[at], left.walruses[at])
        now.id == was.id
          and now.kind == was.kind
          and if was.doing is :climbing(_) {
            now.doing is :swimming
          } else {
            identical(now.at, was.at) and identical(now.seat(), was.seat())
          }
      }
  }
}
