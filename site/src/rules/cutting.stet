// What Slice and Split do to the sea. knife.stet works out the pieces of each floe.
part of sea

// What a stroke of the knife did to one floe.
pub data Cut { whole: Int, pieces: List<Int> }

// Cuts every floe that a stroke goes through.
pub fn Sea.slice(edit self, stroke: Segment) -> List<Cut> {
  // No ice is made or lost, and a slice that's refused changes nothing.
  claim total_weight(@floes) == total_weight(old @floes)
  claim if fails { identical(self, old self) }

  // The sum that's reported for each floe is right.
  claim if succeeds {
    every cut in result { cut.pieces.sum() == cut.whole and cut.pieces.size >= 2 }
  }

  // The pieces that are reported are the ones that are new in the sea, weight for weight.
  claim if succeeds {
    result.flat_map(cut => cut.pieces) == weights(@floes.filter(ice => ice.id >= old @next_id))
  }

  // The wholes that are reported are the floes that were in the way, and the rest are as they were.
  spec in_the_way = (old @floes).filter(ice => knife.divides(ice, stroke))
  spec missed = (old @floes).filter(ice => not knife.divides(ice, stroke))
  claim if succeeds {
    result.map(cut => cut.whole) == weights(in_the_way)
      and identical(@floes.filter(ice => ice.id < old @next_id), missed)
  }

  // It's refused only if nothing is in the way, or the pieces wouldn't fit in the sea.
  claim (fails :nothing_cut) == in_the_way.is_empty()
  claim (fails :too_much_ice) == ((old @floes).sum(ice => knife.piece_count(ice, stroke)) > 14)
  claim never fails :too_many_walruses

  claim are_still_aboard(@walruses, @floes, old @walruses, old @floes)

  // The sea isn't changed until it's known that all of the pieces fit.
  var floes = List<Floe>(), cuts = List<Cut>(), next_id = @next_id
  var walruses = @walruses
  for at, ice in @floes {
    invariant next_id >= @next_id
    invariant every made in floes { made.id < next_id }
    invariant every made in floes {
      every later in at..@floes.size { made.id != @floes[later].id }
    }

    invariant have_own_ids(floes)
    invariant cuts.flat_map(cut => cut.pieces) == weights(floes.filter(made => made.id >= @next_id))
    invariant cuts.map(cut => cut.whole)
      == weights(@floes[..at].filter(done => knife.divides(done, stroke)))
    invariant identical(
      floes.filter(made => made.id < @next_id),
      @floes[..at].filter(done => not knife.divides(done, stroke)),
    )
    invariant are_still_aboard(walruses, floes + @floes[at..], @walruses, @floes)
    invariant floes.size == @floes[..at].sum(done => knife.piece_count(done, stroke))

    pieces = knife.slice(ice, stroke, next_id)
    if pieces.size == 1 {
      floes.push(ice)
      continue
    }

    cuts.push(hand_over(ice, pieces, edit walruses, edit next_id))
    floes.append(pieces)
  }

  if cuts.is_empty() { fail Refusal.nothing_cut }
  if floes.size > most_floes { fail Refusal.too_much_ice }
  @floes = floes
  @walruses = walruses
  @next_id = next_id
  cuts
}

// Slices one floe from top to bottom, through its center of weight.
pub fn Sea.split(edit self, id: Int) -> Cut {
  // Every other floe is still there, just as it was.
  claim every ice in old @floes { ice.id == id or @floes.any(kept => identical(kept, ice)) }

  // As with a slice, no ice is made or lost, and a refusal changes nothing.
  claim total_weight(@floes) == total_weight(old @floes)
  claim if fails { identical(self, old self) }

  // The sum that's reported is right, and it's that floe's.
  claim if succeeds {
    result.pieces.sum() == result.whole
      and old @floes.any(ice => ice.id == id and ice.weight == result.whole)
  }

  // The pieces that are reported are the ones that are new in the sea, and that floe has gone.
  claim if succeeds {
    result.pieces.size >= 2
      and result.pieces == weights(@floes.filter(ice => ice.id >= old @next_id))
      and every ice in @floes { ice.id != id }
  }

  // It succeeds whenever the stroke divides that floe into pieces that fit in the sea.
  claim every ice in old @floes {
    if ice.id == id {
      count = knife.piece_count(ice, plumb_line(ice))
      succeeds == (count > 1 and old @floes.size - 1 + count <= 14)
    }
  }

  claim are_still_aboard(@walruses, @floes, old @walruses, old @floes)

  at = @floes.find_where(ice => ice.id == id) else fail Refusal.nothing_cut
  ice = @floes[at]
  prove every other in 0..@floes.size { other == at or @floes[other].id != id }
  pieces = knife.slice(ice, plumb_line(ice), @next_id)
  if pieces.size == 1 { fail Refusal.nothing_cut }
  if @floes.size - 1 + pieces.size > most_floes { fail Refusal.too_much_ice }
  cut = hand_over(ice, pieces, edit @walruses, edit @next_id)
  @floes = @floes[..at] + pieces + @floes[at + 1..]
  cut
}

// Has a floe's pieces take over from it, for both kinds of cut. Its walruses move to them, and the
// ids that they were numbered with, from `next_id` on, are used up. Returns the sum to report.
fn hand_over(whole: Floe, pieces: [Floe], edit walruses: List<Walrus>, edit next_id: Int) -> Cut {
  for edit one in walruses { one.reseat(whole, pieces) }
  next_id += pieces.size
  Cut { whole: whole.weight, pieces: pieces.map(piece => Int(piece.weight)) }
}

fn plumb_line(ice: Floe) -> Segment {
  bounds = polygon.bounds(ice.outline())
  x = ice.motion.at.x
  Segment { from: point(x, bounds.low.y - 0.01), to: point(x, bounds.high.y + 0.01) }
}

spec fn weights(floes: [Floe]) -> [Int] { floes.map(ice => Int(ice.weight)) }

spec fn is_aboard(one: Walrus, floes: [Floe]) -> Bool {
  floes.any(ice => ice.id == one.seat()?.floe)
}

// Whether each walrus is where it was, and still counts on a floe if it did before.
spec fn are_still_aboard(now: [Walrus], floes: [Floe], before: [Walrus], wholes: [Floe]) -> Bool {
  now.size == before.size and every at in 0..now.size {
    identical(now[at].at, before[at].at)
      and if is_aboard(before[at], wholes) { is_aboard(now[at], floes) }
  }
}
