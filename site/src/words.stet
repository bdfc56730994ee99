// What the page says about things that happen.
import ./rules/haul_out { Objection }
import ./rules/sea { Cut, Refusal, most_floes, most_walruses }

pub fn kilograms(weight: Int) -> Text { "{weight.with_commas()} kg" }

pub fn time_ago(tenths: Int) -> Text {
  if tenths == 0 { "Now" } else { "{tenths / 10}.{tenths % 10} s ago" }
}

pub fn refusal(why: Refusal) -> Text {
  match why {
    :too_much_ice => "The sea only holds {most_floes} pieces of ice. Melt one first."
    :too_many_walruses =>
      "There are only {most_walruses} walruses in this bay, and they're all here."
    :nothing_cut => "Nothing came off. Slice right through the ice, and take more than a crumb."
  }
}

pub table complaint(objection: Objection) -> Str {
  :too_high   => "Too high!"
  :too_steep  => "Too steep!"
  :too_narrow => "No room!"
}

pub fn cuts(made: [Cut]) -> Text {
  sums = made.map(cut => {
    "{kilograms(cut.whole)} = {cut.pieces.map(weight => weight.with_commas()).join(" + ")}"
  })

  "Sliced: {sums.join(", and ")}."
}

expect cuts([
  Cut { whole: 7336, pieces: [5502, 1834] },
  Cut { whole: 900, pieces: [300, 200, 400] },
]) == "Sliced: 7,336 kg = 5,502 + 1,834, and 900 kg = 300 + 200 + 400."
