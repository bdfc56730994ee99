// What the page says about things that happen.
import ./rules/haul_out { Kind, Objection }
import ./rules/sea { Cut, Refusal, most_floes, most_walruses }
import ./rules/units { Units }

// The news keeps its weights as numbers, so that the line that's showing can change its units.
pub type News =
  | plain(Text)
  | drew(kilograms: Int)
  | melted(kilograms: Int)
  | sliced(List<Cut>)
  | called(Kind)
  | dropped(Kind)

pub fn News.line(self, units: Units) -> Text {
  match self {
    :plain(line) => line
    :drew(kilograms) => "You drew {weight(kilograms, units)} of ice."
    :melted(kilograms) => "{weight(kilograms, units)} of ice melted away."
    :sliced(made) => cuts(made, units)
    :called(kind) => "Here comes a {kind.name}, all {weight(kind.kilograms, units)} of it."
    :dropped(kind) => {
      load = weight(kind.kilograms, units)
      "Look out below for {if load.starts_with("8") { "an" } else { "a" }} {load} {kind.name}."
    }
  }
}

// A number that's in these units already.
pub fn figure(number: Int, units: Units) -> Text { "{number.with_commas()} {units.symbol}" }

pub fn weight(kilograms: Int, units: Units) -> Text { figure(units.of(kilograms), units) }

// The weight of a cubic meter.
pub fn density(kilograms: F64, units: Units) -> Text { figure(units.of_measured(kilograms), units) }

pub fn time_ago(tenths: Int) -> Text {
  if tenths == 0 { "Now" } else { "{tenths / 10}.{tenths % 10} s ago" }
}

pub fn refusal(why: Refusal) -> Text {
  match why {
    :too_much_ice => "The sea only holds {most_floes} pieces of ice. Melt one first."
    :too_many_walruses =>
      "There are only {most_walruses} walruses in this bay, and they're all here."
    :nothing_cut => "Nothing came off. Slice right through the ice, and take more than a crumb."
  }
}

pub table complaint(objection: Objection) -> Str {
  :too_high  => "Too high!"
  :too_steep => "Too steep!"
  :no_room   => "No room!"
}

fn cuts(made: [Cut], units: Units) -> Text {
  sums = made.map(cut => {
    pieces = units.of_parts(cut.pieces).map(piece => piece.with_commas())
    "{weight(cut.whole, units)} = {pieces.join(" + ")}"
  })

  "Sliced: {sums.join(", and ")}."
}

expect cuts(
  [Cut { whole: 7336, pieces: [5502, 1834] }, Cut { whole: 900, pieces: [300, 200, 400] }],
  :kilograms,
) == "Sliced: 7,336 kg = 5,502 + 1,834, and 900 kg = 300 + 200 + 400."

expect Kind.all.map(kind => News.dropped(kind).line(:pounds)) == [
  "Look out below for an 882 lb calf.",
  "Look out below for a 1,984 lb cow.",
  "Look out below for a 3,307 lb bull.",
]
