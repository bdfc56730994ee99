// Weights as the page shows them. The sea itself only knows kilograms.

// A size is in specks, of which a kilogram has a hundred million, so that a pound is exact.
pub table Units | symbol: Str | size: Int {
  kilograms     | "kg"        | 100_000_000
  pounds        | "lb"        | 45_359_237
}

const specks_in_a_kilogram = 100_000_000

// The nearest whole number of these units.
pub fn Units.of(self, kilograms: Int) -> Int {
  claim if self == :kilograms { result == kilograms }
  claim if self == :pounds {
    2 * (result * 45_359_237 - kilograms * 100_000_000).abs() < 45_359_237
  }

  @nearest(kilograms * specks_in_a_kilogram)
}

// The same, for a weight that may not be whole kilograms. Rounding it to those first could put it
// more than a pound out.
pub fn Units.of_measured(self, kilograms: F64) -> Int { @nearest(specks_in(kilograms)) }

pub fn Units.is_within_a_pound(self, figure: Int, kilograms: F64) -> Bool {
  (figure * @size - specks_in(kilograms)).abs() < Units.pounds.size
}

fn specks_in(kilograms: F64) -> Int {
  (kilograms * F64(specks_in_a_kilogram)).round().to_int_clamped()
}

fn Units.nearest(self, specks: Int) -> Int { (specks + @size / 2).floor_div(@size) }

// Gives figures for the parts of a weight that add up to its own. The nearest ones may not, and
// then just enough of them are rounded the other way.
pub fn Units.of_parts(self, parts: [Int]) -> List<Int> {
  claim result.size == parts.size and result.sum() == @of(parts.sum())
  claim if self == :kilograms { result == parts }
  claim if self == :pounds {
    every at in 0..parts.size {
      (result[at] * 45_359_237 - parts[at] * 100_000_000).abs() < 45_359_237
    }
  }

  var figures = List<Int>(), missing = @of(parts.sum()) - parts.sum(part => @of(part))
  for at, part in parts {
    invariant figures.sum() + missing + parts[at..].sum(rest => @of(rest)) == @of(parts.sum())

    // The parts that are left have been rounded far enough to make up what's missing.
    invariant if missing != 0 {
      spec slack =
        parts[at..].sum() * specks_in_a_kilogram - parts[at..].sum(rest => @of(rest)) * @size
      if missing > 0 {
        2 * slack > (2 * missing - 1) * @size
      } else {
        2 * slack < (2 * missing + 1) * @size
      }
    }

    nearest = @of(part)
    lost = part * specks_in_a_kilogram - nearest * @size
    nudge = if missing > 0 and lost > 0 { 1 } else if missing < 0 and lost < 0 { -1 } else { 0 }
    figures.push(nearest + nudge)
    missing -= nudge
  }

  figures
}
