import ./floe { Weight }
import ./polygon { point, rectangle }
import ./shapes { floe_of }

test "a reading adds the walruses to the ice, and moves the weight toward them" {
  ice = floe_of(rectangle(-2.5, -0.5, 5.0, 2.0))
  found = of(ice, [Load { kilograms: 1660.0, at: point(2.0, -1.5) }])
  expect found.tally(:kilograms)
    == Tally { ice: 18_340, aboard: 1660, weight: 20_000, lift: 15_375 }
  expect found.percent_under == 75.0
  expect (found.weight.at - point(0.166, 0.334)).length() < 1e-9
}

fn reading_of(ice: Int, aboard: F64, lift: F64) -> Reading {
  Reading {
    ..of(floe_of(rectangle(0.0, 0.0, 1.0, 1.0)), []),
    ice_kilograms: ice,
    walrus_kilograms: aboard,
    lift: Lift { kilograms: lift, center: point(0.0, 0.0) },
  }
}

// The ice is 48,519.3 lb and three cows are 5,952.5, which make 54,471.8.
expect reading_of(22_008, 2700.0, 24_708.0).tally(:pounds)
  == Tally { ice: 48_519, aboard: 5952, weight: 54_471, lift: 54_471 }

// The lift is 2,205.7 lb, though 1,000 kg is 2,204.6.
expect reading_of(5000, 0.0, 1000.49).tally(:pounds).lift == 2206

type Grams = Int where 0 <= it <= 18_000_000
type Imbalance = Int where -3000 <= it <= 3000

test "each figure is the nearest kilogram or within a pound, and at rest the lift is the weight" (
  ice: Weight,
  grams_aboard: Grams,
  grams_of_imbalance: Imbalance,
) {
  aboard = F64(grams_aboard) / 1000.0
  weight = F64(ice) + aboard
  lift = max(weight + F64(grams_of_imbalance) / 1000.0, 0.0)
  (units, kilograms_in_one, tolerance) =
    each((Units.kilograms, 1.0, 0.5), (:pounds, 0.45359237, 1.0))
  found = reading_of(ice, aboard, lift).tally(units)
  for (figure, exact) in [
    (found.ice, F64(ice)),
    (found.aboard, aboard),
    (found.weight, weight),
    (found.lift, lift),
  ] {
    expect F64(figure).is_near(exact / kilograms_in_one, tolerance)
  }

  expect reading_of(ice, aboard.round(), weight.round()).tally(units)
      is Tally { weight: down, lift: up, .. }
    and down == up
}
