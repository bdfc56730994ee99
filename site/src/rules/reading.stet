// The figures and forces that the page shows for one floe.
import ./floe { Floe, Load }
import ./polygon { Point }
import ./units { Units }
import ./water { Lift }

pub data Reading {
  ice_kilograms: Int,
  walrus_count: Int,
  walrus_kilograms: F64,
  percent_under: F64,
  // Where the weight of the ice and its walruses acts, taken together.
  weight: Load,
  lift: Lift?,
  underwater: List<Point>,
}

pub fn of(ice: Floe, loads: [Load]) -> Reading {
  Reading {
    ice_kilograms: ice.weight,
    walrus_count: loads.size,
    walrus_kilograms: loads.sum(load => load.kilograms),
    percent_under: 100.0 * ice.wet_share(),
    weight: floe.combined([Load { kilograms: F64(ice.weight), at: ice.motion.at }] + loads),
    lift: ice.lift(),
    underwater: water.underwater(ice.outline()),
  }
}

// A reading's weights, in whole units.
pub data Tally { ice: Int, aboard: Int, weight: Int, lift: Int }

pub fn Reading.tally(self, units: Units) -> Tally {
  claim result.ice == units.of(@ice_kilograms) and result.ice + result.aboard == result.weight

  (ice, aboard) = (units.of(@ice_kilograms), units.of_measured(@walrus_kilograms))
  weight = ice + aboard
  lift = @lift?.kilograms else 0.0

  // That sum can be a pound off the nearest, and ice that's at rest shouldn't seem out of balance.
  is_balanced = units.is_within_a_pound(weight, lift)
  Tally { ice, aboard, weight, lift: if is_balanced { weight } else { units.of_measured(lift) } }
}
