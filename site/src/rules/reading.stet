// The figures and forces that the page shows for one floe.
import ./floe { Floe, Load }
import ./polygon { Point }
import ./water { Lift }

pub data Reading {
  ice_kilograms: Int,
  walrus_count: Int,
  walrus_kilograms: Int,
  percent_under: F64,
  // Where the weight of the ice and its walruses acts, taken together.
  weight: Load,
  lift: Lift?,
  underwater: List<Point>,
}

pub fn of(ice: Floe, loads: [Load]) -> Reading {
  Reading {
    ice_kilograms: ice.weight,
    walrus_count: loads.size,
    walrus_kilograms: whole(loads.sum(load => load.kilograms)),
    percent_under: 100.0 * ice.wet_share(),
    weight: floe.combined([Load { kilograms: F64(ice.weight), at: ice.motion.at }] + loads),
    lift: ice.lift(),
    underwater: water.underwater(ice.outline()),
  }
}

pub fn Reading.total_kilograms(self) -> Int { @ice_kilograms + @walrus_kilograms }

pub fn Reading.lift_kilograms(self) -> Int { whole(@lift?.kilograms else 0.0) }

fn whole(kilograms: F64) -> Int { kilograms.round().to_int_clamped() }
