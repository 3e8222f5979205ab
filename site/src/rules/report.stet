// Figures that tell the player how a race is going. None of them decides a place or a point.
import ./courtyard { ticks_per_second }
import ./ledger { light_per_unit }
import ./race { Race }
import ./rays
import ./species { Species }

// How far a vine is from its pot to the level of the sun patch. It's only 100 once it has arrived.
pub fn percent_climbed(race: Race, species: Species) -> Int {
  if race.has_arrived(species) { return 100 }
  ground = courtyard.pot_level
  share = (ground - race.vine(species).shoot.stem_end.y) / (ground - courtyard.patch_level)
  (100.0 * share).to_int_clamped(low: 0, high: 99)
}

// The units of growth that a vine would earn in a second of the light that it has now.
pub fn income(race: Race, species: Species) -> Int {
  if race.has_arrived(species) { return 0 }
  rays.harvest(race.daylight.stops, species) * ticks_per_second / light_per_unit
}

pub fn seconds_of_daylight(race: Race) -> Int {
  (courtyard.sunset - race.tick).ceil_div(ticks_per_second)
}
