// What a vine is doing at one moment. Its Shading, and so a season's bonus, is counted from this.
import ./race { Race }
import ./species { Species }

pub type Condition = arrived(tick: Int) | shaded(by: Species) | circling | sprinting | climbing

pub fn condition_of(race: Race, species: Species) -> Condition {
  vine = race.vine(species)
  if race.arrivals.get(species) is some(tick) { return :arrived(tick) }
  if race.daylight.shader_of(vine.shoot.plant) is some(rival) { return :shaded(rival) }
  if vine.shoot.activity == :circling { return :circling }
  if vine.ledger.saved() > 0 { :sprinting } else { :climbing }
}
