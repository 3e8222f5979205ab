// The figures and the words that describe a race.
import ./courtyard { ticks_per_second }
import ./ledger { light_per_unit }
import ./race { Race }
import ./rays
import ./species { Species, player }

pub type Condition = arrived(tick: Int) | shaded(by: Species) | circling | sprinting | climbing

pub fn condition(race: Race, species: Species) -> Condition {
  vine = race.vine(species)
  if race.arrivals.get(species) is some(tick) { return :arrived(tick) }
  if race.daylight.shader_of(vine.shoot.plant) is some(rival) { return :shaded(rival) }
  if vine.shoot.activity == :circling { return :circling }
  if vine.ledger.saved() > 0 { :sprinting } else { :climbing }
}

pub fn Condition.label(self) -> Text {
  match self {
    :arrived(tick) => time(tick)
    :shaded(rival) => if rival == player { "in your shade" } else { "shaded" }
    :circling => "circling"
    :sprinting => "sprinting"
    :climbing => "climbing"
  }
}

// How far a vine is from its pot to the level of the sun patch. It's only 100 once it has arrived.
pub fn percent_climbed(race: Race, species: Species) -> Int {
  if race.has_arrived(species) { return 100 }
  ground = courtyard.pot_level
  share = (ground - race.vine(species).shoot.stem_end.y) / (ground - courtyard.patch_level)
  (100.0 * share).to_int_clamped(low: 0, high: 99)
}

// The units of growth that a vine would earn in a second of the light that it has now.
pub fn income(race: Race, species: Species) -> Int {
  if race.has_arrived(species) { return 0 }
  rays.harvest(race.daylight.stops, species) * ticks_per_second / light_per_unit
}

pub fn seconds_of_daylight(race: Race) -> Int {
  (courtyard.sunset - race.tick).ceil_div(ticks_per_second)
}

pub fn time(ticks: Int) -> Text { "{courtyard.seconds(ticks).to_fixed(1)} s" }

// To the nearest second. The bonus for Shading goes by these, just as they're shown.
pub fn whole_seconds(ticks: Int) -> Int { (ticks + ticks_per_second / 2) / ticks_per_second }

// The one thing that the player most needs to hear.
pub fn advice(race: Race) -> Text {
  shoot = race.vine(player).shoot
  if race.has_arrived(player) { return "You're in the sun patch!" }
  if shoot.activity == :circling and shoot.forecast(shoot.sweep, race.trellis) is none {
    return "Your sweep touches nothing. Lean it, widen it or narrow it."
  }

  if condition(race, player) is :shaded(rival) {
    return "{rival.label} is taking your sun. Get out from under it."
  }

  if Species.all.first_where(rival => condition(race, rival) == :shaded(player)) is some(rival) {
    return "{rival.label} is starving in your shade!"
  }

  if shoot.catches.is_empty() { return "Put your circle's edge on a cane or a string." }
  "Slant across the rays to catch more of them."
}

pub fn name(species: Species) -> Text {
  if species == player { "You" } else { species.label }
}

// Vines that arrive in the same tick share a place.
pub fn place(race: Race, species: Species) -> Int {
  if race.arrivals.get(species) is some(tick) {
    return 1 + race.arrivals.count((_, other) => other < tick)
  }

  1 + (race.standings().find(species) else panic("every vine has a standing"))
}

// No vine at the top loses a place to one that has further to go.
pub proof fn nearer_is_placed_first(race: Race, nearer: Species, further: Species) {
  claim if race.is_racing_at_top(nearer)
      and race.is_racing_at_top(further)
      and race.distance_left(nearer) < race.distance_left(further) {
    place(race, nearer) < place(race, further)
  }
}

pub fn finish(race: Race, species: Species) -> Text {
  race.arrivals.get(species).map(time) else "{percent_climbed(race, species)}% up"
}

pub fn verdict(race: Race) -> Text {
  if not race.has_arrived(player) { return "The sun set on you" }
  match place(race, player) {
    1 => "The sun patch is yours!"
    2 => "You came second"
    3 => "You came third"
    else => "You came last"
  }
}
