// How the page puts a race or a season into words. Nothing here decides a result.
import ./rules/condition { Condition, condition_of }
import ./rules/courtyard
import ./rules/pots { round_count }
import ./rules/race { Race }
import ./rules/report
import ./rules/season { Season }
import ./rules/species { Species, player }

pub fn name(species: Species) -> Text {
  if species == player { "You" } else { species.label }
}

pub fn time(ticks: Int) -> Text { "{courtyard.seconds(ticks).to_fixed(1)} s" }

pub fn status(now: Condition) -> Text {
  match now {
    :arrived(tick) => time(tick)
    :shaded(rival) => if rival == player { "in your shade" } else { "shaded" }
    :circling => "circling"
    :sprinting => "sprinting"
    :climbing => "climbing"
  }
}

// The one thing that the player most needs to hear.
pub fn advice(race: Race) -> Text {
  shoot = race.vine(player).shoot
  if race.has_arrived(player) { return "You're in the sun patch!" }
  if shoot.activity == :circling and shoot.forecast(shoot.sweep, race.trellis) is none {
    return "Your sweep touches nothing. Lean it, widen it or narrow it."
  }

  if condition_of(race, player) is :shaded(rival) {
    return "{rival.label} is taking your sun. Get out from under it."
  }

  if Species.all.first_where(rival => condition_of(race, rival) == :shaded(player)) is some(rival) {
    return "{rival.label} is starving in your shade!"
  }

  if shoot.catches.is_empty() { return "Put your circle's edge on a cane or a string." }
  "Slant across the rays to catch more of them."
}

pub fn finish(race: Race, species: Species) -> Text {
  race.arrivals.get(species).map(time) else "{report.percent_climbed(race, species)}% up"
}

pub fn verdict(race: Race) -> Text {
  if not race.has_arrived(player) { return "The sun set on you" }
  match race.place(player) {
    1 => "The sun patch is yours!"
    2 => "You came second"
    3 => "You came third"
    else => "You came last"
  }
}

pub fn race_title(season: Season) -> Text { "Race {season.round() + 1} of {round_count}" }

pub fn proclamation(season: Season) -> Text {
  require season.is_over()

  champions = season.champions()
  if champions == [player] { return "You're the champion!" }
  names = champions.map(species => name(species))
  last = names.size - 1
  if last == 0 { return "{names[0]} is the champion" }
  "{names[..last].join(", ")} and {names[last]} are joint champions!"
}
