// What each vine scores in one race of a season.
import json { Json }
import ./film { Film }
import ./race { Race }
import ./species { Species }

pub const bonus_points = 2

pub type Place = Int where 1 <= it <= 4

pub data Score { place: Place, has_bonus: Bool }
pub Score is Json

// One race's scores, in the order of the species.
pub type Card = List<Score> where it.size == 4

table points_for(place: Place) -> Int {
  1    => 5
  2    => 3
  3    => 2
  else => 1
}

pub fn Score.points(self) -> Int {
  claim result == [5, 3, 2, 1][@place - 1] + (if @has_bonus { 2 } else { 0 })

  points_for(@place) + (if @has_bonus { bonus_points } else { 0 })
}

// How a vine's race went, as the results show it.
data Outcome { place: Place, has_arrived: Bool, seconds_shading: Int }

// `film` is of this race, which has ended.
pub fn card_for(race: Race, film: Film) -> Card {
  award(Species.all.map(species => Outcome {
    place: race.place(species),
    has_arrived: race.has_arrived(species),
    seconds_shading: film.seconds_shading(species),
  }))
}

fn award(outcomes: [Outcome]) -> Card {
  require outcomes.size == 4
  claim every index, own in outcomes { result[index].place == own.place }

  // The bonus goes to each vine that arrived and shaded, unless another that arrived shaded more.
  claim every index, own in outcomes {
    is_beaten =
      outcomes.any(other => other.has_arrived and other.seconds_shading > own.seconds_shading)
    result[index].has_bonus == (own.has_arrived and own.seconds_shading > 0 and not is_beaten)
  }

  var most = 0
  for outcome in outcomes {
    if outcome.has_arrived { most = max(most, outcome.seconds_shading) }
  }

  outcomes.map(outcome => Score {
    place: outcome.place,
    has_bonus: outcome.has_arrived and most > 0 and outcome.seconds_shading == most,
  })
}
