import ./courtyard
import ./driving { filmed_race }
import ./film { film_of_shading }
import ./pots { Pot }
import ./rival { Skill }
import ./standings { race_with_ends }

// You and the bindweed arrive in the same tick, and the bean is next. Black-eyed Susan doesn't
// arrive. The ticks of Shading are in the order of the species.
fn points_after_dead_heat(ticks_shading: [Int]) -> List<Int> {
  arrivals: List<(Species, Int)> = [(:glory, 3000), (:bindweed, 3000), (:bean, 3001)]
  ends = [(480, 60), (490, 60), (500, 60), (860, 300)]
  race = race_with_ends(ends, courtyard.sunset, arrivals: Map.of(arrivals, pair => pair))
  card_for(race, film_of_shading(ticks_shading)).map(score => score.points())
}

test points_after_dead_heat {
  // 12.4 s and 11.6 s both show as 12 s, but 12.53 s shows as 13.
  [744, 180, 696, 1800] => [7, 2, 7, 1]
  [752, 180, 744, 1800] => [7, 2, 5, 1]
  [744, 800, 696, 1800] => [5, 4, 5, 1]
  [744, 744, 744, 744]  => [7, 4, 7, 1]
  // 0.47 s shows as 0 s, and 0.53 s as 1.
  [28, 0, 12, 1800]     => [5, 2, 5, 1]
  [28, 32, 12, 1800]    => [5, 4, 5, 1]
}

test "the places score when nobody arrives, but there's no bonus" {
  race = race_with_ends([(140, 400), (380, 200), (620, 500), (860, 300)], courtyard.sunset)
  card = card_for(race, film_of_shading([600, 500, 400, 300]))
  expect card.map(score => score.points()) == [2, 5, 1, 3]
}

fn points_holding_up(wall: Int, skill: Skill, players_pot: Pot = :left) -> List<Int> {
  (race, film) = filmed_race(wall, skill, players_pot: players_pot)
  card_for(race, film).map(score => score.points())
}

test "whole races are scored by their places and their Shading" {
  set_time_limit(120s)
  expect points_holding_up(8, :keen) == [1, 5, 5, 2]
  expect points_holding_up(1, :gentle) == [5, 2, 1, 5]
  expect points_holding_up(2, :gentle, players_pot: :second) == [5, 5, 2, 1]
}
