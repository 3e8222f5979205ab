// What's saved and played when the player arrives, and when the race ends, which may be later.
import ./game
import ./rules/points
import ./rules/records { Record }
import ./rules/season { Season }
import ./rules/species { player }
import ./saved
import ./screen { Ending }
import ./sound

// Only a single race sets a time for its wall.
pub fn arrive() {
  is_won = game.race.place(player) == 1
  sound.play_arrival(is_won)
  if game.season is not none { return }
  saved.remember_finish(Record {
    wall: game.contest.wall,
    skill: game.contest.skill,
    ticks: game.race.tick,
    is_won,
  })
}

pub fn end_race() {
  ending = if game.season is some(raced) { score(raced) } else { Ending.single_race }
  game.show_results(ending)
  if ending is :season_over(season) and season.champions().has(player) { sound.play_fanfare() }
}

fn score(raced: Season) -> Ending {
  card = points.card_for(game.race, game.film)
  if saved.score_race(raced, game.race.players_pot, card) is some(after) {
    return if after.is_over() { :season_over(after) } else { :scored(after) }
  }

  if saved.find_season(raced.id) is some(kept) { :already_scored(kept) } else { :season_gone }
}
