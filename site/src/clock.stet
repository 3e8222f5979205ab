// Runs the race that's on the wall, by turning each frame's time into ticks.
import ./finish_line
import ./game
import ./rules/courtyard { ticks_per_second }
import ./rules/report
import ./rules/rival
import ./rules/shoot { Controls }
import ./rules/species { Species, player }
import ./sound
import ./steering

// On the first screen the vines race by themselves, and rush through this much of the day.
const opening_rush = 38 * ticks_per_second
const most_ticks_per_frame = 60.0

// A frame is seldom a whole number of ticks, so the rest is carried over.
var ticks_due = 0.0

pub fn reset() { @ticks_due = 0.0 }

pub fn pass_time(seconds: F64) {
  @ticks_due += min(seconds * speed() * F64(ticks_per_second), most_ticks_per_frame)
  while @ticks_due >= 1.0 and not game.race.is_over() {
    @ticks_due -= 1.0
    if game.screen is :welcome(_) { tick_by_itself() } else { tick_with_player() }
  }

  if game.screen is :racing(_) and game.race.is_over() { finish_line.end_race() }
}

// Once the player has arrived, the stragglers are hurried along.
fn speed() -> F64 {
  match game.screen {
    :welcome(_) => if game.race.tick < opening_rush { 20.0 } else { 1.0 }
    :racing(_) => if game.is_steering { 1.0 } else { 10.0 }
    :ready(_, _) | :paused(_) | :finished(_) => 0.0
  }
}

fn tick_by_itself() {
  game.advance(Species.all.map(species => rival.controls(game.race, species, :keen)))
}

fn tick_with_player() {
  catches = game.race.vine(player).shoot.catches.size
  game.advance(Species.all.map(species => controls_of(species)))
  if game.race.vine(player).shoot.catches.size > catches {
    sound.play_catch(report.percent_climbed(game.race, player))
  }

  if game.race.arrivals.get(player) == game.race.tick { finish_line.arrive() }
}

fn controls_of(species: Species) -> Controls {
  if species == player { return steering.controls_for_next_tick() }
  rival.controls(game.race, species, game.rivals)
}
