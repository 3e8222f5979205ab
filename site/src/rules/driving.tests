// Helpers for the tests that run races on the rules alone, with no page.
import ./film { Film }
import ./pots { Pot }
import ./race { Race }
import ./rival { Skill }
import ./shoot { Controls }
import ./species { Species }
import ./sweep { Sweep }

// This is what the player's vine gets while ↑ is held.
pub const holding_up = Controls { sweep: Sweep { reach: 170 } }

// This keeps a vine in its pot.
pub const curl_up = Controls { sweep: Sweep { reach: 50, lean: 120 }, lets_go: true }

// These are what `race_rivals` does unless it's told otherwise.
pub fn hold_up(_: Race) -> Controls { holding_up }
pub fn is_never_done(_: Race) -> Bool { false }
pub fn look_away(_: Race) {}

// Runs a race on to its end, or `until` something has happened. `steer` is the player, and `watch`
// is shown the race after each tick.
pub fn race_rivals(
  edit race: Race,
  skill: Skill,
  steer: fn(Race) -> Controls = hold_up,
  until: fn(Race) -> Bool = is_never_done,
  watch: fn(Race) = look_away,
) {
  while not race.is_over() and not until(race) {
    rivals = Species.all[1..].map(species => rival.controls(race, species, skill))
    race.advance([steer(race)] + rivals)
    watch(race)
  }
}

// A whole race in which the player holds ↑, and its film.
pub fn filmed_race(wall: Int, skill: Skill, players_pot: Pot = :left) -> (Race, Film) {
  var race = Race(wall, players_pot: players_pot)
  var film = Film(race)
  race_rivals(edit race, skill, watch: now => film.watch(now))
  (race, film)
}
