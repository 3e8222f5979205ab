// Where the game stands, which is a screen and the race on its wall, and the moves between screens.
import page
import ./clock
import ./rules/film { Film }
import ./rules/pots { Pot }
import ./rules/race { Race }
import ./rules/rival { Skill }
import ./rules/season { Season }
import ./rules/shoot { Controls }
import ./rules/species { player }
import ./rules/trellis
import ./saved
import ./screen { Ending, Screen }
import ./sound
import ./steering

pub var screen = Screen.welcome(was_turned_back: false)

// This is read just once, so that a choice in another tab can't change a race that's under way.
pub var contest = saved.last_contest

// The race on the wall is all that remembers a choice of pot, until it's scored.
pub var race = Race(@contest.wall)
pub var film = Film(@race)

// The season whose race is about to start or under way, if there is one.
pub live season: Season? = match @screen {
  :ready(waiting, _) => some(waiting)
  :racing(raced) | :paused(raced) => raced
  :welcome(_) | :finished(_) => none
}

pub live wall = @season?.wall() else @contest.wall
pub live rivals = @season?.skill else @contest.skill

pub live is_under_way = @screen is :racing(_) | :paused(_)
pub live is_steering = @is_under_way and not @race.has_arrived(player)

pub fn choose_skill(skill: Skill) {
  @contest.skill = skill
  saved.remember_contest(@contest)
}

// Moves along by this many walls, and shows the first screen if that isn't showing.
pub fn change_wall(step: Int) {
  @contest.wall = trellis.wall_after(@contest.wall, step)
  saved.remember_contest(@contest)
  if @screen is :welcome(_) { set_up(Race(@contest.wall)) } else { leave() }
}

pub fn choose_pot(pot: Pot) {
  if @screen is :ready(waiting, _) { set_up(waiting.next_race(pot)) }
}

pub fn start_single_race() {
  @screen = :racing(none)
  set_up(Race(@contest.wall))
  sound.play_start()
}

pub fn start_season() {
  waiting = saved.start_season(Season(page.uuid(), @contest.wall, @contest.skill))
  offer_race(waiting, waiting.usual_pot())
}

// Another tab may have moved the season on, or ended it.
pub fn continue_season(id: Str, was_turned_back: Bool = false) {
  waiting = saved.find_season(id) else return leave(was_turned_back: was_turned_back)
  offer_race(waiting, waiting.usual_pot(), was_turned_back: was_turned_back)
}

fn offer_race(waiting: Season, pot: Pot, was_turned_back: Bool = false) {
  @screen = :ready(waiting, was_turned_back)
  set_up(waiting.next_race(pot))
}

pub fn start_season_race(shown: Season) {
  if not saved.is_waiting_at(shown) { return continue_season(shown.id, was_turned_back: true) }
  @screen = :racing(shown)
  set_up(shown.next_race(@race.players_pot))
  sound.play_start()
}

// The choice of pot is kept, unless another tab has moved the season on from this race.
pub fn start_again() {
  raced = copy @season else return start_single_race()
  if saved.is_waiting_at(raced) {
    offer_race(raced, @race.players_pot)
  } else {
    continue_season(raced.id)
  }
}

pub fn leave(was_turned_back: Bool = false) {
  @screen = :welcome(was_turned_back)
  set_up(Race(@contest.wall))
}

pub fn pause() {
  if @screen is :racing(raced) { @screen = :paused(raced) }
  steering.drop_everything()
}

pub fn resume() {
  if @screen is :paused(raced) { @screen = :racing(raced) }
}

pub fn show_results(ending: Ending) { @screen = :finished(ending) }

// This leaves the screen as it is. So the reason for turning back stays while a wall or a pot is
// chosen, and the buttons under it don't move.
fn set_up(take fresh: Race) {
  @race = fresh
  @film = Film(@race)
  clock.reset()
  steering.reset()
}

// Moves the race on by one tick. The first screen's race has no time-lapse, so it isn't filmed.
pub fn advance(controls: [Controls]) {
  @race.advance(controls)
  if @is_under_way { @film.watch(@race) }
}
