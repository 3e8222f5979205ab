// The race that's on the wall, and the passing of its time.
import page
import ./rules/courtyard { ticks_per_second }
import ./rules/film { Film }
import ./rules/points
import ./rules/pots { Pot }
import ./rules/race { Race }
import ./rules/records { Record }
import ./rules/report
import ./rules/rival { Skill }
import ./rules/season { Season }
import ./rules/shoot { Controls }
import ./rules/species { Species, player }
import ./rules/trellis
import ./saved
import ./sound
import ./steering

// On the first screen the vines race by themselves, and rush through this much of the day.
const opening_rush = 38 * ticks_per_second
const most_ticks_per_frame = 60.0

// A season's race is `ready` while it waits for the player to start it.
pub type Phase = welcome | ready | racing | paused | finished

pub var phase = Phase.welcome

// This is read just once, so that a choice in another tab can't change a race that's under way.
pub var contest = saved.last_contest

// If the race on the wall is a season's, this is that season as it stood before the race.
pub var season: Season? = none
pub var race = Race(@contest.wall)
pub var film = Film(@race)

// These are set when a season's race ends. If it didn't count, the season is as another tab left
// it, and may be gone.
pub var has_counted = false
pub var season_after: Season? = none

// Whether this screen is shown in place of a race that could no longer have counted.
pub var was_turned_back = false

// A frame is seldom a whole number of ticks, so the rest is carried over.
var ticks_due = 0.0

pub live wall = @season?.wall() else @contest.wall
live rivals = @season?.skill else @contest.skill

pub live finished_season = if @season_after is some(after) and after.is_over() {
  some(after)
} else {
  none
}

pub live is_steering = @phase is :racing | :paused and not @race.has_arrived(player)

pub fn choose_skill(skill: Skill) {
  @contest.skill = skill
  saved.remember_contest(@contest)
}

// Moves along by this many walls.
pub fn change_wall(step: Int) {
  @contest.wall = trellis.wall_after(@contest.wall, step)
  saved.remember_contest(@contest)
  leave()
}

pub fn choose_pot(pot: Pot) { begin(:ready, chosen: pot) }

pub fn start() {
  if @season is some(shown) and not saved.is_waiting_at(shown) {
    continue_season(copy shown.id)
    @was_turned_back = true
    return
  }

  begin(:racing, chosen: @race.players_pot)
  sound.play_start()
}

// The choice of pot is kept, unless another tab has moved the season on from this race.
pub fn start_again() {
  raced = @season else return start()
  if saved.is_waiting_at(raced) {
    choose_pot(@race.players_pot)
  } else {
    continue_season(copy raced.id)
  }
}

pub fn leave() {
  @season = none
  begin(:welcome)
}

pub fn start_season() {
  @season = saved.start_season(Season(page.uuid(), @contest.wall, @contest.skill))
  begin(:ready)
}

// Another tab may have moved the season on, or ended it.
pub fn continue_season(id: Str) {
  @season = saved.find_season(id)
  begin(if @season is none { :welcome } else { :ready })
}

// The race on the wall is all that remembers a choice of pot, until it's scored.
fn begin(next: Phase, chosen: Pot? = none) {
  @race = if @season is some(season) {
    season.next_race(chosen else season.usual_pot())
  } else {
    Race(@contest.wall)
  }

  @film = Film(@race)
  @season_after = none
  @ticks_due = 0.0

  // The reason stays while a pot or a wall is chosen, so that the buttons don't move.
  if next != @phase { @was_turned_back = false }
  @phase = next
  steering.reset()
}

pub fn pause() {
  if @phase == :racing { @phase = :paused }
  steering.drop_everything()
}

pub fn resume() {
  if @phase == :paused { @phase = :racing }
}

pub fn pass_time(seconds: F64) {
  @ticks_due += min(seconds * speed() * F64(ticks_per_second), most_ticks_per_frame)
  while @ticks_due >= 1.0 and not @race.is_over() {
    @ticks_due -= 1.0
    advance()
  }

  if @phase == :racing and @race.is_over() { finish() }
}

fn finish() {
  @phase = :finished
  raced = @season else return
  scored = saved.score_race(raced, @race.players_pot, points.card_for(@race, @film))
  @has_counted = scored is not none
  @season_after = scored else saved.find_season(raced.id)
  if @finished_season?.champions().has(player) == true { sound.play_fanfare() }
}

// Once the player has arrived, the stragglers are hurried along.
fn speed() -> F64 {
  match @phase {
    :welcome => if @race.tick < opening_rush { 20.0 } else { 1.0 }
    :racing => if @is_steering { 1.0 } else { 10.0 }
    :ready | :paused | :finished => 0.0
  }
}

fn advance() {
  controls = Species.all.map(species => controls_of(species))
  catches = @race.vine(player).shoot.catches.size
  @race.advance(controls)
  if @phase == :welcome { return }
  @film.watch(@race)
  if @race.vine(player).shoot.catches.size > catches {
    sound.play_catch(report.percent_climbed(@race, player))
  }

  if @race.arrivals.get(player) == @race.tick { arrive() }
}

fn arrive() {
  is_won = @race.place(player) == 1
  sound.play_arrival(is_won)
  if @season is not none { return }
  saved.remember_finish(Record {
    wall: @contest.wall,
    skill: @contest.skill,
    ticks: @race.tick,
    is_won,
  })
}

fn controls_of(species: Species) -> Controls {
  if @phase == :welcome { return rival.controls(@race, species, :keen) }
  if species == player { return steering.controls_for_next_tick() }
  rival.controls(@race, species, @rivals)
}
