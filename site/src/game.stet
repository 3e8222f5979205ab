// The race that's on the wall, and the passing of its time.
import ./rules/courtyard { ticks_per_second }
import ./rules/film { Film }
import ./rules/race { Race }
import ./rules/rival { Skill }
import ./rules/shoot { Controls }
import ./rules/species { Species, player }
import ./steering

// On the first screen the vines race by themselves, and rush through this much of the day.
const opening_rush = 30 * ticks_per_second
const most_ticks_per_frame = 60.0

pub type Phase = welcome | racing | paused | finished

pub var phase = Phase.welcome
pub var race = Race(1)
pub var film = Film(@race)
pub var skill = Skill.gentle

// A frame is seldom a whole number of ticks, so the rest is carried over.
var ticks_due = 0.0

pub live is_steering = @phase is :racing | :paused and not @race.has_arrived(player)

pub fn choose_skill(chosen: Skill) { @skill = chosen }

pub fn start() { begin(:racing) }
pub fn leave() { begin(:welcome) }

fn begin(next: Phase) {
  @race = Race(1)
  @film = Film(@race)
  @ticks_due = 0.0
  @phase = next
  steering.reset()
}

pub fn pause() {
  if @phase == :racing { @phase = :paused }
  steering.drop_everything()
}

pub fn resume() {
  if @phase == :paused { @phase = :racing }
}

pub fn pass_time(seconds: F64) {
  @ticks_due += min(seconds * speed() * F64(ticks_per_second), most_ticks_per_frame)
  while @ticks_due >= 1.0 and not @race.is_over() {
    @ticks_due -= 1.0
    advance()
  }

  if @phase == :racing and @race.is_over() { @phase = :finished }
}

// Once the player has arrived, the stragglers are hurried along.
fn speed() -> F64 {
  match @phase {
    :welcome => if @race.tick < opening_rush { 20.0 } else { 1.0 }
    :racing => if @is_steering { 1.0 } else { 10.0 }
    :paused | :finished => 0.0
  }
}

fn advance() {
  controls = Species.all.map(species => controls_of(species))
  @race.advance(controls)
  if @phase == :racing { @film.watch(@race) }
}

fn controls_of(species: Species) -> Controls {
  if @phase == :welcome { return rival.controls(@race, species, :keen) }
  if species == player { return steering.controls_for_next_tick() }
  rival.controls(@race, species, @skill)
}
