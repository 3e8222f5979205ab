// Plays a finished race again, many times faster.
import browser
import icons { Icon }
import ./game
import ./rules/courtyard { ticks_per_second }
import ./rules/film { ticks_per_frame }
import ./words

const speed = 7.0
const frames_per_second = speed * F64(ticks_per_second) / F64(ticks_per_frame)

// This counts the film's frames, and has a fraction so that it keeps time on any screen.
var position = 0.0
var is_playing = false

pub live frame = @position.to_int_clamped(low: 0, high: game.film.last_frame())
live is_at_end = @frame == game.film.last_frame()

pub fn pass_time(seconds: F64) {
  if not @is_playing { return }
  @position += seconds * frames_per_second
  if @is_at_end { @is_playing = false }
}

fn play_from_start() {
  @position = 0.0
  @is_playing = true
}

fn toggle() {
  if @is_at_end { play_from_start() } else { @is_playing = not @is_playing }
}

fn seek(wanted: Int) {
  @position = F64(wanted)
  @is_playing = false
}

fn save_picture() {
  canvas = document.element("canvas#wall")
  picture = (await canvas.blob("image/png")) else return
  Files.download(File([picture], "sun-patch.png"))
}

pub view TimeLapse() {
  task begin { play_from_start() }

  <section class="time-lapse" aria-label="Time-lapse">
    <div class="setting">
      <h2>"Time-lapse"</h2>
      <button class="ghost small" on.click={await save_picture()}>
        <Icon name={icons.download}/>"Save picture"
      </button>
    </div>
    <div class="setting">
      <button
        class="icon"
        aria-label={if @is_playing { "Stop the time-lapse" } else { "Play the time-lapse" }}
        on.click={toggle()}
      >
        <Icon name={if @is_playing { icons.pause } else { icons.play }}/>
      </button>
      <input
        type="range"
        aria-label="Moment in the race"
        min="0"
        max={game.film.last_frame()}
        value={@frame}
        on.input={seek(value)}
      />
      <p role="timer">{words.time(game.film.tick_of(@frame))}</p>
    </div>
  </section>
}
