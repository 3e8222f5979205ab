// Plucked notes for the player's catches, which rise as the vine does.
import browser
import icons { Icon }
import storage

const lowest_hertz = 220.0
const pentatonic_scale = [0, 2, 4, 7, 9]

live is_on = storage.slot("sound", true)

// A browser allows sound only after a click or a key press, so this is made for the first note.
var audio: AudioContext? = none

pub fn play_start() { pluck(0, 0.0) }
pub fn play_catch(percent_climbed: Int) { pluck(percent_climbed / 9, 0.0) }

pub fn play_arrival(is_won: Bool) {
  tune: List<Int> = if is_won { [5, 7, 8, 10, 12, 15] } else { [8, 7, 5] }
  for beat, note in tune { pluck(note, 0.11 * F64(beat)) }
}

pub fn play_fanfare() {
  for beat, note in [5, 8, 10, 8, 10, 13, 12, 13, 15] { pluck(note, 0.16 * F64(beat)) }
}

fn hertz(note: Int) -> F64 {
  semitones = 12 * (note / pentatonic_scale.size) + pentatonic_scale[note % pentatonic_scale.size]
  lowest_hertz * (F64(semitones) / 12.0).exp2()
}

fn pluck(note: Int, delay: F64) {
  if not @is_on.value { return }
  if @audio is none and window.supports("AudioContext") { @audio = AudioContext() }
  context = @audio else return
  start = context.current_time + delay
  tone = OscillatorNode(context, frequency: hertz(note), type: :triangle)
  volume = GainNode(context)
  volume.gain.set_value_at_time(0.14, start)
  volume.gain.exponential_ramp_to_value_at_time(0.001, start + 0.8)
  tone.connect(volume)
  volume.connect(context.destination)
  tone.start(start)
  tone.stop(start + 0.8)
}

pub view SoundSwitch() {
  <button
    class="icon ghost"
    aria-label="Sound"
    aria-pressed={@is_on.value}
    on.click={@is_on.set(not @is_on.value)}
  >
    <Icon name={if @is_on.value { icons.volume_2 } else { icons.volume_x }}/>
  </button>
}
