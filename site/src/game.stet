// The race that's on the wall, and the passing of its time.
import ./rules/courtyard { ticks_per_second }
import ./rules/race { Race }
import ./rules/rival
import ./rules/species { Species }

// On the first screen the vines race by themselves, and rush through this much of the day.
const opening_rush = 28 * ticks_per_second
const most_ticks_per_frame = 60.0

pub var race = Race(1)

// A frame is seldom a whole number of ticks, so the rest is carried over.
var ticks_due = 0.0

pub fn pass_time(seconds: F64) {
  speed = if @race.tick < opening_rush { 20.0 } else { 1.0 }
  @ticks_due += min(seconds * speed * F64(ticks_per_second), most_ticks_per_frame)
  while @ticks_due >= 1.0 and not @race.is_over() {
    @ticks_due -= 1.0
    @race.advance(Species.all.map(species => rival.controls(@race, species, :keen)))
  }
}
