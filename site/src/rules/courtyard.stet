// The wall, and the day that passes over it. Time is counted in ticks from the start of a race.
import ./pots { Pot }
import ./vector { Vector }

pub const width = 1000.0
pub const height = 1200.0
pub const middle = Vector { x: width / 2.0, y: height / 2.0 }

pub const ticks_per_second = 60
pub const sunset = 80 * ticks_per_second

pub const pot_level = height - 40.0
pub const patch_level = 60.0
pub const patch_half_width = 120.0
pub const patch_half_height = 50.0

// A race starts in the morning, and the sun is overhead when it's about half run.
pub const noon = 20 * ticks_per_second
const sun_degrees_per_second = 0.7
const patch_start = 690.0
const patch_drift_per_second = 4.0

pub fn rim(pot: Pot) -> Vector { Vector { x: 140.0 + 240.0 * F64(Int(pot)), y: pot_level } }

pub fn seconds(ticks: Int) -> F64 { F64(ticks) / F64(ticks_per_second) }

// The direction of the sun, which starts on the left and sets on the right.
pub fn toward_sun(tick: Int) -> Vector {
  Vector.leaning(seconds(tick - noon) * sun_degrees_per_second)
}

// The middle of the sun patch. Like any light through a gap, it drifts the other way from the sun.
pub fn patch(tick: Int) -> Vector {
  Vector { x: patch_start - seconds(tick) * patch_drift_per_second, y: patch_level }
}

pub fn is_in_patch(point: Vector, tick: Int) -> Bool {
  offset = point - patch(tick)
  Vector { x: offset.x / patch_half_width, y: offset.y / patch_half_height }.length() <= 1.0
}
