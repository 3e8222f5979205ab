// The wall, and the day that passes over it. Time is counted in ticks from sunrise.
import ./species { Species }
import ./vector { Vector }

pub const width = 1000.0
pub const height = 1200.0
pub const middle = Vector { x: width / 2.0, y: height / 2.0 }

pub const ticks_per_second = 60
pub const sunset = 90 * ticks_per_second

pub const patch_level = 60.0
pub const patch_half_width = 120.0
pub const patch_half_height = 50.0

const widest_sun_angle = 45.0
const patch_travel = 400.0

pub fn pot(species: Species) -> Vector {
  Vector { x: 140.0 + 240.0 * F64(Int(species)), y: height - 40.0 }
}

// This runs from 0 at sunrise to 1 at sunset.
pub fn day_gone(tick: Int) -> F64 { F64(tick) / F64(sunset) }

// The direction of the sun, which rises on the left and sets on the right.
pub fn toward_sun(tick: Int) -> Vector {
  Vector.leaning((2.0 * day_gone(tick) - 1.0) * widest_sun_angle)
}

// The middle of the sun patch. Like any light through a gap, it drifts the other way from the sun.
pub fn patch(tick: Int) -> Vector {
  Vector { x: middle.x + (0.5 - day_gone(tick)) * patch_travel, y: patch_level }
}

pub fn is_in_patch(point: Vector, tick: Int) -> Bool {
  offset = point - patch(tick)
  Vector { x: offset.x / patch_half_width, y: offset.y / patch_half_height }.length() <= 1.0
}
