// Which part of the wall the canvas shows.
import ../rules/courtyard
import ../rules/vector { Vector }

// The picture takes in some sky above the wall, and some paving below it.
const top = -190.0
const bottom = courtyard.height + 70.0

// `size` is the canvas's, in CSS pixels, and `scale` is how many of those a unit of wall covers.
pub data Camera { size: Vector, center: Vector, scale: F64 }

pub fn Camera.whole_wall(size: Vector) -> Camera {
  Camera {
    size,
    center: Vector { x: courtyard.middle.x, y: (top + bottom) / 2.0 },
    scale: min(size.x / courtyard.width, size.y / (bottom - top)),
  }
}

// Looks a little above the subject, since that's where it's going.
pub fn Camera.close_up(size: Vector, subject: Vector) -> Camera {
  scale = min(size.x / 560.0, size.y / 800.0)
  half = size / (2.0 * scale)
  center = Vector {
    x: kept_within(subject.x, half.x, 0.0, courtyard.width),
    y: kept_within(subject.y - 70.0, half.y, top, bottom),
  }

  Camera { size, center, scale }
}

fn kept_within(center: F64, half: F64, low: F64, high: F64) -> F64 {
  if 2.0 * half >= high - low { (low + high) / 2.0 } else { center.clamp(low + half, high - half) }
}

// Glides toward the goal, but jumps there if the canvas has changed size.
pub fn Camera.eased_toward(self, goal: Camera, seconds: F64) -> Camera {
  if @size != goal.size { return goal }
  share = 1.0 - (-3.0 * seconds).exp()
  Camera {
    size: @size,
    center: @center + (goal.center - @center) * share,
    scale: @scale + (goal.scale - @scale) * share,
  }
}

pub fn Camera.to_wall(self, pixel: Vector) -> Vector { @center + (pixel - @size / 2.0) / @scale }
pub fn Camera.to_screen(self, point: Vector) -> Vector { (point - @center) * @scale + @size / 2.0 }
