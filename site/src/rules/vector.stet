// A point or a direction on the wall. As on a canvas, y points down.
pub data Vector { x: F64 = 0.0, y: F64 = 0.0 }
pub Vector is vector

// The direction that's this many degrees clockwise from straight up.
pub fn Vector.leaning(degrees: F64) -> Vector {
  Vector { x: degrees.to_radians().sin(), y: -degrees.to_radians().cos() }
}

// How many degrees clockwise from straight up this points, from -180 to 180.
pub fn Vector.lean(self) -> F64 { @x.atan2(0.0 - @y).to_degrees() }

pub fn Vector.dot(self, other: Vector) -> F64 { @x * other.x + @y * other.y }
pub fn Vector.length(self) -> F64 { @dot(self).sqrt() }
pub fn Vector.distance_to(self, other: Vector) -> F64 { (other - self).length() }

// A quarter turn counterclockwise, as it looks on the screen.
pub fn Vector.turned_left(self) -> Vector { Vector { x: @y, y: -@x } }

// A vector of zero has no direction, so it stays zero.
pub fn Vector.with_length(self, length: F64) -> Vector {
  if @length() == 0.0 { self } else { self * (length / @length()) }
}

// Rounding is only proved to be small for such points, which go far beyond the wall on every side.
pub spec fn is_modest(point: Vector) -> Bool { point.x.abs() <= 1e4 and point.y.abs() <= 1e4 }

// Whether a move toward `goal` went no further than `step`, give or take a millionth.
pub spec fn is_within_step(from: Vector, to: Vector, goal: Vector, step: F64) -> Bool {
  if is_modest(from) and is_modest(goal) { from.distance_to(to) <= step + 1e-6 }
}

// The point that's `step` nearer to the goal, or the goal itself if it's within a step.
pub fn Vector.toward(self, goal: Vector, step: F64) -> Vector {
  claim if 0.1 <= step <= 4.0 { is_within_step(self, result, goal, step) }

  if @distance_to(goal) <= step { goal } else { self + (goal - self).with_length(step) }
}
