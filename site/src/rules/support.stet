// The canes and strings that a vine can twine around.
import ./vector { Vector }

// `stride` is how far one unit of growth takes a vine along the support.
pub table Kind | stride: F64 {
  cane         | 0.26
  string       | 0.5
}

// `top` is never lower than `foot`.
pub data Support { kind: Kind, foot: Vector, top: Vector }

pub fn Support.nearest_point(self, point: Vector) -> Vector {
  span = @top - @foot
  @foot + span * ((point - @foot).dot(span) / span.dot(span)).clamp(0.0, 1.0)
}

pub fn Support.distance_to(self, point: Vector) -> F64 { @nearest_point(point).distance_to(point) }

// A vine twines upward. A level string has no upward, so there it goes the way that it leans.
pub fn Support.end_for(self, lean: Int) -> Vector {
  if @top.y < @foot.y or (@top.x > @foot.x) == (lean >= 0) { @top } else { @foot }
}
