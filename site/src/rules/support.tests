const left = Vector { x: 100.0, y: 500.0 }
const right = Vector { x: 300.0, y: 500.0 }

test "a support stops at its ends" {
  string = Support { kind: :string, foot: left, top: right }
  expect string.distance_to(Vector { x: 200.0, y: 530.0 }) == 30.0
  expect string.distance_to(Vector { x: 340.0, y: 530.0 }) == 50.0
}

// The claims on reach measure with this, so it's compared with a walk along the support.
test "the nearest point is on the support, and none is nearer" (top: (u8, u8), point: (u8, u8)) {
  span = Vector { x: F64(top.0) - 128.0, y: -1.0 - F64(top.1) }
  support = Support { kind: :cane, foot: left, top: left + span }
  from = Vector { x: 2.0 * F64(point.0) - 156.0, y: 600.0 - 2.0 * F64(point.1) }
  walk = List.filled_by(301, step => left + span * (F64(step) / 300.0))
  nearest = support.nearest_point(from)
  expect walk.any(step => step.distance_to(nearest) <= 0.5)
  expect walk.all(step => step.distance_to(from) >= support.distance_to(from) - 1e-9)
  expect support.distance_to(from).is_near((from.x - nearest.x).hypot(from.y - nearest.y), 1e-9)
}

test "a vine follows a level string the way that it leans" {
  (foot, top) = each((left, right), (right, left))
  string = Support { kind: :string, foot, top }
  expect (string.end_for(-20), string.end_for(20)) == (left, right)
}

test "a vine climbs a slope whichever way it leans" {
  top = Vector { x: 300.0, y: 450.0 }
  expect Support { kind: :string, foot: left, top }.end_for(each(-90, 90)) == top
}

pub fn upright_cane(x: F64, foot: F64, top: F64) -> Support {
  Support { kind: :cane, foot: Vector { x, y: foot }, top: Vector { x, y: top } }
}
