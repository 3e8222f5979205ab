const left = Vector { x: 100.0, y: 500.0 }
const right = Vector { x: 300.0, y: 500.0 }

test "a support stops at its ends" {
  string = Support { kind: :string, foot: left, top: right }
  expect string.distance_to(Vector { x: 200.0, y: 530.0 }) == 30.0
  expect string.distance_to(Vector { x: 340.0, y: 530.0 }) == 50.0
}

test "a vine follows a level string the way that it leans" {
  (foot, top) = each((left, right), (right, left))
  string = Support { kind: :string, foot, top }
  expect (string.end_for(-20), string.end_for(20)) == (left, right)
}

test "a vine climbs a slope whichever way it leans" {
  top = Vector { x: 300.0, y: 450.0 }
  expect Support { kind: :string, foot: left, top }.end_for(each(-90, 90)) == top
}
