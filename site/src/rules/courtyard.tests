test "the sun crosses from left to right, and is overhead at noon" {
  expect toward_sun(0).lean().is_near(-14.0, 0.001)
  expect toward_sun(noon) == Vector { x: 0.0, y: -1.0 }
  expect toward_sun(sunset).lean().is_near(42.0, 0.001)
}

test "the sun patch drifts from right to left" {
  right = Vector { x: 690.0, y: 60.0 }
  left = Vector { x: 370.0, y: 60.0 }
  expect is_in_patch(right, 0) and not is_in_patch(left, 0)
  expect is_in_patch(left, sunset) and not is_in_patch(right, sunset)
}

test "the sun patch is wider than it's tall" {
  expect is_in_patch(Vector { x: 800.0, y: 60.0 }, 0)
  expect not is_in_patch(Vector { x: 690.0, y: 111.0 }, 0)
}
