const desktop = Vector { x: 920.0, y: 800.0 }
const phone = Vector { x: 390.0, y: 560.0 }

fn shows(camera: Camera, point: Vector) -> Bool {
  pixel = camera.to_screen(point)
  -0.01 <= pixel.x <= camera.size.x + 0.01 and -0.01 <= pixel.y <= camera.size.y + 0.01
}

test "the whole wall fits on any screen" {
  camera = Camera.whole_wall(each(desktop, phone))
  expect shows(camera, Vector { x: each(0.0, 1000.0), y: each(0.0, 1200.0) })
}

test "a close-up shows all of the wall that's in reach" (x: u8, y: u8) {
  subject = Vector { x: F64(x) * 3.9, y: F64(y) * 4.6 }
  point = subject + Vector.leaning(F64(each(-4..=4)) * 30.0) * 170.0
  is_on_wall = 0.0 <= point.x <= 1000.0 and point.y <= 1200.0
  expect shows(Camera.close_up(each(desktop, phone), subject), point) or not is_on_wall
}

test "a pixel leads back to its point on the wall" {
  camera = Camera.close_up(phone, Vector { x: 700.0, y: 400.0 })
  point = Vector { x: 640.0, y: 310.0 }
  expect camera.to_wall(camera.to_screen(point)).distance_to(point) < 0.001
}
