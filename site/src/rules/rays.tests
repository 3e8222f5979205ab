fn blade(owner: Species, across: Int, depth: Int, worth: u8 = 1) -> Blade {
  Blade { owner, across, half_width: 16, depth, worth }
}

test "a blade in the open is fed by every ray that crosses it" {
  // It spans 64 to 96, which has five lanes, and five rays pass any depth in a lane.
  stops = cast([blade(:bean, 80, each(1, 500, 1500), worth: 3)])
  expect harvest(stops, :bean) == 75
  expect harvest(stops, :glory) == 0
}

test "the nearer blade takes the rays that two share, whichever is listed first" {
  (near, far) = (blade(:glory, 96, 500), blade(:bean, 80, 501))
  stops = cast(each([near, far], [far, near]))
  expect (harvest(stops, :glory), harvest(stops, :bean)) == (25, 10)
}

test "a shadow fades with distance" {
  (distance, fed) = each((1, 0), (84, 5), (252, 15), (420, 25))
  expect harvest(cast([blade(:glory, 80, 500), blade(:bean, 80, 500 + distance)]), :bean) == fed
}

test "a vine shades itself" {
  expect harvest(cast([blade(:bean, 80, 501, worth: 8), blade(:bean, 80, 500)]), :bean) == 25
}

test "a tie feeds just one blade" {
  stops = cast([blade(:susan, 80, 500), blade(:bean, 80, 500)])
  expect (harvest(stops, :susan), harvest(stops, :bean)) == (25, 0)
}

test "there's no light beyond the first lane or the last" {
  expect harvest(cast([blade(:bean, 0, 500)]), :bean) == 15
  expect harvest(cast([blade(:bean, each(-500, 5000), 500)]), :bean) == 0
}

expect cast([]).all(stop => stop is none)
