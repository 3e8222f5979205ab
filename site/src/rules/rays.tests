fn blade(owner: Species, across: Int, depth: Int, worth: u8 = 1) -> Blade {
  Blade { owner, across, half_width: 16, depth, worth }
}

test "a blade in the open is fed by every ray across its width" {
  // It spans 64 to 96, which has the rays at 64, 72, 80, 88 and 96.
  stops = cast([blade(:bean, 80, 0, worth: 3)])
  expect harvest(stops, :bean) == 15
  expect harvest(stops, :glory) == 0
}

test "the nearer blade takes the rays that two share, whichever is listed first" {
  (near, far) = (blade(:glory, 96, 10), blade(:bean, 80, 500))
  stops = cast(each([near, far], [far, near]))
  expect (harvest(stops, :glory), harvest(stops, :bean)) == (5, 2)
}

test "a vine shades itself" {
  expect harvest(cast([blade(:bean, 80, 9, worth: 8), blade(:bean, 80, 0)]), :bean) == 5
}

test "a tie feeds just one blade" {
  stops = cast([blade(:susan, 80, 7), blade(:bean, 80, 7)])
  expect (harvest(stops, :susan), harvest(stops, :bean)) == (5, 0)
}

test "there's no light beyond the first ray or the last" {
  expect harvest(cast([blade(:bean, 0, 0)]), :bean) == 3
  expect harvest(cast([blade(:bean, each(-500, 5000), 0)]), :bean) == 0
}

expect cast([]).all(stop => stop is none)
