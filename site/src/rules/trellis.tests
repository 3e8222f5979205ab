test "a wall's number decides its trellis" {
  expect build(7) == build(7)
  expect build(7) != build(8)
}

test "every support is on the wall, and the right way up" (wall_number: Int) {
  for support in build(wall_number) {
    expect 0.0 < support.top.y <= support.foot.y < courtyard.height
    expect [support.foot, support.top].all(end => 0.0 < end.x < courtyard.width)
    expect support.foot.distance_to(support.top) > 50.0
  }
}

test "each pot has its own cane" {
  for pot in Pot.all { expect build(1)[Int(pot)].foot == courtyard.rim(pot) }
}
