test "leaves open along the stem, on alternate sides" {
  var plant = Plant(:bean, Vector { x: 100.0, y: 500.0 })
  for step in 1..=72 {
    plant.extend(Node { at: Vector { x: 100.0, y: 500.0 - F64(step) } }, step)
  }

  // There's a node at every 3, and a leaf at the first node past each 23.
  opened = plant.leaves[2..].map(leaf => (leaf.center.x, leaf.center.y, leaf.born))
  expect opened == [(84.0, 476.0, 24), (116.0, 452.0, 48), (84.0, 431.0, 69)]
}

test "a leaf takes a moment to open" {
  leaf = Leaf { joint: Vector {}, center: Vector {}, born: 100 }
  expect (leaf.radius(120), leaf.radius(140), leaf.radius(900)) == (9.0, 18.0, 18.0)
}
