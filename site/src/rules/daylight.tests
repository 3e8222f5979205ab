import ./plant { Leaf }

const noon = courtyard.sunset / 2

fn plant_with(species: Species, centers: [(Int, Int)]) -> Plant {
  leaves = centers.map(((x, y)) => {
    Leaf { joint: Vector {}, center: Vector { x: F64(x), y: F64(y) }, born: -100 }
  })

  Plant { species, stem: [], leaves }
}

fn light_on(plants: [Plant], tick: Int) -> Daylight {
  sun = Sun(tick)
  Daylight(sun, plants.flat_map(plant => sun.blades(plant)))
}

test "at noon a leaf starves the one under it, and in the morning it doesn't" {
  (over, under) = (plant_with(:glory, [(500, 300)]), plant_with(:bean, [(500, 600)]))
  at_noon = light_on([over, under], noon)
  expect rays.harvest(at_noon.stops, :glory) == 5 * 8
  expect rays.harvest(at_noon.stops, :bean) == 0
  expect at_noon.shader_of(under) == :glory
  expect at_noon.shader_of(over) is none

  at_sunrise = light_on([over, under], 0)
  expect rays.harvest(at_sunrise.stops, :bean) == 5 * 8
  expect at_sunrise.shader_of(under) is none
}

test "shadows fall to the right in the morning, and to the left in the evening" {
  plants = [plant_with(:glory, [(500, 300)])]
  (left, right) = (Vector { x: 300.0, y: 500.0 }, Vector { x: 700.0, y: 500.0 })
  (morning, evening) = (light_on(plants, 0), light_on(plants, courtyard.sunset))
  expect morning.is_lit(left) and not morning.is_lit(right)
  expect evening.is_lit(right) and not evening.is_lit(left)
  expect morning.is_lit(Vector { x: 400.0, y: 200.0 })
}

test "only the eight newest leaves earn in full" {
  plant = plant_with(:bean, List.filled_by(10, i => (100 + 80 * i, 600)))
  expect rays.harvest(light_on([plant], noon).stops, :bean) == 8 * 5 * 8 + 2 * 5
}

test "a rival counts as shading a vine once it takes a third of the rays" {
  under = plant_with(:bean, [(500, 600)])
  one_of_five = light_on([under, plant_with(:susan, [(532, 300)])], noon)
  two_of_five = light_on([under, plant_with(:susan, [(524, 300)])], noon)
  expect one_of_five.shader_of(under) is none
  expect two_of_five.shader_of(under) == :susan
  expect two_of_five.exposure(Sun(noon).blades(under)[0]) == 0.6
}

test "the rays reach every corner of the wall all day" {
  plant = plant_with(:bean, [(each(0, 1000), each(0, 1200))])
  expect rays.harvest(light_on([plant], each(0..=10) * 540).stops, :bean) >= 4 * 8
}

// This walks down a ray on the wall itself, so it shares none of the sun's measuring of leaves.
fn distance_to_first_leaf(start: Vector, direction: Vector, plant: Plant, radius: F64) -> F64 {
  var nearest = F64.infinity()
  for leaf in plant.leaves {
    distance = (leaf.center - start).dot(direction)
    if (start + direction * distance).distance_to(leaf.center) <= radius {
      nearest = min(nearest, distance)
    }
  }

  nearest
}

test "each ray stops at the first leaf on its line" (places: List<(u8, u8)>, time: u8) {
  plant = plant_with(:bean, places.map(((x, y)) => (400 + Int(x), 400 + Int(y))))
  light = light_on([plant], Int(time) * 21)
  for ray, stop in light.stops {
    start = light.sun.point(F64(ray * ray_spacing), -1000.0)
    traveled = stop.map(blade => F64(blade.depth + 1000)) else F64.infinity()

    // The sun's measures are rounded, so each can be out by a half.
    soonest = distance_to_first_leaf(start, light.sun.direction, plant, 18.51)
    latest = distance_to_first_leaf(start, light.sun.direction, plant, 18.49)
    expect soonest - 0.51 <= traveled <= latest + 0.51
  }
}
