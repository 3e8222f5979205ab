import ./plant { Leaf }

const noon = courtyard.noon

fn plant_with(species: Species, centers: [(Int, Int)]) -> Plant {
  leaves = centers.map(((x, y)) => {
    Leaf { joint: Vector {}, center: Vector { x: F64(x), y: F64(y) }, born: -100 }
  })

  Plant { species, stem: [], leaves }
}

fn light_on(plants: [Plant], tick: Int) -> Daylight {
  sun = Sun(tick)
  Daylight(sun, plants.flat_map(plant => sun.blades(plant)))
}

test "at noon a leaf shades the one under it, and in the morning it doesn't" {
  (over, under) = (plant_with(:glory, [(500, 348)]), plant_with(:bean, [(500, 600)]))
  at_noon = light_on([over, under], noon)
  expect rays.harvest(at_noon.stops, :glory) == 25 * 12
  expect rays.harvest(at_noon.stops, :bean) == 15 * 12
  expect at_noon.shader_of(under) == :glory
  expect at_noon.shader_of(over) is none

  in_morning = light_on([over, under], 0)
  expect rays.harvest(in_morning.stops, :bean) == 25 * 12
  expect in_morning.shader_of(under) is none
}

test "shadows fall to the right in the morning, and to the left in the evening" {
  (tick, side) = each((0, 1.0), (2 * noon, -1.0))
  light = light_on([plant_with(:glory, [(500, 300)])], tick)

  // The sun is 14 degrees from overhead, and these points are 252 from the leaf.
  expect light.prospect(Vector { x: 500.0 + 60.96 * side, y: 544.51 }, []).lit == 0.6
  expect light.prospect(Vector { x: 500.0 - 60.96 * side, y: 544.51 }, []).lit == 1.0
}

test "a place just over a leaf would steal its light, if it's a victim's" {
  light = light_on([plant_with(:glory, [(500, 600)])], noon)
  over = Vector { x: 500.0, y: 516.0 }
  expect light.prospect(over, [:glory]) == Prospect { lit: 1.0, stolen: 0.8 }
  expect light.prospect(over, [:bean]) == Prospect { lit: 1.0, stolen: 0.0 }
}

test "only the twelve newest leaves earn in full" {
  plant = plant_with(:bean, List.filled_by(14, i => (100 + 56 * i, 600)))
  expect rays.harvest(light_on([plant], noon).stops, :bean) == 12 * 25 * 12 + 2 * 25
}

test "a rival counts as shading a vine once it takes a third of the rays" {
  under = plant_with(:bean, [(500, 600)])
  one_of_five = light_on([under, plant_with(:susan, [(532, 599)])], noon)
  two_of_five = light_on([under, plant_with(:susan, [(524, 599)])], noon)
  expect one_of_five.shader_of(under) is none
  expect two_of_five.shader_of(under) == :susan
  expect two_of_five.exposure(Sun(noon).blades(under)[0]) == 0.6
}

test "of two rivals that each take a third of the rays, only the one that takes more is shading" {
  (more, less) = each((Species.glory, Species.susan), (Species.susan, Species.glory))
  under = plant_with(:bean, [(500, 600)])
  (two_of_five, three_of_five) = (plant_with(less, [(524, 599)]), plant_with(more, [(484, 599)]))
  expect light_on([under, two_of_five], noon).shader_of(under) == less
  expect light_on([under, two_of_five, three_of_five], noon).shader_of(under) == more
}

test "the rays reach every corner of the wall all day" {
  plant = plant_with(:bean, [(each(0, 1000), each(30, 1190))])
  expect rays.harvest(light_on([plant], each(0..=10) * 480).stops, :bean) >= 20 * 12
}

// This follows a ray on the wall itself, so it shares none of the sun's measuring of leaves. Those
// measures are rounded, so `doubt` says what to make of a leaf that the ray only just meets.
fn distance_to_first_leaf(start: Vector, direction: Vector, plant: Plant, doubt: F64) -> F64 {
  var nearest = F64.infinity()
  for leaf in plant.leaves {
    distance = (leaf.center - start).dot(direction)
    is_in_line = (start + direction * distance).distance_to(leaf.center) <= 18.5 + doubt
    if is_in_line and 0.5 - doubt <= distance <= 420.5 + doubt { nearest = min(nearest, distance) }
  }

  nearest
}

test "each ray stops at the first leaf on its line" (places: List<(u8, u8)>, time: u8) {
  plant = plant_with(:bean, places.map(((x, y)) => (400 + Int(x), 400 + Int(y))))
  light = light_on([plant], Int(time) * 18)
  for ray, stop in light.stops {
    entry = rays.landing_of(ray) - rays.ray_length
    start = light.sun.point(F64(rays.across_of(ray)), F64(entry))
    traveled = stop.map(blade => F64(blade.depth - entry)) else F64.infinity()
    soonest = distance_to_first_leaf(start, light.sun.direction, plant, 0.01)
    latest = distance_to_first_leaf(start, light.sun.direction, plant, -0.01)
    expect soonest - 0.51 <= traveled <= latest + 0.51
  }
}
