// The light on the wall at one moment. This turns leaves into blades as the sun sees them, and
// leaves it to rays.stet to say which are fed.
import ./courtyard
import ./plant { Plant }
import ./rays { Blade, ray_count, ray_spacing }
import ./species { Species }
import ./vector { Vector }

const middle_across = F64(ray_count * ray_spacing / 2)

pub data Sun { tick: Int, direction: Vector }

pub fn Sun.new(tick: Int) -> Sun { Sun { tick, direction: -courtyard.toward_sun(tick) } }

fn Sun.across(self, point: Vector) -> Int {
  whole((point - courtyard.middle).dot(@direction.turned_left()) + middle_across)
}

fn Sun.depth(self, point: Vector) -> Int { whole((point - courtyard.middle).dot(@direction)) }

// The point on the wall that the sun sees at these measures.
pub fn Sun.point(self, across: F64, depth: F64) -> Vector {
  courtyard.middle + @direction.turned_left() * (across - middle_across) + @direction * depth
}

fn whole(measure: F64) -> Int { measure.round().to_int_clamped() }

// A blade for each of the plant's leaves, in the same order.
pub fn Sun.blades(self, plant: Plant) -> List<Blade> {
  List.filled_by(plant.leaves.size, index => {
    leaf = plant.leaves[index]
    Blade {
      owner: plant.species,
      across: @across(leaf.center),
      half_width: whole(leaf.radius(@tick)),
      depth: @depth(leaf.center),
      worth: plant.worth(index),
    }
  })
}

pub data Daylight { sun: Sun, stops: List<Blade?> }

pub fn Daylight.new(sun: Sun, blades: [Blade]) -> Daylight {
  Daylight { sun, stops: rays.cast(blades) }
}

// The blade that's fed by the ray nearest to this point, whether it's before the point or beyond.
pub fn Daylight.stop_near(self, point: Vector) -> Blade? {
  try @stops.get((@sun.across(point) + ray_spacing / 2).floor_div(ray_spacing))
}

pub fn Daylight.is_lit(self, point: Vector) -> Bool {
  blade = @stop_near(point) else return true
  @sun.depth(point) < blade.depth
}

// The share of a blade's rays that reach it, from 0 to 1.
pub fn Daylight.exposure(self, blade: Blade) -> F64 {
  (first, end) = blade.rays()
  if first >= end { return 0.0 }
  F64(@stops[first..end].count(stop => stop == blade)) / F64(end - first)
}

// The rival that takes the most rays from this plant's young leaves, if it takes a third of them.
pub fn Daylight.shader_of(self, plant: Plant) -> Species? {
  var wanted = Set<Int>()
  for index, blade in @sun.blades(plant) {
    if not plant.is_young(index) { continue }
    (first, end) = blade.rays()
    for ray in first..end { wanted.add(ray) }
  }

  var taken = List.filled(Species.all.size, 0)
  for ray in wanted {
    if @stops[ray] is some(fed) and fed.owner != plant.species { taken[Int(fed.owner)] += 1 }
  }

  rival = try Species.all.max_by(species => taken[Int(species)])
  if taken[Int(rival)] > 0 and taken[Int(rival)] * 3 >= wanted.size { rival } else { none }
}
