// The light on the wall at one moment. This turns leaves into blades as the sun sees them, and
// leaves it to rays.stet to say which are fed.
import ./courtyard
import ./plant { Plant, leaf_radius, young_worth }
import ./rays { Blade }
import ./species { Species, player }
import ./vector { Vector }

// The middle of the wall is in the middle of the rays.
const half_extent = F64(rays.extent / 2)

pub data Sun { tick: Int, direction: Vector }

pub fn Sun.new(tick: Int) -> Sun { Sun { tick, direction: -courtyard.toward_sun(tick) } }

fn Sun.across(self, point: Vector) -> Int {
  whole((point - courtyard.middle).dot(@direction.turned_left()) + half_extent)
}

fn Sun.depth(self, point: Vector) -> Int {
  whole((point - courtyard.middle).dot(@direction) + half_extent)
}

// The point on the wall that the sun sees at these measures.
pub fn Sun.point(self, across: F64, depth: F64) -> Vector {
  courtyard.middle
    + @direction.turned_left() * (across - half_extent)
    + @direction * (depth - half_extent)
}

fn whole(measure: F64) -> Int { measure.round().to_int_clamped() }

// What one leaf is to the rays. The twelve newest leaves are worth twelve times the others.
pub spec fn blade_of(sun: Sun, plant: Plant, index: Int) -> Blade {
  require 0 <= index < plant.leaves.size

  leaf = plant.leaves[index]
  Blade {
    owner: plant.species,
    across: sun.across(leaf.center),
    half_width: whole(leaf.radius(sun.tick)),
    depth: sun.depth(leaf.center),
    worth: if plant.leaves.size - index <= 12 { 12 } else { 1 },
  }
}

// A blade for each of the plant's leaves, in the same order.
pub fn Sun.blades(self, plant: Plant) -> List<Blade> {
  claim result.size == plant.leaves.size
  claim every index, blade in result { blade == blade_of(self, plant, index) }

  List.filled_by(plant.leaves.size, index => {
    leaf = plant.leaves[index]
    Blade {
      owner: plant.species,
      across: @across(leaf.center),
      half_width: whole(leaf.radius(@tick)),
      depth: @depth(leaf.center),
      worth: plant.worth(index),
    }
  })
}

pub data Daylight { sun: Sun, stops: List<Blade?> }

pub fn Daylight.new(sun: Sun, blades: [Blade]) -> Daylight {
  Daylight { sun, stops: rays.cast(blades) }
}

// Of the rays through a point, the share that get that far, and the share that go on from there to
// feed a victim's young leaves.
pub data Prospect { lit: F64, stolen: F64 }

// What a leaf would find if it opened at this point.
pub fn Daylight.prospect(self, point: Vector, victims: [Species]) -> Prospect {
  (across, depth) = (@sun.across(point), @sun.depth(point))

  // Whose leaf it is makes no difference to the rays that would meet it.
  passing = Blade { owner: player, across, half_width: whole(leaf_radius), depth, worth: 0 }.rays()
  arriving = passing.filter(ray => (@stops[ray]?.depth else Int.max_value()) > depth)
  stolen = arriving.count(ray => {
    @stops[ray] is some(fed) and victims.has(fed.owner) and fed.worth == young_worth
  })

  Prospect { lit: share(arriving.size, passing.size), stolen: share(stolen, passing.size) }
}

// The share of a blade's rays that reach it, from 0 to 1.
pub fn Daylight.exposure(self, blade: Blade) -> F64 {
  passing = blade.rays()
  share(passing.count(ray => @stops[ray] == blade), passing.size)
}

fn share(part: Int, total: Int) -> F64 {
  if total == 0 { 0.0 } else { F64(part) / F64(total) }
}

// The rival that takes the most rays from this plant's young leaves, if it takes a third of them.
pub fn Daylight.shader_of(self, plant: Plant) -> Species? {
  var wanted = Set<Int>()
  for index, blade in @sun.blades(plant) {
    if not plant.is_young(index) { continue }
    for ray in blade.rays() { wanted.add(ray) }
  }

  var taken = List.filled(Species.all.size, 0)
  for ray in wanted {
    if @stops[ray] is some(fed) and fed.owner != plant.species { taken[Int(fed.owner)] += 1 }
  }

  rival = try Species.all.max_by(species => taken[Int(species)])
  if taken[Int(rival)] > 0 and taken[Int(rival)] * 3 >= wanted.size { rival } else { none }
}
