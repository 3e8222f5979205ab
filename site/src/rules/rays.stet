// Which leaf each ray of sunlight feeds. Everything here is measured as the sun sees it, in whole
// numbers: `across` runs from one ray to the next, and `depth` runs along them, away from the sun.
import ./species { Species }

pub const ray_count = 220
pub const ray_spacing = 8

// A leaf turns to face the sun, so to a ray it's a flat blade at one depth. `worth` is the light
// that its vine gathers from each ray that feeds it.
pub data Blade { owner: Species, across: Int, half_width: Int, depth: Int, worth: u8 }

spec fn meets(ray: Int, blade: Blade) -> Bool {
  blade.across - blade.half_width <= ray * ray_spacing <= blade.across + blade.half_width
}

// The rays that would meet this blade if nothing were in the way. The second is one past the last.
pub fn Blade.rays(self) -> (Int, Int) {
  claim 0 <= result.0 and result.1 <= ray_count
  claim every ray in 0..ray_count { (result.0 <= ray < result.1) == meets(ray, self) }

  first = (@across - @half_width).ceil_div(ray_spacing)
  last = (@across + @half_width).floor_div(ray_spacing)
  (max(first, 0), min(last + 1, ray_count))
}

// A ray stops at a blade that it meets, and meets none sooner. It only misses if it meets none.
pub spec fn is_first_met(ray: Int, stop: Blade?, blades: [Blade]) -> Bool {
  match stop {
    some(fed) => blades.has(fed) and meets(ray, fed) and every other in blades {
      if meets(ray, other) { fed.depth <= other.depth }
    }
    none => every other in blades { not meets(ray, other) }
  }
}

// Returns the one blade that each ray feeds, if any. Of two at the same depth, it's the earlier.
pub fn cast(blades: [Blade]) -> List<Blade?> {
  claim result.size == ray_count
  claim every ray in 0..ray_count { is_first_met(ray, result[ray], blades) }

  var stops: List<Blade?> = List.filled(ray_count, none)
  for blade in blades {
    (first, end) = blade.rays()
    for ray in first..end {
      if stops[ray] is some(nearest) and nearest.depth <= blade.depth { continue }
      stops[ray] = blade
    }
  }

  stops
}

// The light that one vine gathers from all the rays.
pub fn harvest(stops: [Blade?], owner: Species) -> Int {
  claim result >= 0

  stops.sum(stop => gift(stop, owner))
}

fn gift(stop: Blade?, owner: Species) -> Int {
  if stop is some(blade) and blade.owner == owner { blade.worth } else { 0 }
}

pub proof fn no_ray_feeds_two_vines(stop: Blade?, one: Species, other: Species) {
  claim if one != other { gift(stop, one) == 0 or gift(stop, other) == 0 }
}

pub proof fn full_shade_earns_nothing(stops: [Blade?], owner: Species) {
  require every stop in stops { stop?.owner != owner }
  claim harvest(stops, owner) == 0
}
