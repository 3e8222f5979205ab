// Which leaf each ray of sunlight feeds. Everything here is measured as the sun sees it, in whole
// numbers: `across` runs from one ray to the next, and `depth` runs along them, away from the sun.
//
// The sun is in front of the wall as well as above it. So each ray slants in among the leaves at
// some depth, and lands on the bricks `ray_length` further on, unless it meets a leaf first. That's
// why a shadow is darkest just under its leaf, and fades with distance.
import ./species { Species }

pub const lane_width = 8
pub const ray_length = 420
const ray_spacing = 84

// The rays fill a square of this size, in lanes that run side by side.
pub const extent = 1680
const lane_count = extent / lane_width
const rays_per_lane = (extent + ray_length) / ray_spacing
pub const ray_count = lane_count * rays_per_lane

// A leaf turns to face the sun, so to a ray it's a flat blade at one depth. `worth` is the light
// that its vine gathers from each ray that feeds it.
pub data Blade { owner: Species, across: Int, half_width: Int, depth: Int, worth: u8 }

pub fn across_of(ray: Int) -> Int { ray / rays_per_lane * lane_width }

// The depth at which a ray lands on the bricks.
pub fn landing_of(ray: Int) -> Int {
  ray % rays_per_lane * ray_spacing + stagger(ray / rays_per_lane)
}

// Neighboring lanes are out of step, so that a shadow fades smoothly.
fn stagger(lane: Int) -> Int { lane * 34 % ray_spacing }

pub spec fn meets(ray: Int, blade: Blade) -> Bool {
  blade.across - blade.half_width <= across_of(ray) <= blade.across + blade.half_width
    and landing_of(ray) - ray_length < blade.depth <= landing_of(ray)
}

spec fn lists_rays_below(end: Int, listed: [Int], blade: Blade) -> Bool {
  every ray in 0..min(end, ray_count) {
    if meets(ray, blade) { listed.has(ray) }
  }
}

// The rays that would meet this blade if nothing were in the way.
pub fn Blade.rays(self) -> List<Int> {
  claim every ray in result { 0 <= ray < ray_count and meets(ray, self) }
  claim lists_rays_below(ray_count, result, self)

  var found = List<Int>()
  first_lane = max((@across - @half_width).ceil_div(lane_width), 0)
  end_lane = min((@across + @half_width).floor_div(lane_width) + 1, lane_count)
  for lane in first_lane..end_lane {
    invariant lists_rays_below(lane * rays_per_lane, found, self)

    first = (@depth - stagger(lane)).ceil_div(ray_spacing)
    for step in max(first, 0)..min(first + ray_length / ray_spacing, rays_per_lane) {
      found.push(lane * rays_per_lane + step)
    }
  }

  found
}

// A ray stops at a blade that it meets, and meets none sooner. It only misses if it meets none.
pub spec fn is_first_met(ray: Int, stop: Blade?, blades: [Blade]) -> Bool {
  match stop {
    some(fed) => blades.has(fed) and meets(ray, fed) and every other in blades {
      if meets(ray, other) { fed.depth <= other.depth }
    }
    none => every other in blades { not meets(ray, other) }
  }
}

// Returns the one blade that each ray feeds, if any. Of two at the same depth, it's the earlier.
pub fn cast(blades: [Blade]) -> List<Blade?> {
  claim result.size == ray_count
  claim every ray in 0..ray_count { is_first_met(ray, result[ray], blades) }

  var stops: List<Blade?> = List.filled(ray_count, none)
  for done, blade in blades {
    met = blade.rays()
    for at, ray in met {
      // A ray that has been visited takes this blade into account, and the rest don't yet.
      invariant every other in 0..ray_count {
        is_first_met(
          other,
          stops[other],
          blades[..if met[..at].has(other) { done + 1 } else { done }],
        )
      }

      if stops[ray] is some(nearest) and nearest.depth <= blade.depth { continue }
      stops[ray] = blade
    }
  }

  stops
}

// The light that one vine gathers from all the rays.
pub fn harvest(stops: [Blade?], owner: Species) -> Int {
  claim result >= 0 and result == stops.sum(stop => gift(stop, owner))

  stops.sum(stop => gift(stop, owner))
}

fn gift(stop: Blade?, owner: Species) -> Int {
  claim if stop is some(fed) and fed.owner == owner { result == fed.worth } else { result == 0 }

  if stop is some(blade) and blade.owner == owner { blade.worth } else { 0 }
}

pub proof fn no_ray_feeds_two_vines(stop: Blade?, one: Species, other: Species) {
  claim if one != other { gift(stop, one) == 0 or gift(stop, other) == 0 }
}

// No light is made up or lost. Between them, the four vines gather each ray's gift just once.
pub proof fn each_ray_is_gathered_once(stops: [Blade?]) {
  claim Species.all.sum(owner => harvest(stops, owner))
    == stops.sum(stop => Int(stop?.worth else 0))
}

// A leaf that's in the rays' square, and as wide as a lane, is never missed by all of them.
pub proof fn no_leaf_slips_between_rays(blade: Blade) {
  require 0 <= blade.across < extent - lane_width and 0 <= blade.depth <= extent
  require 2 * blade.half_width >= lane_width
  claim any ray in 0..ray_count { meets(ray, blade) }

  spec lane = (blade.across + lane_width / 2) / lane_width
  prove meets(lane * rays_per_lane + (blade.depth - stagger(lane)).ceil_div(ray_spacing), blade)
}

pub proof fn full_shade_earns_nothing(stops: [Blade?], owner: Species) {
  require every stop in stops { stop?.owner != owner }
  claim harvest(stops, owner) == 0
}
