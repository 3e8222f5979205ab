// Four vines on one wall, which race until they've all reached the sun patch or the sun has set.
import ./courtyard
import ./daylight { Daylight, Sun, blade_of }
import ./plant { ticks_to_bloom }
import ./pots { Pot, pot_of }
import ./rays { Blade, harvest, meets, ray_count }
import ./shoot { Controls, keeps_to_forecast }
import ./species { Species }
import ./support { Support }
import ./trellis
import ./vine { Vine, sprint_pace }

// The top of the wall reaches down to here, which takes in the coils of a vine on the top strings.
const foot_of_top = courtyard.patch_level + 5.0

pub type Race {
  pub readonly trellis: List<Support>,
  // This decides who started from which pot.
  pub readonly players_pot: Pot,
  pub readonly tick: Int = 0,
  // These are in the order of the species.
  pub readonly vines: List<Vine>,
  pub readonly daylight: Daylight,
  // The tick when each vine reached the sun patch, for those that have.
  pub readonly arrivals: Map<Species, Int> = Map(),
}
  // Each species has one vine, so a ray that feeds a species feeds just one vine.
  claim @vines.size == Species.all.size
  claim every index, vine in @vines { Int(vine.species()) == index }
  // The light is never out of date. Each ray stops at the first of the leaves that there are now.
  claim identical(@daylight.sun, Sun(@tick)) and @daylight.stops.size == ray_count
  claim every ray in 0..ray_count {
    is_first_leaf(ray, @daylight.stops[ray], @vines, @daylight.sun)
  }

// A ray stops at a leaf that it meets, in the name of that leaf's vine, and no leaf of any vine
// meets it sooner. It only misses if it meets none.
spec fn is_first_leaf(ray: Int, stop: Blade?, vines: [Vine], sun: Sun) -> Bool {
  is_real = if stop is some(fed) { meets(ray, fed) and is_some_leaf(fed, vines, sun) }
  is_real and every vine in vines {
    every index in 0..vine.shoot.plant.leaves.size {
      blade = blade_of(sun, vine.shoot.plant, index)
      if meets(ray, blade) { stop is some(fed) and fed.depth <= blade.depth }
    }
  }
}

spec fn is_some_leaf(blade: Blade, vines: [Vine], sun: Sun) -> Bool {
  any vine in vines {
    any index in 0..vine.shoot.plant.leaves.size { blade == blade_of(sun, vine.shoot.plant, index) }
  }
}

pub fn Race.new(wall_number: Int, players_pot: Pot = :left) -> Race {
  claim every vine in result.vines { vine.ledger.light == 0 }
  claim result.players_pot == players_pot
  claim every vine in result.vines {
    vine.shoot.is_planted_in(pot_of(vine.species(), players_pot))
  }

  supports = trellis.build(wall_number)
  vines = Species.all.map(species => Vine(species, pot_of(species, players_pot), supports))
  Race { trellis: supports, players_pot, vines, daylight: shine(vines, 0) }
}

// Every leaf becomes one blade, and there are no others.
fn all_blades(vines: [Vine], sun: Sun) -> List<Blade> {
  claim result.size == vines.sum(vine => vine.shoot.plant.leaves.size)
  claim every blade in result { is_some_leaf(blade, vines, sun) }
  claim every vine in vines {
    every index in 0..vine.shoot.plant.leaves.size {
      result.has(blade_of(sun, vine.shoot.plant, index))
    }
  }

  vines.flat_map(vine => sun.blades(vine.shoot.plant))
}

fn shine(vines: [Vine], tick: Int) -> Daylight {
  claim identical(result.sun, Sun(tick)) and result.stops.size == ray_count
  claim every ray in 0..ray_count { is_first_leaf(ray, result.stops[ray], vines, result.sun) }

  sun = Sun(tick)
  Daylight(sun, all_blades(vines, sun))
}

pub fn Race.vine(self, species: Species) -> read Vine { @vines[Int(species)] }

pub fn Race.pot(self, species: Species) -> Pot { pot_of(species, @players_pot) }

pub fn Race.has_arrived(self, species: Species) -> Bool { @arrivals.has(species) }

// The last vine to arrive is given time to flower.
pub fn Race.is_over(self) -> Bool {
  in_flower = @arrivals.count((_, arrival) => arrival + ticks_to_bloom <= @tick)
  in_flower == @vines.size or @tick >= courtyard.sunset
}

// Moves on by one tick, given each vine's controls. A vine that has arrived rests, though its
// leaves still cast shade.
pub fn Race.advance(edit self, controls: [Controls]) {
  require controls.size == @vines.size
  claim @tick == old @tick + 1
    and identical(@trellis, old @trellis)
    and @players_pot == old @players_pot

  // A vine that's racing gains just the light of the rays that stopped at its own leaves.
  claim every index, before in old @vines {
    @vines[index].ledger.light - before.ledger.light
      == if old @has_arrived(before.species()) {
        0
      } else {
        harvest(old @daylight.stops, before.species())
      }
  }

  // A vine that has arrived stays just as it was, and keeps its time.
  claim every index, before in old @vines {
    if old @has_arrived(before.species()) { identical(@vines[index], before) }
  }

  claim every species, tick in old @arrivals { @arrivals.get(species) == tick }

  // Any other arrives just when its stem is in the sun patch.
  claim every vine in @vines {
    if not (old @arrivals).has(vine.species()) {
      @arrivals.get(vine.species())
        == if courtyard.is_in_patch(vine.shoot.stem_end, @tick) { some(@tick) } else { none }
    }
  }

  // A circling vine only catches what was forecast for the sweep that it was given.
  claim every index, before in old @vines {
    if before.shoot.activity == :circling {
      keeps_to_forecast(@vines[index].shoot, before.shoot, controls[index].sweep, @trellis)
    }
  }

  // Whoever steers it, no vine grows faster than a sprint.
  claim every index, before in old @vines {
    @vines[index].shoot.units_grown - before.shoot.units_grown <= sprint_pace
  }

  for index in 0..@vines.size {
    species = @vines[index].species()
    if @arrivals.has(species) { continue }
    @vines[index].advance(harvest(@daylight.stops, species), controls[index], @trellis, @tick)
  }

  @tick += 1
  @daylight = shine(@vines, @tick)
  for done, vine in @vines {
    invariant every index, other in @vines {
      if not (old @arrivals).has(other.species()) {
        is_in = index < done and courtyard.is_in_patch(other.shoot.stem_end, @tick)
        @arrivals.get(other.species()) == if is_in { some(@tick) } else { none }
      }
    }

    if courtyard.is_in_patch(vine.shoot.stem_end, @tick) and not @arrivals.has(vine.species()) {
      @arrivals[vine.species()] = @tick
    }
  }
}

// The top strings are 60 down, and a vine that's up to 5 below them is at the top too.
spec fn Race.is_racing_at_top(self, species: Species) -> Bool {
  not @has_arrived(species) and @vine(species).shoot.stem_end.y <= 65.0
}

spec fn Race.distance_left(self, species: Species) -> F64 {
  @vine(species).shoot.stem_end.distance_to(courtyard.patch(@tick))
}

// Whether one vine arrived before another. If neither has, it's whether the one is higher, or if
// both are at the top, whether it's nearer the patch, or as near and from a pot further left.
spec fn Race.is_ahead(self, one: Species, other: Species) -> Bool {
  if @arrivals.get(one) is some(tick) { return tick < (@arrivals.get(other) else Int.max_value()) }
  if @is_racing_at_top(one) and @is_racing_at_top(other) {
    return @distance_left(one) < @distance_left(other)
      or (@distance_left(one) == @distance_left(other) and Int(@pot(one)) < Int(@pot(other)))
  }

  not @has_arrived(other) and @vine(one).shoot.stem_end.y < @vine(other).shoot.stem_end.y
}

// The vines from first place to last. Those that haven't arrived go by height, then by how near
// they are to the patch, and then by their pots. All those at the top count as equally high.
pub fn Race.standings(self) -> List<Species> {
  claim is_permutation(result, Species.all)
  claim every later in 0..result.size {
    every earlier in 0..later { not @is_ahead(result[later], result[earlier]) }
  }

  Species.all.sorted_by(species => {
    end = @vine(species).shoot.stem_end
    arrival = @arrivals.get(species) else Int.max_value()
    level = if @has_arrived(species) { end.y } else { max(end.y, foot_of_top) }
    distance = end.distance_to(courtyard.patch(@tick))
    (arrival, level.ordered_bits(), distance.ordered_bits(), Int(@pot(species)))
  })
}

// Vines that arrive in the same tick share a place.
pub fn Race.place(self, species: Species) -> Int {
  if @arrivals.get(species) is some(tick) { return 1 + @arrivals.count((_, other) => other < tick) }

  1 + (@standings().find(species) else panic("every vine has a standing"))
}

// No vine at the top loses a place to one that has further to go.
pub proof fn nearer_is_placed_first(race: Race, nearer: Species, further: Species) {
  claim if race.is_racing_at_top(nearer)
      and race.is_racing_at_top(further)
      and race.distance_left(nearer) < race.distance_left(further) {
    race.place(nearer) < race.place(further)
  }
}
