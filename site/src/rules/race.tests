import random
import ./driving { curl_up }
import ./headway
import ./ledger { light_per_unit }
import ./referee { Referee }
import ./sweep { Sweep }
import ./vector { Vector }

const reach_up = Controls { sweep: Sweep { reach: 150 } }

// A race that has somehow come to this, for tests that need to set the light or the standings.
pub fn staged(
  supports: [Support],
  vines: [Vine],
  tick: Int,
  arrivals: Map<Species, Int> = Map(),
  players_pot: Pot = :left,
) -> Race {
  Race { trellis: supports, players_pot, tick, vines, daylight: shine(vines, tick), arrivals }
}

test "the rivals are planted to the right of the player, and the trellis stays as it is" {
  (players_pot, across) = each(
    (Pot.left, [140.0, 380.0, 620.0, 860.0]),
    (Pot.second, [380.0, 620.0, 860.0, 140.0]),
    (Pot.third, [620.0, 860.0, 140.0, 380.0]),
    (Pot.right, [860.0, 140.0, 380.0, 620.0]),
  )

  race = Race(7, players_pot: players_pot)
  expect race.trellis == Race(7).trellis
  for index, vine in race.vines {
    rim = Vector { x: across[index], y: 1160.0 }
    expect vine.shoot.plant.stem[0].at == rim and vine.shoot.tip == rim
    expect race.trellis[vine.shoot.hold.support].foot == rim
  }
}

test "a seedling's first tick of light buys its first unit" {
  var race = Race(1, players_pot: Pot.all[each(0..4)])
  race.advance([reach_up; 4])
  for vine in race.vines {
    expect light_per_unit <= vine.ledger.light < 2 * light_per_unit
    expect vine.shoot.tip.distance_to(courtyard.rim(race.pot(vine.species()))).is_near(0.26, 0.001)
  }
}

test "a vine that heads for the patch wins, and then rests until sunset" {
  var race = Race(1)
  var spent_on_arrival = 0
  while not race.is_over() {
    offset = courtyard.patch(race.tick) - race.vine(:bindweed).shoot.hold.at
    race.advance([curl_up, curl_up, Controls { sweep: Sweep.reaching(offset) }, curl_up])
    if race.arrivals.get(:bindweed) == race.tick {
      expect race.vine(:bindweed).shoot.stem_end.y <= 110.0
      spent_on_arrival = race.vine(:bindweed).ledger.spent
    }
  }

  expect race.tick == courtyard.sunset and race.arrivals.keys() == [:bindweed]
  expect race.vine(:bindweed).ledger.spent == spent_on_arrival

  // The patch ends at 370, and the others are still in their pots at 380, 140 and 860.
  expect race.standings() == [:bindweed, :bean, :glory, :susan]
}

test "a vine that twines along a top string away from the patch can turn back and arrive" {
  var race = Race(13), controls = Controls { sweep: Sweep { reach: 170, lean: -4 } }
  while not race.has_arrived(:glory) and not race.is_over() {
    shoot = race.vine(:glory).shoot
    if shoot.activity == :circling and shoot.hold.at.y == courtyard.patch_level {
      controls.sweep.lean = 90
    }

    race.advance([controls, curl_up, curl_up, curl_up])
  }

  expect controls.sweep.lean == 90 and race.has_arrived(:glory)
}

test "no steering makes more stem than the light has paid for" (moves: [Controls; 12], wall: u8) {
  set_time_limit(120s)
  var race = Race(wall)
  for controls in moves {
    for _ in 0..40 { race.advance([controls; 4]) }
  }

  // The best that a unit can do is 0.5 along a string and 0.48 across it, as the stem coils.
  for vine in race.vines {
    stem = vine.shoot.plant.stem
    var length = 0.0
    for index in 1..stem.size { length += stem[index].at.distance_to(stem[index - 1].at) }
    expect length <= 0.7 * F64(vine.ledger.earned())
  }
}

test "four vines that are steered at random keep within the limits all day" {
  set_time_limit(5m)
  wall = each(1..=12)
  var race = Race(wall, players_pot: Pot.all[each(0..4)])
  var rng = random.new(wall)
  var controls = [Controls {}; 4]
  var referee = Referee(race)
  while not race.is_over() {
    // Each vine changes its sweep about twice a second, and lets go about every ten.
    for edit one in controls {
      if rng.below(30) == 0 {
        one.sweep = Sweep.nearest(rng.between(50, 220), rng.between(-120, 120))
      }

      one.lets_go = rng.below(600) == 0
    }

    race.advance(controls)
    referee.check_tick(race)
  }

  // The steering has to get somewhere, or the referee would have little to check. Just one vine
  // lets go so low on its first cane that no sweep of its own happens on the way up.
  for vine in race.vines {
    if (wall, race.players_pot, vine.species()) == (1, :right, :glory) {
      way_up = headway.best_sweep(vine.shoot, race.trellis) else panic("no wall has a dead end")
      expect headway.of_sweep(way_up, vine.shoot, race.trellis) == :climb
    } else {
      expect vine.shoot.catches.size >= 3
    }
  }
}

// A leaf as it stands on the wall, worked out without the sun's measures.
data OpenLeaf { owner: Species, center: Vector, radius: F64, worth: Int }

fn open_leaves(race: Race) -> List<OpenLeaf> {
  var found = List<OpenLeaf>()
  for owner in Species.all {
    for newer, leaf in race.vine(owner).shoot.plant.leaves.reversed() {
      radius = (0.45 * F64(race.tick - leaf.born)).clamp(1.8, 18.0)
      found.push(OpenLeaf {
        owner,
        center: leaf.center,
        radius,
        worth: if newer < 12 { 12 } else { 1 },
      })
    }
  }

  found
}

// How far a ray goes before it meets the leaf. The sun rounds a leaf's place and size, so `doubt`
// is 1 to count a leaf that the ray only just meets, and -1 to leave that out.
fn OpenLeaf.met_after(self, start: Vector, direction: Vector, doubt: F64) -> F64? {
  distance = (@center - start).dot(direction)
  is_in_line = (start + direction * distance).distance_to(@center) <= @radius + 1.001 * doubt
  if is_in_line and (distance - 210.5).abs() <= 210.0 + 0.001 * doubt { distance } else { none }
}

test "in a tangle of four vines, each ray feeds the owner of the first leaf on its line" {
  set_time_limit(120s)
  (wall, tick) = each((1, 0), (2, 700), (3, 1900), (4, 3300))
  var race = Race(wall)
  while race.tick < tick {
    race.advance([40, 15, -15, -40].map(lean => Controls { sweep: Sweep.nearest(170, lean) }))
  }

  leaves = open_leaves(race)
  direction = -courtyard.toward_sun(tick)
  for ray, stop in race.daylight.stops {
    entry = rays.landing_of(ray) - rays.ray_length
    start = race.daylight.sun.point(F64(rays.across_of(ray)), F64(entry))
    surely_met = leaves.filter_map(leaf => leaf.met_after(start, direction, -1.0))
    if stop is some(fed) {
      traveled = F64(fed.depth - entry)
      expect surely_met.all(distance => distance >= traveled - 0.501)
      expect leaves.any(leaf => {
        leaf.owner == fed.owner
          and leaf.worth == fed.worth
          and leaf.met_after(start, direction, 1.0) is some(distance)
          and distance.is_near(traveled, 0.501)
      })
    } else {
      expect surely_met.is_empty()
    }
  }
}
