import ./ledger { light_per_unit }
import ./sweep { Sweep }

const reach_up = Controls { sweep: Sweep { reach: 150 } }
const curl_up = Controls { sweep: Sweep { reach: 50, lean: 120 }, lets_go: true }

test "a seedling's first tick of light buys its first unit" {
  var race = Race(1)
  race.advance([reach_up; 4])
  for vine in race.vines {
    expect light_per_unit <= vine.ledger.light < 2 * light_per_unit
    expect vine.shoot.tip.distance_to(courtyard.pot(vine.species())).is_near(0.26, 0.001)
  }
}

test "a vine that heads for the patch wins, and then rests until sunset" {
  var race = Race(1)
  var spent_on_arrival = 0
  while not race.is_over() {
    offset = courtyard.patch(race.tick) - race.vine(:bindweed).shoot.hold.at
    race.advance([curl_up, curl_up, Controls { sweep: Sweep.reaching(offset) }, curl_up])
    if race.arrivals.get(:bindweed) == race.tick {
      expect race.vine(:bindweed).shoot.stem_end.y <= 110.0
      spent_on_arrival = race.vine(:bindweed).ledger.spent
    }
  }

  expect race.tick == courtyard.sunset and race.arrivals.keys() == [:bindweed]
  expect race.vine(:bindweed).ledger.spent == spent_on_arrival

  // The patch ends at 370, and the others are still in their pots at 380, 140 and 860.
  expect race.standings() == [:bindweed, :bean, :glory, :susan]
}

test "no steering makes more stem than the light has paid for" (moves: [Controls; 12], wall: u8) {
  set_time_limit(120s)
  var race = Race(wall)
  for controls in moves {
    for _ in 0..40 { race.advance([controls; 4]) }
  }

  // The best that a unit can do is 0.5 along a string and 0.48 across it, as the stem coils.
  for vine in race.vines {
    stem = vine.shoot.plant.stem
    var length = 0.0
    for index in 1..stem.size { length += stem[index].at.distance_to(stem[index - 1].at) }
    expect length <= 0.7 * F64(vine.ledger.earned())
  }
}
