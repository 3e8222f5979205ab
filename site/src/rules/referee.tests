// An onlooker for the tests that run whole races. It holds all four vines to the same limits at
// every tick. Those are written out here, so that a change to the rules can't move them.
import ./race { Race }
import ./shoot { Activity, Shoot }
import ./support { Support }
import ./sweep { Hold }
import ./vector { Vector }
import ./vine { Vine }

const rounding = 1e-9

// A tip goes 170 from its hold at most, and catches what's within 3 of it.
const longest_reach = 170.0
const touch = 3.0

// The best that a unit can do is 0.5 along a string and 0.48 across it, as the stem coils.
const most_stem_per_unit = 0.7
const most_tip_per_unit = 3.2
const stem_per_leaf = 23.0

// How a vine stood at the last tick. `length` is that of its stem, over this many nodes.
data Stance {
  activity: Activity,
  hold: Hold,
  tip: Vector,
  stem_end: Vector,
  spent: Int,
  nodes: Int,
  length: F64,
}

fn Stance.new(vine: Vine, length: F64) -> Stance {
  shoot = vine.shoot
  Stance {
    activity: shoot.activity,
    hold: shoot.hold,
    tip: shoot.tip,
    stem_end: shoot.stem_end,
    spent: vine.ledger.spent,
    nodes: shoot.plant.stem.size,
    length,
  }
}

pub type Referee { stances: List<Stance> }

pub fn Referee.new(race: Race) -> Referee {
  Referee { stances: race.vines.map(vine => Stance(vine, 0.0)) }
}

// Call this after each tick.
pub fn Referee.check_tick(edit self, race: Race) {
  for index, vine in race.vines {
    before = @stances[index]
    stem = vine.shoot.plant.stem
    var length = before.length
    for node in before.nodes..stem.size { length += stem[node].at.distance_to(stem[node - 1].at) }

    expect_paid_for(vine, before, length)
    expect_within_reach(vine.shoot, before, race.trellis)
    @stances[index] = Stance(vine, length)
  }
}

fn expect_paid_for(vine: Vine, before: Stance, length: F64) {
  shoot = vine.shoot
  units = F64(vine.ledger.spent - before.spent)
  settling = if shoot.hold.support == before.hold.support { 0.0 } else { touch }
  expect shoot.tip.distance_to(before.tip) <= most_tip_per_unit * units + settling + rounding
  expect shoot.stem_end.distance_to(before.stem_end) <= most_stem_per_unit * units
  expect length <= most_stem_per_unit * F64(vine.ledger.spent)

  // A seedling has two leaves.
  expect F64(shoot.plant.leaves.size - 2) * stem_per_leaf <= length + rounding
}

fn expect_within_reach(shoot: Shoot, before: Stance, trellis: [Support]) {
  expect trellis[shoot.hold.support].distance_to(shoot.hold.at) <= rounding
  expect shoot.tip.distance_to(shoot.hold.at) <= longest_reach + rounding
  if shoot.hold.support != before.hold.support {
    expect shoot.hold.at.distance_to(before.hold.at) <= longest_reach + touch + rounding

    // The claims on forecasts and third catches are about ticks that begin with circling.
    expect before.activity == :circling
  }

  // Leaves stay where the rays are known to reach (daylight.tests).
  leaf = shoot.plant.leaves[shoot.plant.leaves.size - 1].center
  expect 0.0 <= leaf.x <= 1000.0 and 30.0 <= leaf.y <= 1190.0
}
