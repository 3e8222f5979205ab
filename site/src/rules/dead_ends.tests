// No wall has a dead end. Wherever and whenever a vine lets go, some sweep leads on.
import ./courtyard
import ./driving { race_rivals }
import ./pots { Pot }
import ./race { Race }
import ./shoot { Controls, Move, Shoot, after_letting_go }
import ./support { Support }
import ./sweep { Hold, Sweep }
import ./trellis { WallNumber }
import ./vector { Vector }

// These are the sweeps that the arrow keys can make. The widest come first, as they catch most.
const keyed_sweeps = List.filled_by(61 * 121, index => {
  Sweep.nearest(170 - 2 * (index / 121), 2 * (index % 121) - 120)
})

// Whether some sweep leads higher, or to another of the top strings, which lead through the patch.
fn has_way_on(hold: Hold, tip: Vector, supports: [Support]) -> Bool {
  aimed = supports
    .filter(other => other.top.y < hold.at.y or other.top.y == courtyard.patch_level)
    .map(other => other.nearest_point(hold.at) - hold.at)
    .filter(offset => offset.length() <= 173.0)
    .map(offset => Sweep.nearest(170, Sweep.reaching(offset).lean / 2 * 2))

  aimed.any(sweep => leads_on(sweep, hold, tip, supports))
    or keyed_sweeps.any(sweep => leads_on(sweep, hold, tip, supports))
}

fn leads_on(sweep: Sweep, hold: Hold, tip: Vector, supports: [Support]) -> Bool {
  sweep.forecast(hold, tip, supports) is some(next)
    and (next.end.y < hold.at.y or next.end.y == courtyard.patch_level)
}

// These are the only pots from whose rims nothing can be caught.
fn is_out_of_reach(wall: Int, pot: Pot) -> Bool { wall is 12 | 36 | 59 and pot is :second | :third }

// No vine can stop this near the rim of such a pot, as the tests of seedlings below show.
fn is_too_low_to_stop(wall: Int, hold: Hold) -> Bool {
  // A trellis begins with the canes that stand in the pots.
  pot = Pot.all.get(hold.support) else return false
  is_out_of_reach(wall, pot) and courtyard.pot_level - hold.at.y < 2.0
}

test "wherever a vine stops or lets go, it has a way on to the patch" {
  set_time_limit(5m)
  wall = each(1..=99)
  supports = trellis.build(wall)
  for index, support in supports {
    for step in 0..=100 {
      at = support.foot + (support.top - support.foot) * (F64(step) / 100.0)
      hold = Hold { support: index, at }
      expect is_too_low_to_stop(wall, hold) or has_way_on(hold, at, supports)
    }
  }
}

// The test above lets a player search through every sweep. At the end of a support, where a vine
// stops by itself, the way up has to be easier to find than that.
test "from the end of any support below the top, pointing straight at another leads higher" {
  supports = trellis.build(each(1..=99))
  for index, support in supports {
    if support.top.y == courtyard.patch_level { continue }
    for end in [support.end_for(-1), support.end_for(1)] {
      expect supports.any(other => {
        sweep = Sweep.reaching(other.nearest_point(end) - end)
        found = sweep.forecast(Hold { support: index, at: end }, end, supports)
        found is some(next) and next.end.y < end.y
      })
    }
  }
}

test "a seedling lets go at the rim if it has a way up from there, and otherwise 5 above it" {
  (wall, pot) = (each(1..=99), Pot.all[each(0..4)])
  supports = trellis.build(wall)
  var shoot = Shoot(:glory, pot, supports)

  // Letting go over and over doesn't hold it back.
  while shoot.activity != :circling {
    shoot.steer(Controls { lets_go: true })
    shoot.grow_one_unit(supports, 0)
  }

  expect shoot.hold.at.y == if is_out_of_reach(wall, pot) { 1155.0 } else { 1160.0 }
}

test "a seedling has a way up after letting go at any unit of its cane, from any pot of any wall" {
  set_time_limit(5m)
  (supports, pot) = (trellis.build(each(1..=99)), Pot.all[each(0..4)])
  var climbing = Shoot(:glory, pot, supports)
  while climbing.activity == :twining {
    // A player doesn't find the way at once, and the tip goes round in the meantime.
    var shoot = after_letting_go(climbing, Sweep {}, supports)
    for units in [1, 4, 15, 40] {
      expect shoot.activity != :circling or has_way_on(shoot.hold, shoot.tip, supports)
      for _ in 0..units { shoot.grow_one_unit(supports, 0) }
    }

    climbing.grow_one_unit(supports, 0)
  }
}

test "letting go as the race starts leaves a way up, on the walls where that's furthest off" {
  (wall, pot, moment) = (each(12, 36, 59), each(Pot.second, Pot.third), each(0..10))
  var race = Race(wall, players_pot: pot)
  race_rivals(
    edit race,
    :gentle,
    steer: now => Controls { lets_go: now.tick == moment },
    until: now => now.vine(:glory).shoot.activity == :circling,
  )

  shoot = race.vine(:glory).shoot
  expect race.tick <= 20 and has_way_on(shoot.hold, shoot.tip, race.trellis)
}

// A tip may have been steered behind a lower support, which any sweep from there would meet first.
// Then it has to catch something or come round again, and the longest lap is under 120 units.
fn has_way_on_within_a_lap(take shoot: Shoot, supports: [Support]) -> Bool {
  for _ in 0..120 {
    if shoot.activity != :circling or has_way_on(shoot.hold, shoot.tip, supports) { return true }
    shoot.grow_one_unit(supports, 0)
  }

  false
}

test "however a vine has been steered, it has a way on after letting go" (
  wall: WallNumber,
  pot: Pot,
  moves: [Move; 24],
) {
  set_time_limit(120s)
  supports = trellis.build(wall)
  var shoot = Shoot(:glory, pot, supports)
  for move in moves {
    var stopped = after_letting_go(shoot, move.controls.sweep, supports)
    expect has_way_on(stopped.hold, stopped.hold.at, supports)
    for units in [1, 4, 15, 40] {
      for _ in 0..units { stopped.grow_one_unit(supports, 0) }
      expect has_way_on_within_a_lap(stopped, supports)
    }

    shoot.steer(move.controls)
    for _ in 0..=3 * Int(move.units) { shoot.grow_one_unit(supports, 0) }
  }
}
