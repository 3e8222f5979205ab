import random
import ./trellis { WallNumber }

// The morning glory's pot is at (140, 1160). Its cane is 52 tall, and a string runs 100 above that.
const small_trellis = [
  Support {
    kind: :cane,
    foot: Vector { x: 140.0, y: 1160.0 },
    top: Vector { x: 140.0, y: 1108.0 },
  },
  Support {
    kind: :string,
    foot: Vector { x: 40.0, y: 1008.0 },
    top: Vector { x: 300.0, y: 1008.0 },
  },
]

// A shoot whose stem has somehow come to end here, for tests that need an exact place.
pub fn shoot_ending_at(species: Species, stem_end: Vector) -> Shoot {
  Shoot { ..Shoot(species, :left, trellis.build(1)), stem_end }
}

// Returns how many units it took for the shoot to start doing something else.
fn finish_activity(edit shoot: Shoot) -> Int {
  activity = shoot.activity
  for units in 1..5000 {
    shoot.grow_one_unit(small_trellis, 0)
    if shoot.activity != activity { return units }
  }

  5000
}

test "a shoot climbs its cane, catches what was forecast, crosses to it and twines along it" {
  var shoot = Shoot(:glory, :left, small_trellis)
  sweep = Sweep { reach: 130, lean: -10 }
  shoot.steer(Controls { sweep })
  expect finish_activity(edit shoot) is 200 | 201
  expect shoot.activity == :circling and shoot.tip == small_trellis[0].top

  forecast = shoot.forecast(sweep, small_trellis) else panic("the string is in reach")
  expect finish_activity(edit shoot) == forecast.units
  expect shoot.activity == :crossing and shoot.hold == forecast.hold

  gap = shoot.stem_end.distance_to(shoot.tip)
  expect F64(finish_activity(edit shoot)).is_near(gap / 0.16, 1.0)
  expect F64(finish_activity(edit shoot)).is_near((forecast.hold.at.x - 40.0) / 0.5, 1.0)
  expect shoot.tip == small_trellis[1].foot and shoot.catches == [1]
}

test "on a level string, the lean at the catch decides the way, and a later lean doesn't" {
  (lean, end) = each((-10, small_trellis[1].foot), (10, small_trellis[1].top))
  var shoot = Shoot(:glory, :left, small_trellis)
  shoot.steer(Controls { sweep: Sweep.nearest(130, lean) })
  for _ in 0..2 { _ = finish_activity(edit shoot) }
  shoot.steer(Controls { sweep: Sweep.nearest(130, -9 * lean) })
  for _ in 0..2 { _ = finish_activity(edit shoot) }
  expect shoot.hold.at == end
}

test "a sweep that's too narrow circles for ever, and opens no leaves" {
  var shoot = Shoot(:glory, :left, small_trellis)
  _ = finish_activity(edit shoot)
  before = shoot.plant
  expect finish_activity(edit shoot) == 5000 and shoot.plant == before
}

test "letting go starts a sweep from partway up" {
  var shoot = Shoot(:glory, :left, small_trellis)
  for _ in 0..100 { shoot.grow_one_unit(small_trellis, 0) }
  shoot.steer(Controls { lets_go: true })
  expect finish_activity(edit shoot) == 1
  expect shoot.activity == :circling and shoot.hold.at.y.is_near(1134.0, 0.001)
}

test "letting go in the middle of a coil makes no stem" {
  var shoot = Shoot(:glory, :left, small_trellis)
  for _ in 0..20 { shoot.grow_one_unit(small_trellis, 0) }
  before = copy shoot
  shoot.steer(Controls { lets_go: true })
  expect finish_activity(edit shoot) == 1
  expect shoot.stem_end == before.stem_end and shoot.plant == before.plant
}

test "letting go doesn't get a shoot across a gap for nothing" {
  var shoot = Shoot(:glory, :left, small_trellis)
  shoot.steer(Controls { sweep: Sweep { reach: 130 } })
  for _ in 0..2 { _ = finish_activity(edit shoot) }
  shoot.steer(Controls { lets_go: true })
  expect finish_activity(edit shoot) >= 500
  expect finish_activity(edit shoot) == 1 and shoot.activity == :circling
}

// The controls are set, and then left alone for up to 765 units.
pub data Move { controls: Controls, units: u8 }

// Grows a shoot by these moves, and shows `check` how it stood before and after each unit.
fn wander(wall: WallNumber, pot: Pot, moves: [Move], check: fn(Shoot, Shoot, [Support])) {
  supports = trellis.build(wall)
  var shoot = Shoot(:glory, pot, supports)
  for move in moves {
    shoot.steer(move.controls)
    for _ in 0..=3 * Int(move.units) {
      before = copy shoot
      shoot.grow_one_unit(supports, 0)
      check(before, shoot, supports)
    }
  }
}

// The best that a unit can do is 0.5 along a string and 0.48 across it, as the stem coils.
test "no unit makes more than 0.7 of stem" (wall: WallNumber, pot: Pot, moves: [Move; 24]) {
  wander(wall, pot, moves, (before, after, _) => {
    expect before.stem_end.distance_to(after.stem_end) <= 0.7
  })
}

// A circling tip goes 3.2, and then settles on anything that's within 3 of it.
test "no unit moves a tip further than its stride" (wall: WallNumber, pot: Pot, moves: [Move; 24]) {
  wander(wall, pot, moves, (before, after, supports) => {
    stride = match before.activity {
      :circling => if after.activity == :circling { 3.2 } else { 6.2 }
      :crossing => 0.0
      :twining => if supports[before.hold.support].kind == :cane { 0.26 } else { 0.5 }
    }

    expect before.tip.distance_to(after.tip) <= stride + 1e-9
  })
}

// This looks at every support on the wall, where the game only looks at those that are near.
test "a tip catches whatever it touches, and nothing else" (
  wall: WallNumber,
  pot: Pot,
  moves: [Move; 24],
) {
  set_time_limit(120s)
  wander(wall, pot, moves, (before, after, supports) => {
    if before.activity != :circling { return }
    tip = before.sweep.circle(before.hold.at).carry(before.tip)
    touching = supports.find_where(support => {
      support != supports[before.hold.support] and support.distance_to(tip) <= 3.0
    })

    if touching is some(support) and tip.distance_to(before.hold.at) >= 26.0 {
      expect after.hold.support == support and after.hold.at.distance_to(tip) <= 3.0
    } else {
      expect after.hold == before.hold and after.tip == tip
    }
  })
}

pub fn after_letting_go(take shoot: Shoot, sweep: Sweep, supports: [Support]) -> Shoot {
  shoot.steer(Controls { sweep, lets_go: true })
  while shoot.activity != :circling { shoot.grow_one_unit(supports, 0) }
  shoot
}

// Lets go, and then circles with this sweep. It gives up after going round so many times.
fn try_sweep(before: Shoot, sweep: Sweep, supports: [Support], turns: Int) -> Forecast? {
  var shoot = after_letting_go(before, sweep, supports)
  center = sweep.circle(shoot.hold.at).center
  var units = 0, degrees = 0.0
  while degrees < 360.0 * F64(turns) {
    lean = (shoot.tip - center).lean()
    shoot.grow_one_unit(supports, 0)
    units += 1
    if shoot.activity != :circling { return Forecast { hold: shoot.hold, end: shoot.goal, units } }
    degrees += (lean - (shoot.tip - center).lean() + 540.0) % 360.0 - 180.0
  }

  none
}

fn expect_true_forecast(shoot: Shoot, sweep: Sweep, supports: [Support]) {
  forecast = shoot.forecast(sweep, supports)

  // A forecast looks a little further than one turn.
  expect try_sweep(shoot, sweep, supports, if forecast is none { 1 } else { 2 }) == forecast
}

test "a tip catches just what was forecast, wherever it is" (
  wall: WallNumber,
  pot: Pot,
  moves: [(Move, Sweep); 24],
) {
  set_time_limit(120s)
  supports = trellis.build(wall)
  var shoot = Shoot(:glory, pot, supports)
  for (move, sweep) in moves {
    shoot.steer(move.controls)
    for _ in 0..=3 * Int(move.units) { shoot.grow_one_unit(supports, 0) }
    expect_true_forecast(shoot, sweep, supports)
  }
}

test "a tip catches just what was forecast, all the way up every wall" {
  set_time_limit(120s)
  wall = each(1..=99)
  supports = trellis.build(wall)
  var shoot = Shoot(:glory, Pot.all[wall % 4], supports), rng = random.new(wall)
  for _ in 0..150 {
    sweep = Sweep.nearest(rng.between(50, 170), rng.between(-120, 120))
    expect_true_forecast(shoot, sweep, supports)
    shoot.steer(Controls { sweep: Sweep.nearest(170, rng.between(-40, 40)) })
    for _ in 0..rng.below(200) { shoot.grow_one_unit(supports, 0) }
  }

  expect shoot.plant.stem.any(node => node.at.y < 100.0)
}
