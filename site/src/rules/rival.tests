fn run_until(tick: Int, wall_number: Int, skill: Skill) -> Race {
  var race = Race(wall_number)
  while race.tick < tick and race.arrivals.is_empty() {
    race.advance(Species.all.map(species => controls(race, species, skill)))
  }

  race
}

test "rivals find their way to the sun patch" {
  set_time_limit(120s)
  race = run_until(courtyard.sunset, each(1, 2), each(Skill.gentle, Skill.keen, Skill.ruthless))
  expect race.arrivals.size == 1 and 25.0 < courtyard.seconds(race.tick) < 65.0
}

test "a rival only aims a sweep that will catch something" {
  race = run_until(150, each(1..=5), :keen)
  for species in Species.all {
    shoot = race.vine(species).shoot
    mind = Mind { race, species, sun_love: 0.5, spite: 0.5 }
    anchor = Hold { ..shoot.hold, at: shoot.goal }
    choice = mind.best_choice(anchor, anchor.at) else panic("something is always in reach")
    expect choice.sweep.forecast(anchor, anchor.at, race.trellis) is not none
  }
}

// The morning glory stays in its pot while the others climb their canes, and it's then noon.
fn race_with_straggler() -> Race {
  var race = Race(1)
  climb = Controls { sweep: Sweep { reach: 50, lean: 120 } }
  for _ in 0..courtyard.noon {
    race.advance([Controls { ..climb, lets_go: true }, climb, climb, climb])
  }

  race
}

// This is for 10 of level growth, straight above or below the straggler's first leaf.
fn score_of_crossing(mind: Mind, height: F64) -> F64 {
  to = mind.race.vine(:glory).shoot.plant.leaves[0].center - Vector { y: height }
  mind.light_score(to - Vector { x: 10.0 }, to)
}

test "a rival prefers sun to shade, and stolen sun most of all" {
  race = race_with_straggler()
  mind = Mind { race, species: :bindweed, sun_love: 1.0, spite: 1.0 }
  expect mind.victims() == [:glory]
  expect score_of_crossing(mind, -84.0) < 0.0
  expect score_of_crossing(mind, 500.0).is_near(10.0, 0.001)
  expect score_of_crossing(mind, 84.0).is_near(18.0, 0.001)
}
