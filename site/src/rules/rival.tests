fn run_until(tick: Int, wall_number: Int, skill: Skill) -> Race {
  var race = Race(wall_number)
  while race.tick < tick and race.arrivals.is_empty() {
    race.advance(Species.all.map(species => controls(race, species, skill)))
  }

  race
}

test "rivals find their way to the sun patch" {
  set_time_limit(120s)
  race = run_until(courtyard.sunset, each(1, 2), each(Skill.gentle, Skill.keen, Skill.ruthless))
  expect race.arrivals.size == 1 and 25.0 < courtyard.seconds(race.tick) < 65.0
}

test "a rival only aims a sweep that will catch something" {
  race = run_until(150, each(1..=5), :keen)
  for species in Species.all {
    shoot = race.vine(species).shoot
    mind = Mind { race, species, sun_love: 0.5, spite: 0.5 }
    anchor = Hold { ..shoot.hold, at: shoot.goal }
    choice = mind.best_choice(anchor, anchor.at) else panic("something is always in reach")
    expect choice.sweep.forecast(anchor, anchor.at, race.trellis) is not none
  }
}

// At the start, the only leaves are the seedlings', and the sun is 24 degrees to the left.
fn score_of_crossing(mind: Mind, past_seedling: F64) -> F64 {
  to = mind.race.vine(:glory).shoot.plant.leaves[0].center - Vector.leaning(-24.0) * past_seedling
  mind.light_score(to - Vector.leaning(66.0) * 10.0, to)
}

test "a rival prefers sun to shade, and stolen sun most of all" {
  race = Race(1)
  mind = Mind { race, species: :bindweed, sun_love: 1.0, spite: 1.0 }
  expect score_of_crossing(mind, 80.0) < 0.0
  expect score_of_crossing(mind, -500.0).is_near(10.0, 0.001)
  expect score_of_crossing(mind, -80.0).is_near(18.0, 0.001)
}
