import ./shoot { Controls }
import ./sweep { Sweep }

const stay = Controls { sweep: Sweep { reach: 50, lean: 120 }, lets_go: true }

const wait_on_cane = Controls { ..stay, lets_go: false }

// One vine leans out over its neighbor, while the rest wait at the tops of their canes.
fn race_over_neighbor(climber: Species, neighbor: Species, lean: Int) -> Race {
  var race = Race(1)
  climb = Controls { sweep: Sweep.nearest(170, lean) }
  while condition(race, neighbor) is not :shaded(_) and not race.is_over() {
    race.advance(Species.all.map(species => if species == climber { climb } else { wait_on_cane }))
  }

  race
}

test "a detour over a rival starves it, and the player is told" {
  race = race_over_neighbor(:glory, :bean, 50)
  expect condition(race, :bean).label() == "in your shade"
  expect advice(race) == "Runner bean is starving in your shade!"
  expect income(race, :bean) * 4 < income(race, :susan) * 3
}

test "the player is told who is shading them" {
  var race = race_over_neighbor(:bean, :glory, -50)
  race.advance([Controls { sweep: Sweep { reach: 170 } }; 4])
  expect advice(race) == "Runner bean is taking your sun. Get out from under it."
}

test "a vine sprints on what it saved while it circled" {
  var race = Race(1), seen = List<Text>()
  for _ in 0..420 {
    race.advance([Controls { sweep: Sweep { reach: 150 } }, stay, stay, stay])
    label = condition(race, player).label()
    if seen.last() != label { seen.push(label) }
  }

  expect seen == ["climbing", "circling", "sprinting", "climbing"]
}

test "a vine that has arrived is all the way up, and has stopped earning" {
  var race = Race(1)
  while not race.has_arrived(player) and not race.is_over() {
    expect percent_climbed(race, player) < 100
    race.advance([Controls { sweep: Sweep { reach: 170 } }, stay, stay, stay])
  }

  expect (percent_climbed(race, player), income(race, player), place(race, player)) == (100, 0, 1)
  expect advice(race) == "You're in the sun patch!"
  expect finish(race, :bean) == "0% up" and place(race, :susan) == 4
}

expect time(2535) == "42.3 s"
expect Condition.shaded(:bean).label() == "shaded"
