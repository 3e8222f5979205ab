import ./rules/driving { curl_up, holding_up }
import ./rules/season { card_of, season_of }
import ./rules/shoot { Controls }
import ./rules/standings { at_sunset }
import ./rules/sweep { Sweep }

expect time(2535) == "42.3 s"
expect status(:shaded(:bean)) == "shaded"

const wait_on_cane = Controls { ..curl_up, lets_go: false }

// One vine leans out over its neighbor, while the rest wait at the tops of their canes.
fn race_over_neighbor(climber: Species, neighbor: Species, lean: Int) -> Race {
  var race = Race(1)
  climb = Controls { sweep: Sweep.nearest(170, lean) }
  while condition_of(race, neighbor) is not :shaded(_) and not race.is_over() {
    race.advance(Species.all.map(species => if species == climber { climb } else { wait_on_cane }))
  }

  race
}

test "a detour over a rival starves it, and the player is told" {
  race = race_over_neighbor(:glory, :bean, 50)
  expect status(condition_of(race, :bean)) == "in your shade"
  expect advice(race) == "Runner bean is starving in your shade!"
  expect report.income(race, :bean) * 4 < report.income(race, :susan) * 3
}

test "the player is told who is shading them" {
  var race = race_over_neighbor(:bean, :glory, -50)
  race.advance([holding_up; 4])
  expect advice(race) == "Runner bean is taking your sun. Get out from under it."
}

test "a vine sprints on what it saved while it circled" {
  var race = Race(1), seen = List<Text>()
  for _ in 0..420 {
    race.advance([Controls { sweep: Sweep { reach: 150 } }, curl_up, curl_up, curl_up])
    label = status(condition_of(race, player))
    if seen.last() != label { seen.push(label) }
  }

  expect seen == ["climbing", "circling", "sprinting", "climbing"]
}

test "a vine that has arrived is all the way up, and has stopped earning" {
  var race = Race(1)
  while not race.has_arrived(player) and not race.is_over() {
    expect report.percent_climbed(race, player) < 100
    race.advance([holding_up, curl_up, curl_up, curl_up])
  }

  expect (report.percent_climbed(race, player), report.income(race, player), race.place(player))
    == (100, 0, 1)
  expect advice(race) == "You're in the sun patch!"
  expect finish(race, :bean) == "0% up" and race.place(:susan) == 4
}

test "vines at the top are 99% up, however near the patch they are" {
  race = at_sunset((880, 56), (560, 64))
  expect finish(race, player) == "99% up" and finish(race, :bindweed) == "99% up"
}

fn proclaim(places: [Int]) -> Text { proclamation(season_of([card_of(places); 4])) }

test proclaim {
  [1, 2, 3, 4] => "You're the champion!"
  [2, 3, 4, 1] => "Black-eyed Susan is the champion"
  [1, 3, 1, 4] => "You and Bindweed are joint champions!"
  [4, 1, 1, 1] => "Runner bean, Bindweed and Black-eyed Susan are joint champions!"
}
