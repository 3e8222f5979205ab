import ./driving { curl_up, holding_up, race_rivals }
import ./pots { Pot }
import ./race { staged }
import ./rival { Skill }
import ./shoot { Controls }
import ./sweep { Sweep }
import ./trellis
import ./vector { Vector }
import ./vine { vine_ending_at }

const wait_on_cane = Controls { ..curl_up, lets_go: false }

// One vine leans out over its neighbor, while the rest wait at the tops of their canes.
fn race_over_neighbor(climber: Species, neighbor: Species, lean: Int) -> Race {
  var race = Race(1)
  climb = Controls { sweep: Sweep.nearest(170, lean) }
  while condition(race, neighbor) is not :shaded(_) and not race.is_over() {
    race.advance(Species.all.map(species => if species == climber { climb } else { wait_on_cane }))
  }

  race
}

test "a detour over a rival starves it, and the player is told" {
  race = race_over_neighbor(:glory, :bean, 50)
  expect condition(race, :bean).label() == "in your shade"
  expect advice(race) == "Runner bean is starving in your shade!"
  expect income(race, :bean) * 4 < income(race, :susan) * 3
}

test "the player is told who is shading them" {
  var race = race_over_neighbor(:bean, :glory, -50)
  race.advance([holding_up; 4])
  expect advice(race) == "Runner bean is taking your sun. Get out from under it."
}

test "a vine sprints on what it saved while it circled" {
  var race = Race(1), seen = List<Text>()
  for _ in 0..420 {
    race.advance([Controls { sweep: Sweep { reach: 150 } }, curl_up, curl_up, curl_up])
    label = condition(race, player).label()
    if seen.last() != label { seen.push(label) }
  }

  expect seen == ["climbing", "circling", "sprinting", "climbing"]
}

test "a vine that has arrived is all the way up, and has stopped earning" {
  var race = Race(1)
  while not race.has_arrived(player) and not race.is_over() {
    expect percent_climbed(race, player) < 100
    race.advance([holding_up, curl_up, curl_up, curl_up])
  }

  expect (percent_climbed(race, player), income(race, player), place(race, player)) == (100, 0, 1)
  expect advice(race) == "You're in the sun patch!"
  expect finish(race, :bean) == "0% up" and place(race, :susan) == 4
}

test "a rival that twines along the top strings to the patch stays ahead of a player further off" {
  set_time_limit(120s)
  (wall, skill, from_tick, nearer, its_place, arrival) = each(
    (8, Skill.keen, 3810, Species.bindweed, 2, "66.0 s"),
    (66, Skill.ruthless, 3750, Species.susan, 3, "65.4 s"),
  )

  var race = Race(wall)
  race_rivals(edit race, skill, until: now => now.has_arrived(nearer), watch: now => {
    if now.tick < from_tick { return }
    expect (place(now, nearer), place(now, player)) == (its_place, its_place + 1)
  })

  expect race.tick > from_tick and finish(race, nearer) == arrival
}

type Point = (Int, Int)

// A race in which the stems end at these points, in the order of the species.
pub fn race_with_ends(
  ends: [Point],
  tick: Int,
  arrivals: Map<Species, Int> = Map(),
  players_pot: Pot = :left,
) -> Race {
  vines = Species.all.map(species => {
    (x, y) = ends[Int(species)]
    vine_ending_at(species, Vector { x: F64(x), y: F64(y) })
  })

  staged(trellis.build(1), vines, tick, arrivals: arrivals, players_pot: players_pot)
}

// The other two vines are still in their pots.
fn at_sunset(yours: Point, bindweeds: Point) -> Race {
  race_with_ends([yours, (380, 1160), bindweeds, (860, 1160)], courtyard.sunset)
}

fn places_at_sunset(yours: Point, bindweeds: Point) -> (Int, Int) {
  race = at_sunset(yours, bindweeds)
  (place(race, player), place(race, :bindweed))
}

// The middle of the patch is at (370, 60).
test places_at_sunset {
  (880, 56), (560, 64)   => (2, 1)
  (200, 64), (560, 56)   => (1, 2)
  (880, 56), (520, 65)   => (2, 1)
  (880, 56), (520, 66)   => (1, 2)
  (880, 300), (370, 301) => (1, 2)
  // A tie goes to the pot on the left at the top, and to the nearer vine below it.
  (560, 64), (180, 56)   => (1, 2)
  (880, 300), (370, 300) => (2, 1)
}

// Your stem ends just as far from the patch as Black-eyed Susan's.
fn tied_places(players_pot: Pot) -> (Int, Int) {
  ends = [(560, 64), (380, 900), (620, 800), (180, 56)]
  race = race_with_ends(ends, courtyard.sunset, players_pot: players_pot)
  (place(race, player), place(race, :susan))
}

test tied_places {
  :left   => (1, 2)
  :second => (2, 1)
  :third  => (2, 1)
  :right  => (2, 1)
}

test "vines at the top are 99% up, however near the patch they are" {
  race = at_sunset((880, 56), (560, 64))
  expect finish(race, player) == "99% up" and finish(race, :bindweed) == "99% up"
}

type Second = Int where 2 <= it <= 80
type Step = Int where -2 <= it <= 2
type SecondsAgo = Int where 0 <= it <= 1

table Level  | y: Int {
  above      | 56
  on_strings | 60
  under      | 64
  edge       | 65
  past_edge  | 66
  low        | 300
}

// A stem ends some steps to one side of the patch. There are few choices, so that ties are common.
data Runner { steps: Step, level: Level, arrived: SecondsAgo? }

fn Runner.right_of_patch(self) -> Int { 150 * @steps }
fn Runner.squared_distance(self) -> Int { @right_of_patch().pow(2) + (@level.y - 60).pow(2) }

// A plain model of the order, in whole numbers. `is_left` says whether the one's pot is further
// left.
fn is_listed_before(one: Runner, other: Runner, is_left: Bool) -> Bool {
  if one.arrived != other.arrived { return (one.arrived else -1) > (other.arrived else -1) }
  both_race_at_top = one.arrived is none and one.level.y <= 65 and other.level.y <= 65
  if not both_race_at_top and one.level != other.level { return one.level.y < other.level.y }
  if one.squared_distance() == other.squared_distance() { return is_left }
  one.squared_distance() < other.squared_distance()
}

// The pots of the four species for each of the player's, counted from the left.
const pot_numbers = [[1, 2, 3, 4], [2, 3, 4, 1], [3, 4, 1, 2], [4, 1, 2, 3]]

fn expect_model_order(runners: [Runner], second: Int, players_pot: Pot) {
  var arrivals = Map<Species, Int>()
  for index, runner in runners {
    if runner.arrived is some(ago) { arrivals[Species.all[index]] = 60 * (second - ago) }
  }

  ends = runners.map(runner => (690 - 4 * second + runner.right_of_patch(), runner.level.y))
  race = race_with_ends(ends, 60 * second, arrivals: arrivals, players_pot: players_pot)
  for index, runner in runners {
    var listed_before = 0, placed_before = 0
    for other_index, other in runners {
      is_left = pot_numbers[Int(players_pot)][other_index] < pot_numbers[Int(players_pot)][index]
      if not is_listed_before(other, runner, is_left) { continue }
      listed_before += 1
      if runner.arrived is none or runner.arrived != other.arrived { placed_before += 1 }
    }

    expect race.standings()[listed_before] == Species.all[index]
    expect place(race, Species.all[index]) == 1 + placed_before
  }
}

test "the standings and places are those of a plain model, wherever the vines are" (
  runners: [Runner; 4],
  second: Second,
) {
  for players_pot in Pot.all {
    expect_model_order(runners, second, players_pot)
    expect_model_order(
      runners.map(runner => Runner { ..runner, arrived: none }),
      second,
      players_pot,
    )
  }
}

expect time(2535) == "42.3 s"
expect Condition.shaded(:bean).label() == "shaded"
