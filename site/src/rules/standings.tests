// The standings and the places that race.stet gives, in real races and in staged ones.
import ./courtyard
import ./driving { race_rivals }
import ./pots { Pot }
import ./race { Race, staged }
import ./rival { Skill }
import ./species { Species, player }
import ./trellis
import ./vector { Vector }
import ./vine { vine_ending_at }

test "a rival that twines along the top strings to the patch stays ahead of a player further off" {
  set_time_limit(120s)
  (wall, skill, from_tick, nearer, its_place, arrival) = each(
    (8, Skill.keen, 3810, Species.bindweed, 2, "66.0"),
    (66, Skill.ruthless, 3750, Species.susan, 3, "65.4"),
  )

  var race = Race(wall)
  race_rivals(edit race, skill, until: now => now.has_arrived(nearer), watch: now => {
    if now.tick < from_tick { return }
    expect (now.place(nearer), now.place(player)) == (its_place, its_place + 1)
  })

  expect race.tick > from_tick and race.has_arrived(nearer)
  expect courtyard.seconds(race.tick).to_fixed(1) == arrival
}

pub type Point = (Int, Int)

// A race in which the stems end at these points, in the order of the species.
pub fn race_with_ends(
  ends: [Point],
  tick: Int,
  arrivals: Map<Species, Int> = Map(),
  players_pot: Pot = :left,
) -> Race {
  vines = Species.all.map(species => {
    (x, y) = ends[Int(species)]
    vine_ending_at(species, Vector { x: F64(x), y: F64(y) })
  })

  staged(trellis.build(1), vines, tick, arrivals: arrivals, players_pot: players_pot)
}

// The other two vines are still in their pots.
pub fn at_sunset(yours: Point, bindweeds: Point) -> Race {
  race_with_ends([yours, (380, 1160), bindweeds, (860, 1160)], courtyard.sunset)
}

fn places_at_sunset(yours: Point, bindweeds: Point) -> (Int, Int) {
  race = at_sunset(yours, bindweeds)
  (race.place(player), race.place(:bindweed))
}

// The middle of the patch is at (370, 60).
test places_at_sunset {
  (880, 56), (560, 64)   => (2, 1)
  (200, 64), (560, 56)   => (1, 2)
  (880, 56), (520, 65)   => (2, 1)
  (880, 56), (520, 66)   => (1, 2)
  (880, 300), (370, 301) => (1, 2)
  // A tie goes to the pot on the left at the top, and to the nearer vine below it.
  (560, 64), (180, 56)   => (1, 2)
  (880, 300), (370, 300) => (2, 1)
}

// Your stem ends just as far from the patch as Black-eyed Susan's.
fn tied_places(players_pot: Pot) -> (Int, Int) {
  ends = [(560, 64), (380, 900), (620, 800), (180, 56)]
  race = race_with_ends(ends, courtyard.sunset, players_pot: players_pot)
  (race.place(player), race.place(:susan))
}

test tied_places {
  :left   => (1, 2)
  :second => (2, 1)
  :third  => (2, 1)
  :right  => (2, 1)
}

type Second = Int where 2 <= it <= 80
type Step = Int where -2 <= it <= 2
type SecondsAgo = Int where 0 <= it <= 1

table Level  | y: Int {
  above      | 56
  on_strings | 60
  under      | 64
  edge       | 65
  past_edge  | 66
  low        | 300
}

// A stem ends some steps to one side of the patch. There are few choices, so that ties are common.
data Runner { steps: Step, level: Level, arrived: SecondsAgo? }

fn Runner.right_of_patch(self) -> Int { 150 * @steps }
fn Runner.squared_distance(self) -> Int { @right_of_patch().pow(2) + (@level.y - 60).pow(2) }

// A plain model of the order, in whole numbers. `is_left` says whether the one's pot is further
// left.
fn is_listed_before(one: Runner, other: Runner, is_left: Bool) -> Bool {
  if one.arrived != other.arrived { return (one.arrived else -1) > (other.arrived else -1) }
  both_race_at_top = one.arrived is none and one.level.y <= 65 and other.level.y <= 65
  if not both_race_at_top and one.level != other.level { return one.level.y < other.level.y }
  if one.squared_distance() == other.squared_distance() { return is_left }
  one.squared_distance() < other.squared_distance()
}

// The pots of the four species for each of the player's, counted from the left.
const pot_numbers = [[1, 2, 3, 4], [2, 3, 4, 1], [3, 4, 1, 2], [4, 1, 2, 3]]

fn expect_model_order(runners: [Runner], second: Int, players_pot: Pot) {
  var arrivals = Map<Species, Int>()
  for index, runner in runners {
    if runner.arrived is some(ago) { arrivals[Species.all[index]] = 60 * (second - ago) }
  }

  ends = runners.map(runner => (690 - 4 * second + runner.right_of_patch(), runner.level.y))
  race = race_with_ends(ends, 60 * second, arrivals: arrivals, players_pot: players_pot)
  for index, runner in runners {
    var listed_before = 0, placed_before = 0
    for other_index, other in runners {
      is_left = pot_numbers[Int(players_pot)][other_index] < pot_numbers[Int(players_pot)][index]
      if not is_listed_before(other, runner, is_left) { continue }
      listed_before += 1
      if runner.arrived is none or runner.arrived != other.arrived { placed_before += 1 }
    }

    expect race.standings()[listed_before] == Species.all[index]
    expect race.place(Species.all[index]) == 1 + placed_before
  }
}

test "the standings and places are those of a plain model, wherever the vines are" (
  runners: [Runner; 4],
  second: Second,
) {
  for players_pot in Pot.all {
    expect_model_order(runners, second, players_pot)
    expect_model_order(
      runners.map(runner => Runner { ..runner, arrived: none }),
      second,
      players_pot,
    )
  }
}
