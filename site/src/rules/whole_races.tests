// Whole races on every wall, in which the rivals have to keep climbing and a referee checks each
// tick.
import ./courtyard
import ./driving { holding_up, race_rivals }
import ./pots { Pot }
import ./race { Race }
import ./referee { Referee }
import ./report
import ./rival { Skill }
import ./shoot { Controls, Shoot }
import ./species { Species }
import ./sweep { Lean, Sweep }
import ./trellis { WallNumber }

// This many units pay for three wide gaps: out, back and on again. A whole climb takes about 7,000.
const longest_detour = 3000

// A gentle rival idles for up to 330 units before it thinks, and the widest lap takes about 160.
const longest_circling = 500

// What an onlooker notes about one vine, while it's below the strings that are level with the
// patch. The last four fields are in units of growth, so that a starved vine isn't blamed.
data Diary {
  support: Int,
  catches: Map<Int, Int> = Map(),
  highest_y: F64 = courtyard.height,
  last_rose: Int = 0,
  last_held_on: Int = 0,
  most_without_rising: Int = 0,
  most_spent_circling: Int = 0,
}

fn Diary.new(shoot: Shoot) -> Diary { Diary { support: shoot.hold.support } }

fn Diary.note(edit self, shoot: Shoot) {
  is_at_top = shoot.hold.at.y == courtyard.patch_level
  if shoot.hold.support != @support and not is_at_top {
    @catches.get_or_insert(shoot.hold.support, 0) += 1
  }

  if is_at_top or shoot.stem_end.y < @highest_y { @last_rose = shoot.units_grown }
  if is_at_top or shoot.activity != :circling { @last_held_on = shoot.units_grown }
  @support = shoot.hold.support
  @highest_y = min(@highest_y, shoot.stem_end.y)
  @most_without_rising = max(@most_without_rising, shoot.units_grown - @last_rose)
  @most_spent_circling = max(@most_spent_circling, shoot.units_grown - @last_held_on)
}

fn Diary.most_catches_of_one_support(self) -> Int { @catches.values().max() else 0 }

// No support below the top is a dead end (dead_ends.tests), so a rival always has a way up.
fn expect_headway(diaries: [Diary]) {
  for diary in diaries {
    expect diary.most_catches_of_one_support() <= 2
    expect diary.most_without_rising <= longest_detour
    expect diary.most_spent_circling <= longest_circling
  }
}

// Runs a race to its end, with `steer` as the player. The diaries are in the order of the species.
// A referee checks each tick too, since it would take minutes to run all these races again.
fn watch(
  wall: Int,
  skill: Skill,
  steer: fn(Race) -> Controls,
  players_pot: Pot = :left,
) -> (Race, List<Diary>) {
  var race = Race(wall, players_pot: players_pot)
  var diaries = race.vines.map(vine => Diary(vine.shoot))
  var referee = Referee(race)
  race_rivals(edit race, skill, steer: steer, watch: now => {
    referee.check_tick(now)
    for index, vine in now.vines { diaries[index].note(vine.shoot) }
  })

  (race, diaries)
}

test "a rival climbs on from a place where every way up is shaded" {
  set_time_limit(120s)
  (wall, skill, species, percent_to_beat) = each(
    (14, Skill.ruthless, Species.bean, 43),
    (14, Skill.ruthless, Species.bindweed, 43),
    (4, Skill.gentle, Species.bindweed, 32),
    (15, Skill.ruthless, Species.bindweed, 78),
    (18, Skill.keen, Species.susan, 68),
    (50, Skill.gentle, Species.susan, 81),
    // This one has to arrive, which is the only way to get past 99.
    (58, Skill.ruthless, Species.bean, 99),
  )

  (race, diaries) = watch(wall, skill, _ => holding_up)
  expect diaries[Int(species)].most_catches_of_one_support() <= 2
  expect report.percent_climbed(race, species) > percent_to_beat
}

test "rivals make headway on every wall, at every grade" {
  set_time_limit(15m)
  (_, diaries) =
    watch(each(1..=99), each(Skill.gentle, Skill.keen, Skill.ruthless), _ => holding_up)
  expect_headway(diaries[1..])
}

// Each of the player's other pots has a test of its own, so that they run side by side.
fn expect_headway_from(players_pot: Pot, wall: Int, skill: Skill) {
  (_, diaries) = watch(wall, skill, _ => holding_up, players_pot: players_pot)
  expect_headway(diaries[1..])
}

test "rivals make headway on every wall, at every grade, with the player in the second pot" {
  set_time_limit(15m)
  expect_headway_from(:second, each(1..=99), each(Skill.gentle, Skill.keen, Skill.ruthless))
}

test "rivals make headway on every wall, at every grade, with the player in the third pot" {
  set_time_limit(15m)
  expect_headway_from(:third, each(1..=99), each(Skill.gentle, Skill.keen, Skill.ruthless))
}

test "rivals make headway on every wall, at every grade, with the player in the right pot" {
  set_time_limit(15m)
  expect_headway_from(:right, each(1..=99), each(Skill.gentle, Skill.keen, Skill.ruthless))
}

test "all four vines make headway on the first screen, where they race by themselves" {
  set_time_limit(5m)
  (_, diaries) = watch(each(1..=99), :keen, race => rival.controls(race, :glory, :keen))
  expect_headway(diaries)
}

test "rivals make headway however the player weaves" (
  wall: WallNumber,
  skill: Skill,
  players_pot: Pot,
  leans: [Lean; 16],
) {
  set_time_limit(5m)
  (_, diaries) = watch(wall, skill, race => {
    // Half of any lean still points upward, so that the player gets high enough to cast shade.
    Controls { sweep: Sweep.nearest(170, leans[race.tick * 16 / courtyard.sunset] / 2) }
  }, players_pot: players_pot)

  expect_headway(diaries[1..])
}

test "a rival may still go downward on its way to the patch" {
  (race, _) = watch(21, :ruthless, _ => holding_up)
  tops = race.vine(:bean).shoot.catches.map(support => race.trellis[support].top.y)
  drop = tops.find(398.0) else panic("the bean climbs a cane that ends at 398")
  expect tops[drop + 1] == 418.0 and race.has_arrived(:bean)
}

// A rival that never arrives counts as taking all day.
fn ticks_taken_on_ten_walls(skill: Skill) -> Int {
  var total = 0
  for wall in 1..=10 {
    (race, _) = watch(wall, skill, _ => holding_up)
    total += Species.all[1..].sum(species => race.arrivals.get(species) else courtyard.sunset)
  }

  total
}

test "each grade of rival arrives sooner than the one before" {
  set_time_limit(120s)
  totals = Skill.all.map(ticks_taken_on_ten_walls)
  expect totals[0] > totals[1] > totals[2]
}
