// Whole races, watched from outside to see that the rivals get somewhere.
import ./courtyard
import ./race { Race }
import ./report
import ./rival { Skill }
import ./shoot { Controls, Shoot }
import ./species { Species }
import ./sweep { Sweep }

const holding_up = Controls { sweep: Sweep { reach: 170 } }

// What an onlooker notes about one vine. The strings that are level with the patch don't count.
data Diary { support: Int, catches: Map<Int, Int> = Map() }

fn Diary.new(shoot: Shoot) -> Diary { Diary { support: shoot.hold.support } }

fn Diary.note(edit self, shoot: Shoot) {
  is_at_top = shoot.hold.at.y == courtyard.patch_level
  if shoot.hold.support != @support and not is_at_top {
    @catches.get_or_insert(shoot.hold.support, 0) += 1
  }

  @support = shoot.hold.support
}

fn Diary.most_catches_of_one_support(self) -> Int { @catches.values().max() else 0 }

// Runs a race to its end, with `steer` as the player. The diaries are in the order of the species.
fn watch(wall: Int, skill: Skill, steer: fn(Race) -> Controls) -> (Race, List<Diary>) {
  var race = Race(wall)
  var diaries = race.vines.map(vine => Diary(vine.shoot))
  while not race.is_over() {
    rivals = Species.all[1..].map(species => rival.controls(race, species, skill))
    race.advance([steer(race)] + rivals)
    for index, vine in race.vines { diaries[index].note(vine.shoot) }
  }

  (race, diaries)
}

test "a rival climbs on from a place where every way up is shaded" {
  set_time_limit(120s)
  (wall, skill, species, percent_to_beat) = each(
    (14, Skill.ruthless, Species.bean, 43),
    (14, Skill.ruthless, Species.bindweed, 43),
    (4, Skill.gentle, Species.bindweed, 32),
    (15, Skill.ruthless, Species.bindweed, 78),
    (18, Skill.keen, Species.susan, 68),
    (50, Skill.gentle, Species.susan, 81),
    // This one has to arrive, which is the only way to get past 99.
    (58, Skill.ruthless, Species.bean, 99),
  )

  (race, diaries) = watch(wall, skill, _ => holding_up)
  expect diaries[Int(species)].most_catches_of_one_support() <= 2
  expect report.percent_climbed(race, species) > percent_to_beat
}
