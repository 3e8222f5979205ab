import ./pots { pot_of }
import ./race { staged }
import ./support { Support }
import ./trellis
import ./vine { Vine }

fn run_until(tick: Int, wall_number: Int, skill: Skill) -> Race {
  var race = Race(wall_number)
  while race.tick < tick and race.arrivals.is_empty() {
    race.advance(Species.all.map(species => controls(race, species, skill)))
  }

  race
}

test "rivals find their way to the sun patch" {
  set_time_limit(120s)
  race = run_until(courtyard.sunset, each(1, 2), each(Skill.gentle, Skill.keen, Skill.ruthless))
  expect race.arrivals.size == 1 and 25.0 < courtyard.seconds(race.tick) < 65.0
}

test "a rival only aims a sweep that will catch something" {
  race = run_until(150, each(1..=5), :keen)
  for species in Species.all {
    shoot = race.vine(species).shoot
    mind = Mind { race, species, sun_love: 0.5, spite: 0.5 }
    anchor = Hold { ..shoot.hold, at: shoot.goal }
    choice = mind.best_choice(anchor, anchor.at) else panic("something is always in reach")
    expect choice.sweep.forecast(anchor, anchor.at, race.trellis) is not none
  }
}

// The morning glory stays in its pot while the others climb their canes, and it's then noon.
fn race_with_straggler() -> Race {
  var race = Race(1)
  climb = Controls { sweep: Sweep { reach: 50, lean: 120 } }
  for _ in 0..courtyard.noon {
    race.advance([Controls { ..climb, lets_go: true }, climb, climb, climb])
  }

  race
}

// This is for 10 of level growth, straight above or below the straggler's first leaf.
fn score_of_crossing(mind: Mind, height: F64) -> F64 {
  to = mind.race.vine(:glory).shoot.plant.leaves[0].center - Vector { y: height }
  mind.light_score(to - Vector { x: 10.0 }, to)
}

test "a rival prefers sun to shade, and stolen sun most of all" {
  race = race_with_straggler()
  mind = Mind { race, species: :bindweed, sun_love: 1.0, spite: 1.0 }
  expect mind.victims() == [:glory]
  expect score_of_crossing(mind, -84.0) < 0.0
  expect score_of_crossing(mind, 500.0).is_near(10.0, 0.001)
  expect score_of_crossing(mind, 84.0).is_near(18.0, 0.001)
}

fn cane(foot: Vector, top: Vector) -> Support { Support { kind: :cane, foot, top } }

// A vine that has grown in a straight line from its pot to this point.
fn grown_to(species: Species, end: Vector) -> Vine {
  route = [cane(courtyard.rim(pot_of(species, :left)), end); 4]
  var vine = Vine(species, pot_of(species, :left), route)
  while vine.shoot.activity == :twining { vine.advance(400, Controls {}, route, 0) }
  vine
}

type Side = left | right

// The chooser is nearing the top of its own cane at this tick, between two that are just alike.
// Their feet are `gap` to each side of that top, and `rise` above it. Its neighbor on one side has
// grown toward it, to 30 short of its pot and this far up.
fn side_chosen(
  chooser: Species,
  skill: Skill,
  neighbor_side: Side,
  neighbor_height: F64,
  gap: F64 = 60.0,
  rise: F64 = 10.0,
  tick: Int = courtyard.noon,
) -> Side {
  (step, outward) = if neighbor_side == :left { (-1, -1.0) } else { (1, 1.0) }
  pot = courtyard.rim(pot_of(chooser, :left))
  fork = [-1.0, 1.0].map(side => {
    level = pot - Vector { y: 100.0 + rise }
    cane(level + Vector { x: gap * side }, level + Vector { x: 60.0 * side, y: -100.0 })
  })

  supports = trellis.build(1)[..4] + fork
  var vines = Species.all.map(species => Vine(species, pot_of(species, :left), supports))

  // It climbs the last 15 by itself, so that it gets to the top with a sweep of its own.
  while vines[Int(chooser)].shoot.hold.at.y > pot.y - 85.0 {
    vines[Int(chooser)].advance(400, Controls {}, supports, 0)
  }

  neighbor = Species.all[Int(chooser) + step]
  vines[Int(neighbor)] = grown_to(neighbor, pot + Vector { x: 30.0 * outward, y: -neighbor_height })

  var race = staged(supports, vines, tick)
  stay = Controls { sweep: Sweep { reach: 50 }, lets_go: true }
  while race.vine(chooser).shoot.catches.is_empty() and not race.is_over() {
    race.advance(Species.all.map(species => if species == chooser {
      controls(race, species, skill)
    } else {
      stay
    }))
  }

  match race.vine(chooser).shoot.catches {
    [4] => :left
    [5] => :right
    else => panic("the chooser catches one side of the fork")
  }
}

test "of two canes that are alike, a rival catches the one that's in the sun" {
  (chooser, skill) =
    (each(Species.bean, Species.bindweed), each(Skill.gentle, Skill.keen, Skill.ruthless))
  expect side_chosen(chooser, skill, :left, 310.0) == :right
  expect side_chosen(chooser, skill, :right, 310.0) == :left
}

test "a rival catches the sunny cane even when both are close enough to touch by idling" {
  (chooser, skill) =
    (each(Species.bean, Species.bindweed), each(Skill.gentle, Skill.keen, Skill.ruthless))
  expect side_chosen(chooser, skill, :left, 310.0, gap: 16.0, rise: 30.0) == :right
  expect side_chosen(chooser, skill, :right, 310.0, gap: 16.0, rise: 30.0) == :left
}

type Gap = Int where 4 <= it <= 60
type Rise = Int where 10 <= it <= 40

// The sun is high at these ticks, which span a gentle rival's time between thoughts.
type Midday = Int where courtyard.noon - 165 <= it <= courtyard.noon + 165

test "a rival catches the sunny cane, however near the canes are and whenever it gets to them" (
  skill: Skill,
  shaded: Side,
  gap: Gap,
  rise: Rise,
  tick: Midday,
) {
  set_time_limit(120s)
  chooser = each(Species.bean, Species.bindweed)
  caught = side_chosen(chooser, skill, shaded, 310.0, gap: F64(gap), rise: F64(rise), tick: tick)
  expect caught != shaded
}

test "only a spiteful rival turns away from the patch to get over a straggler's leaves" {
  // The patch will be to the left of the bindweed, and both canes are in the sun.
  (skill, side) =
    each((Skill.gentle, Side.left), (Skill.keen, Side.right), (Skill.ruthless, Side.right))
  expect side_chosen(:bindweed, skill, :left, 30.0) == :left
  expect side_chosen(:bindweed, skill, :right, 30.0) == side
}

test "a rival lets go of a shaded cane for a sunny one, and otherwise keeps hold" {
  (skill, is_shaded) = (each(Skill.gentle, Skill.keen, Skill.ruthless), each(false, true))
  pot = courtyard.rim(:third)
  var supports =
    trellis.build(1)[..4] + [cane(pot + Vector { x: 70.0 }, pot + Vector { x: 70.0, y: -300.0 })]
  supports[2] = cane(pot, pot + Vector { y: -300.0 })
  var vines = Species.all.map(species => Vine(species, pot_of(species, :left), supports))
  if is_shaded {
    vines[1] = grown_to(:bean, pot + Vector { x: 20.0, y: -330.0 })
  }

  // Each grade thinks at this tick, which is near noon.
  chosen = controls(staged(supports, vines, 1322), :bindweed, skill)
  expect chosen.lets_go == is_shaded
  if is_shaded {
    expect vines[2].shoot.forecast(chosen.sweep, supports)?.hold.support == 4
  }
}
