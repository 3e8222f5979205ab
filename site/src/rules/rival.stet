// How a rival picks its next support. It can read the race, but all that it can give back is the
// same controls that the player has.
import json { Json }
import ./courtyard
import ./headway
import ./race { Race }
import ./shoot { Controls, Shoot, crossing_stride, keeps_to_forecast }
import ./species { Species }
import ./support { Support }
import ./sweep { Hold, Sweep, shortest_reach }
import ./vector { Vector }

// Better rivals get no more light or speed. They think more often, and about more things.
pub table Skill | label: Str | ticks_per_thought: Int | plans_ahead: Bool | spite: F64 {
  gentle        | "Gentle"   | 330                    | false             | 0.0
  keen          | "Keen"     | 120                    | false             | 0.6
  ruthless      | "Ruthless" | 20                     | true              | 1.0
}

pub Skill is Json

// How much a species wants sun on its own leaves, and how much it wants shade on the others'.
table temperament(species: Species) -> (F64, F64) {
  :glory    => (0.3, 1.0)
  :bean     => (0.1, 0.6)
  :bindweed => (0.2, 2.0)
  :susan    => (0.45, 0.6)
}

// Scores are measured in progress toward the patch. A unit of growth usually buys about this much,
// so a route that does worse scores below zero.
const usual_stride = 0.2
const dread_of_shade = 0.9
const arrival_bonus = 200.0
const letting_go_margin = 25.0

const ticks_per_climb = 2.2
const safe_lead = 50.0
const sample_spacing = 16.0

// What a rival circles with while it has no aim. It's as narrow as can be, so that it seldom
// catches anything by accident.
const idle_sweep = Sweep { reach: shortest_reach }

const sweeps_to_try = [60, 95, 130, 170].flat_map(reach => {
  List.filled_by(9, step => Sweep.nearest(reach, 25 * step - 100))
})

// Whether a vine that circled with this sweep would catch anything, and whether that would be its
// third catch of a support below the top strings.
spec fn would_catch(race: Race, species: Species, sweep: Sweep) -> Bool {
  race.vine(species).shoot.forecast(sweep, race.trellis) is not none
}

spec fn would_catch_third_time(race: Race, species: Species, sweep: Sweep) -> Bool {
  shoot = race.vine(species).shoot
  shoot.forecast(sweep, race.trellis) is some(next)
    and next.end.y != courtyard.patch_level
    and shoot.catches.count(support => support == next.hold.support) >= 2
}

spec fn can_move_on(race: Race, species: Species) -> Bool {
  race.vine(species).shoot.activity == :circling
    and not race.has_arrived(species)
    and any sweep: Sweep {
      would_catch(race, species, sweep) and not would_catch_third_time(race, species, sweep)
    }
}

// A rival that doesn't plan ahead circles idly at the end of each support, until its next thought.
pub fn controls(race: Race, species: Species, skill: Skill) -> Controls {
  // A rival that could catch something else is never on course for a third catch.
  claim if can_move_on(race, species) { not would_catch_third_time(race, species, result.sweep) }

  // Nor does it choose to circle in one place, however shaded the ways on are.
  claim if can_move_on(race, species) and race.tick % skill.ticks_per_thought == Int(species) {
    would_catch(race, species, result.sweep)
  }

  // Idling catches nothing. When a circling rival sets out for a support, that's its best choice.
  spec now = race.vine(species).shoot
  claim if can_move_on(race, species)
      and (now.sweep == idle_sweep or result.sweep != now.sweep)
      and would_catch(race, species, result.sweep)
      and Mind(race, species, skill).best_choice(now.hold, now.tip) is some(best) {
    result.sweep == best.sweep
  }

  shoot = race.vine(species).shoot
  aim = remembered_aim(shoot, skill)
  habit = Controls { sweep: aim else idle_sweep }
  is_thinking =
    is_turn_to_think(race.tick, species, skill) or must_think_early(aim, shoot, race.trellis)
  if not is_thinking or race.has_arrived(species) { return habit }

  Mind(race, species, skill).decide() else habit
}

// A rival has no memory but the sweep that it last gave its shoot, so if that's the idle one, it
// has no aim. One that doesn't plan ahead also forgets its aim whenever it isn't circling.
fn remembered_aim(shoot: Shoot, skill: Skill) -> Sweep? {
  keeps_aim = skill.plans_ahead or shoot.activity == :circling
  if keeps_aim and shoot.sweep != idle_sweep { shoot.sweep } else { none }
}

// Each species thinks one tick after the one before. A thought tries dozens of sweeps, so this
// keeps them from all falling in the same tick.
fn is_turn_to_think(tick: Int, species: Species, skill: Skill) -> Bool {
  tick % skill.ticks_per_thought == Int(species)
}

// A circling rival can't wait for its turn if it's on course for a catch that it doesn't want.
fn must_think_early(aim: Sweep?, shoot: Shoot, trellis: [Support]) -> Bool {
  if shoot.activity != :circling { return false }
  course = headway.of_sweep(aim else idle_sweep, shoot, trellis) else return false
  is_unchosen = aim is none
  is_unchosen or course == :third_catch
}

// So the catch that it really makes is no third catch. `after` is the rival's shoot one tick later,
// and `Race.advance` claims that it keeps to the forecast.
pub proof fn makes_no_third_catch(race: Race, species: Species, skill: Skill, after: Shoot) {
  spec before = race.vine(species).shoot
  claim if can_move_on(race, species)
      and controls(race, species, skill) returns chosen
      and keeps_to_forecast(after, before, chosen.sweep, race.trellis)
      and after.catches != before.catches
      and after.goal.y != courtyard.patch_level {
    after.catches.count(support => support == after.hold.support) <= 2
  }
}

type Mind { race: read Race, species: Species, sun_love: F64, spite: F64 }
data Choice { sweep: Sweep, score: F64 }

fn Mind.new(race: Race, species: Species, skill: Skill) -> Mind {
  (sun_love, spite) = temperament(species)
  Mind { race, species, sun_love, spite: spite * skill.spite }
}

// A rival lets go if it can catch something better than the rest of its own support. Otherwise it
// gets its sweep ready for the end of that support.
fn Mind.decide(self) -> Controls? {
  shoot = @race.vine(@species).shoot
  from_here = @best_choice(shoot.hold, shoot.tip)
  if shoot.activity == :circling {
    return Controls { sweep: from_here?.sweep else try headway.best_sweep(shoot, @race.trellis) }
  }

  staying = @twining_score(shoot.hold, shoot.goal)
  if from_here is some(choice) and choice.score > staying + letting_go_margin {
    return Controls { sweep: choice.sweep, lets_go: true }
  }

  Controls { sweep: (try @best_choice(Hold { ..shoot.hold, at: shoot.goal }, shoot.goal)).sweep }
}

// When every way up is shaded, the best score goes to the shortest hop, even one that leads
// straight back. So only climbs and detours are scored, and a rival soon runs out of detours.
fn Mind.best_choice(self, anchor: Hold, tip: Vector) -> Choice? {
  // It picks the best score of the usual sweeps that would get it anywhere, if there are any.
  claim if result is some(best) {
    @merit(best.sweep, anchor, tip) is some(score) and identical(score, best.score)
  }

  claim every sweep in sweeps_to_try {
    if @merit(sweep, anchor, tip) is some(score) and score > F64.min_value() {
      result is some(best) and score <= best.score
    }
  }

  // It only aims sideways or downward at a support that's new to it, or at a top string.
  claim if result is some(best) {
    best.sweep.forecast(anchor, tip, @race.trellis) is some(next)
      and (next.end.y < anchor.at.y
        or next.end.y == courtyard.patch_level
        or not @race.vine(@species).shoot.catches.has(next.hold.support))
  }

  var best: Choice? = none
  for sweep in sweeps_to_try {
    score = @merit(sweep, anchor, tip) else continue
    if score > (best?.score else F64.min_value()) { best = Choice { sweep, score } }
  }

  best
}

// The score of the route that a sweep leads to, unless it catches nothing or makes no headway.
fn Mind.merit(self, sweep: Sweep, anchor: Hold, tip: Vector) -> F64? {
  // No catch of a new support or a top string goes unscored, nor a second catch that leads higher.
  claim if sweep.forecast(anchor, tip, @race.trellis) is some(next) {
    times = @race.vine(@species).shoot.catches.count(support => support == next.hold.support)
    (result is not none)
      == (times == 0
        or next.end.y == courtyard.patch_level
        or (times == 1 and next.end.y < anchor.at.y))
  }

  forecast = try sweep.forecast(anchor, tip, @race.trellis)
  catches = @race.vine(@species).shoot.catches
  if headway.of_catch(forecast, anchor, catches) is :retreat | :third_catch { return none }
  @stretch_score(anchor.at, forecast.hold.at, crossing_stride)
    + @twining_score(forecast.hold, forecast.end)
    - F64(forecast.units) * usual_stride
}

fn Mind.twining_score(self, hold: Hold, end: Vector) -> F64 {
  @stretch_score(hold.at, end, @race.trellis[hold.support].kind.stride)
}

// What it's worth to grow in a straight line: the progress and the light, less the growth spent.
fn Mind.stretch_score(self, from: Vector, to: Vector, stride: F64) -> F64 {
  patch = @expected_patch()
  var score = 0.0, here = from
  while here != to {
    next = here.toward(to, sample_spacing)
    score += here.distance_to(patch) - next.distance_to(patch) + @light_score(here, next)
    score -= here.distance_to(next) / stride * usual_stride
    if courtyard.is_in_patch(next, @race.tick) { return score + arrival_bonus }
    here = next
  }

  score
}

// Leaves that are strung out across the rays gather more of them, and take them from any vine
// beyond. Growing in the shade is slow, whichever way it goes.
fn Mind.light_score(self, from: Vector, to: Vector) -> F64 {
  prospect = @race.daylight.prospect(to, @victims())
  breadth = (to - from).dot(@race.daylight.sun.direction.turned_left()).abs()
  gloom = from.distance_to(to) * (1.0 - prospect.lit)
  breadth * (prospect.lit * @sun_love + prospect.stolen * @spite) - gloom * dread_of_shade
}

// A vine that isn't well behind would be gone before any leaves could open over it.
fn Mind.victims(self) -> List<Species> {
  level = @race.vine(@species).shoot.stem_end.y
  Species.all.filter(other => @race.vine(other).shoot.stem_end.y > level + safe_lead)
}

// Where the sun patch should have drifted to by the time that this vine gets there.
fn Mind.expected_patch(self) -> Vector {
  climb = @race.vine(@species).shoot.hold.at.y - courtyard.patch_level
  courtyard.patch(@race.tick + (climb * ticks_per_climb).to_int_clamped())
}
