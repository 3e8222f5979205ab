// What one unit of growth does to a vine. It circles until it catches a support, sends its stem
// across the gap, twines to the support's end, and then circles again.
import ./courtyard
import ./plant { Node, Plant, has_grown_from }
import ./pots { Pot }
import ./seedling
import ./species { Species }
import ./support { Support }
import ./sweep { Forecast, Hold, Sweep, is_in_reach, touched }
import ./vector { Vector, is_within_step }

// A stem with nothing to lean on has to be stouter, so a unit makes less of it.
pub const crossing_stride = 0.16
const coil_width = 4.5
const coil_turn = 0.21

pub type Activity = circling | crossing | twining

pub type Shoot {
  pub readonly plant: Plant,
  pub readonly activity: Activity = :twining,
  pub readonly sweep: Sweep = Sweep {},
  // The furthest place that the vine is holding, and the place that it's twining toward.
  pub readonly hold: Hold,
  pub readonly goal: Vector,
  // The thin, bare end of the vine runs from `stem_end` to `tip`.
  pub readonly stem_end: Vector,
  pub readonly tip: Vector,
  // The supports that it has caught, in order, by their positions in the trellis.
  pub readonly catches: List<Int> = [],
  pub readonly units_grown: Int = 0,
  coil_angle: F64 = 0.0,
  // A seedling that lets go climbs on to here, so that it's never at a dead end (seedling.stet).
  lowest_stop: Vector,
}

// A seedling starts at the foot of the cane in its pot.
pub fn Shoot.new(species: Species, pot: Pot, trellis: [Support]) -> Shoot {
  claim result.units_grown == 0 and result.plant.species == species
  claim result.is_planted_in(pot)

  root = courtyard.rim(pot)
  hold = Hold { support: Int(pot), at: root }
  goal = trellis[hold.support].top
  lowest_stop = seedling.lowest_stop(hold, goal, trellis)
  Shoot { plant: Plant(species, root), hold, goal, stem_end: root, tip: root, lowest_stop }
}

pub spec fn Shoot.is_planted_in(self, pot: Pot) -> Bool {
  @hold.support == Int(pot)
    and identical(@hold.at, courtyard.rim(pot))
    and identical(@stem_end, courtyard.rim(pot))
}

// This is all the say that anyone has over a vine, whether it's the player's or a rival.
pub data Controls { sweep: Sweep = Sweep {}, lets_go: Bool = false }

pub spec fn has_same_shape(one: Shoot, other: Shoot) -> Bool {
  identical(one.plant, other.plant)
    and identical(one.tip, other.tip)
    and identical(one.stem_end, other.stem_end)
    and identical(one.hold, other.hold)
}

// A vine that lets go while it's crossing a gap still has to finish crossing, and a seedling still
// has to climb to where it can catch something.
pub fn Shoot.steer(edit self, controls: Controls) {
  claim has_same_shape(self, old self) and @units_grown == old @units_grown
  claim @sweep == controls.sweep and @activity == old @activity and @catches == old @catches

  @sweep = controls.sweep
  if controls.lets_go {
    is_too_low = @catches.is_empty() and @hold.at.y > @lowest_stop.y
    @goal = if is_too_low { @lowest_stop } else { @hold.at }
  }
}

// A shoot that was circling has caught nothing since, or else just what this sweep's forecast gave.
pub spec fn keeps_to_forecast(
  after: Shoot,
  before: Shoot,
  sweep: Sweep,
  trellis: [Support],
) -> Bool {
  if after.catches != before.catches {
    sweep.forecast(before.hold, before.tip, trellis) is some(next)
      and identical(after.hold, next.hold)
      and identical(after.goal, next.end)
      and after.catches == before.catches + [next.hold.support]
  }
}

pub fn Shoot.grow_one_unit(edit self, trellis: [Support], tick: Int) {
  claim @units_grown == old @units_grown + 1 and @plant.species == old @plant.species
  claim has_grown_from(@plant, old @plant, 1)

  // A unit moves one part of a vine, and no further than its stride. Circling makes no stem.
  claim match old @activity {
    :circling => identical(@plant, old @plant) and identical(@stem_end, old @stem_end)
    :crossing => identical(@tip, old @tip)
      and identical(@hold, old @hold)
      and is_within_step(old @stem_end, @stem_end, @hold.at, 0.16)
    :twining => @hold.support == old @hold.support
      and (identical(@tip, @hold.at) or identical(@tip, old @tip))
      and is_within_step(
        old @hold.at,
        @hold.at,
        @goal,
        if trellis.get(@hold.support)?.kind == :string { 0.5 } else { 0.26 },
      )
  }

  // Only a circling tip catches anything, and only what's in reach of the place that it holds.
  claim if @hold.support != old @hold.support {
    old @activity == :circling and is_in_reach(@hold.support, old @hold, trellis)
  }

  claim if old @activity == :circling { keeps_to_forecast(self, old self, old @sweep, trellis) }

  // Every move to another support is remembered.
  claim if @hold.support == old @hold.support {
    @catches == old @catches
  } else {
    @catches == old @catches + [@hold.support]
  }

  @units_grown += 1
  match @activity {
    :circling => @circle(trellis)
    :crossing => @cross(tick)
    :twining => @twine(trellis, tick)
  }
}

// What this sweep would catch, if the tip began to circle now or went on circling.
pub fn Shoot.forecast(self, sweep: Sweep, trellis: [Support]) -> Forecast? {
  sweep.forecast(@hold, @tip, trellis)
}

fn Shoot.circle(edit self, trellis: [Support]) {
  circle = @sweep.circle(@hold.at)
  near = circle.in_path(@hold, @tip, trellis)
  @tip = circle.carry(@tip)
  caught = touched(@tip, @hold, near, trellis) else return
  @hold = caught
  @tip = caught.at
  @goal = trellis[caught.support].end_for(@sweep.lean)
  @catches.push(caught.support)
  @activity = :crossing
}

fn Shoot.cross(edit self, tick: Int) {
  @stem_end = @stem_end.toward(@hold.at, crossing_stride)
  @plant.extend(Node { at: @stem_end }, tick)
  if @stem_end == @hold.at {
    @coil_angle = 0.0
    @activity = :twining
  }
}

// A vine that lets go keeps its last coil, since to straighten that would make stem for nothing.
fn Shoot.twine(edit self, trellis: [Support], tick: Int) {
  if @hold.at != @goal { @wind_on(trellis, tick) }
  if @hold.at == @goal { @activity = :circling }
}

fn Shoot.wind_on(edit self, trellis: [Support], tick: Int) {
  stride = trellis[@hold.support].kind.stride
  @coil_angle += stride * coil_turn
  coil = (@goal - @hold.at).turned_left().with_length(coil_width) * @coil_angle.sin()
  @hold.at = @hold.at.toward(@goal, stride)
  @stem_end = @hold.at + coil
  @tip = @hold.at
  @plant.extend(Node { at: @stem_end, is_behind: @coil_angle.cos() < 0.0 }, tick)
}
