// A record of a race, from which any moment of it can be shown again. Stems and leaves are only
// ever added to, so a frame just says how much of each there was.
import ./condition { Condition, condition_of }
import ./courtyard { ticks_per_second }
import ./daylight { Daylight, Sun }
import ./plant { Plant }
import ./race { Race }
import ./scene { Figure, Pose, Scene }
import ./species { Species }

pub const ticks_per_frame = 4

data Mark { pose: Pose, nodes: Int, leaves: Int, condition: Condition }
data Frame { tick: Int, marks: List<Mark> }

pub type Film { frames: List<Frame> }

pub fn Film.new(race: Race) -> Film { Film { frames: [Frame(race)] } }

fn Frame.new(race: Race) -> Frame {
  marks = race.vines.map(vine => {
    Mark {
      pose: Pose(vine, race),
      nodes: vine.shoot.plant.stem.size,
      leaves: vine.shoot.plant.leaves.size,
      condition: condition_of(race, vine.species()),
    }
  })

  Frame { tick: race.tick, marks }
}

// Call this after each tick.
pub fn Film.watch(edit self, race: Race) {
  if race.tick % ticks_per_frame == 0 or race.is_over() { @frames.push(Frame(race)) }
}

pub fn Film.last_frame(self) -> Int { @frames.size - 1 }
pub fn Film.tick_of(self, frame: Int) -> Int { @frames[frame].tick }

// `race` is the one that was filmed, at that frame or any later.
pub fn Film.scene(self, frame: Int, race: Race) -> Scene {
  var figures = List<Figure>()
  for index, mark in @frames[frame].marks {
    grown = race.vines[index].shoot.plant
    plant = Plant {
      species: grown.species,
      stem: grown.stem[..mark.nodes],
      leaves: grown.leaves[..mark.leaves],
    }

    figures.push(Figure { plant, pose: mark.pose })
  }

  sun = Sun(@tick_of(frame))
  daylight = Daylight(sun, figures.flat_map(figure => sun.blades(figure.plant)))
  Scene { tick: sun.tick, trellis: race.trellis, daylight, figures }
}

// For how long this vine had at least one other in its shade, before it arrived.
pub fn Film.ticks_shading(self, species: Species) -> Int {
  ticks_per_frame * @frames.count(frame => frame.is_shading(species))
}

fn Frame.is_shading(self, species: Species) -> Bool {
  @marks[Int(species)].pose.arrival is none
    and @marks.any(mark => mark.condition == :shaded(species))
}

pub fn Film.ticks_shaded(self, species: Species) -> Int {
  ticks_per_frame * @frames.count(frame => frame.marks[Int(species)].condition is :shaded(_))
}

// The page shows these whole seconds, and the bonus for Shading goes by the same ones.
pub fn Film.seconds_shading(self, species: Species) -> Int {
  to_nearest_second(@ticks_shading(species))
}

pub fn Film.seconds_shaded(self, species: Species) -> Int {
  to_nearest_second(@ticks_shaded(species))
}

fn to_nearest_second(ticks: Int) -> Int { (ticks + ticks_per_second / 2) / ticks_per_second }
