// All that there is to see at one moment of a race.
import ./daylight { Daylight }
import ./plant { Plant }
import ./race { Race }
import ./shoot { Activity }
import ./support { Support }
import ./vector { Vector }
import ./vine { Vine }

// `arrival` is the tick when the vine reached the sun patch, if it has.
pub data Pose { stem_end: Vector, tip: Vector, activity: Activity, arrival: Int? }
pub data Figure { plant: Plant, pose: Pose }
pub data Scene { tick: Int, trellis: List<Support>, daylight: Daylight, figures: List<Figure> }

pub fn Pose.new(vine: Vine, race: Race) -> Pose {
  shoot = vine.shoot
  arrival = race.arrivals.get(vine.species())
  Pose { stem_end: shoot.stem_end, tip: shoot.tip, activity: shoot.activity, arrival }
}

pub fn Scene.new(race: Race) -> Scene {
  figures = race.vines.map(vine => Figure { plant: vine.shoot.plant, pose: Pose(vine, race) })
  Scene { tick: race.tick, trellis: race.trellis, daylight: race.daylight, figures }
}
