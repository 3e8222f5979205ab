// Keeps a vine from being stranded in its pot.
//
// On a few walls, nothing can be caught from the rim of a middle pot, so a vine that let go there
// would circle until sunset. To move a support would change that wall's races, and spoil the times
// that are saved for it. Instead, such a seedling climbs on a little before it stops.
import ./support { Support }
import ./sweep { Hold, widest_sweeps }
import ./vector { Vector }

// A climb of this much turns a near miss into a catch that's easy to find.
const step = 5.0

// The lowest place on its first cane where a seedling may stop, which is the first from which it
// could catch something. Nearly always that's the rim, and nothing holds it back.
pub fn lowest_stop(rim: Hold, top: Vector, trellis: [Support]) -> Vector {
  var hold = rim
  while hold.at != top
      and widest_sweeps.all(sweep => sweep.forecast(hold, hold.at, trellis) is none) {
    hold.at = hold.at.toward(top, step)
  }

  hold.at
}
