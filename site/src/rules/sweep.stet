// How a tip circles, and what it catches. Every vine's sweep has the same limits.
import ./support { Support }
import ./vector { Vector }

pub const shortest_reach = 50
pub const longest_reach = 170
pub const furthest_lean = 120

pub type Reach = Int where shortest_reach <= it <= longest_reach
pub type Lean = Int where -furthest_lean <= it <= furthest_lean

// One unit of growth carries a circling tip this far. It's less than twice `touch`, so that a tip
// can't jump over a string.
const stride = 3.2
const touch = 3.0

// A tip this close to its anchor has too little stem to wrap around anything.
const shortest_catch = 26.0
const lookahead = 8.0

// `reach` is from the anchor to the far side of the circle, and `lean` is in degrees from upright.
pub data Sweep { reach: Reach = 90, lean: Lean = 0 }

// The sweep that comes closest to this reach and lean.
pub fn Sweep.nearest(reach: Int, lean: Int) -> Sweep {
  Sweep {
    reach: reach.clamp(shortest_reach, longest_reach),
    lean: lean.clamp(-furthest_lean, furthest_lean),
  }
}

// These have every lean that the keys can make. The upright ones come first, as they catch most.
pub const widest_sweeps = List.filled_by(furthest_lean + 1, step => {
  Sweep.nearest(longest_reach, if step % 2 == 0 { step } else { -1 - step })
})

// The sweep whose far side is at this offset from the anchor, or as near to it as a vine can get.
pub fn Sweep.reaching(offset: Vector) -> Sweep {
  Sweep.nearest(offset.length().round().to_int_clamped(), offset.lean().round().to_int_clamped())
}

pub data Circle { center: Vector, radius: F64 }

pub fn Sweep.circle(self, anchor: Vector) -> Circle {
  radius = F64(@reach) / 3.0
  Circle { center: anchor + Vector.leaning(F64(@lean)) * (2.0 * radius), radius }
}

// Where one unit of growth takes a tip. It heads for a point a little further counterclockwise, so
// it finds its way back by itself when the circle is moved.
pub fn Circle.carry(self, tip: Vector) -> Vector {
  outward = if tip == @center { Vector { y: @radius } } else { tip - @center }
  ahead = outward.with_length(@radius) + outward.turned_left().with_length(lookahead)
  tip.toward(@center + ahead.with_length(@radius), stride)
}

// A place on a support, which is given by its position in the trellis.
pub data Hold { support: Int, at: Vector }

// Another support, which comes within the longest reach and a touch of this hold.
pub spec fn is_in_reach(support: Int, anchor: Hold, trellis: [Support]) -> Bool {
  0 <= support < trellis.size
    and support != anchor.support
    and trellis[support].distance_to(anchor.at) <= 173.0
}

// The supports that a vine could touch from this hold, apart from the one that it's on.
fn within_reach(anchor: Hold, trellis: [Support]) -> List<Int> {
  claim every support in result { is_in_reach(support, anchor, trellis) }
  claim every support in 0..trellis.size {
    if is_in_reach(support, anchor, trellis) { result.has(support) }
  }

  var near = List<Int>()
  for index, support in trellis {
    if index != anchor.support and support.distance_to(anchor.at) <= F64(longest_reach) + touch {
      near.push(index)
    }
  }

  near
}

// Those of them that a tip could touch as it goes round this circle. It never strays further from
// the circle than where it is now.
pub fn Circle.in_path(self, anchor: Hold, tip: Vector, trellis: [Support]) -> List<Int> {
  range = max(@radius, tip.distance_to(@center)) + touch
  within_reach(anchor, trellis).filter(index => trellis[index].distance_to(@center) <= range)
}

// What the tip is touching, out of the supports that are `near`.
pub fn touched(tip: Vector, anchor: Hold, near: [Int], trellis: [Support]) -> Hold? {
  if tip.distance_to(anchor.at) < shortest_catch { return none }
  support = try near.first_where(index => trellis[index].distance_to(tip) <= touch)
  Hold { support, at: trellis[support].nearest_point(tip) }
}

// `units` is the growth that's spent on circling, and `end` is where the vine would twine to.
pub data Forecast { hold: Hold, end: Vector, units: Int }

// What a tip will catch within one lap, if its sweep stays as it is. No two laps are quite the
// same, so a tip that only just misses a support may graze it on a later one.
pub fn Sweep.forecast(self, anchor: Hold, tip: Vector, trellis: [Support]) -> Forecast? {
  claim if result is some(next) { is_in_reach(next.hold.support, anchor, trellis) }

  // Whatever the very next unit would catch is forecast.
  spec path = @circle(anchor.at)
  claim if touched(path.carry(tip), anchor, path.in_path(anchor, tip, trellis), trellis)
      is some(hold) {
    result is some(next)
      and next.units == 1
      and identical(next.hold, hold)
      and identical(next.end, trellis[hold.support].end_for(@lean))
  }

  circle = @circle(anchor.at)
  near = circle.in_path(anchor, tip, trellis)
  if near.is_empty() { return none }
  lap = tip.distance_to(circle.center) + 7.0 * circle.radius
  var ahead = tip
  for units in 1..=(lap / stride).to_int_clamped(low: 1) {
    ahead = circle.carry(ahead)
    if touched(ahead, anchor, near, trellis) is some(hold) {
      return Forecast { hold, end: trellis[hold.support].end_for(@lean), units }
    }
  }

  none
}
