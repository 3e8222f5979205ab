// Lays out a numbered wall's canes and strings. Its right half mirrors its left.
import random
import ./courtyard
import ./pots { Pot }
import ./support { Kind, Support }
import ./vector { Vector }

const wall_count = 99
pub type WallNumber = Int where 1 <= it <= wall_count

// The first wall comes again after the last.
pub fn wall_after(wall: WallNumber, steps: Int) -> WallNumber {
  (wall - 1 + steps).floor_mod(wall_count) + 1
}

const first_cane_height = 100.0
const first_row = 1018.0
const row_count = 7
const row_height = 130.0

// A vine can't catch the string that it's on, and there may be nothing in reach below. So the outer
// top strings stop this far from the wall's edge, where the next one is still in reach.
const top_margin = 120.0

// A piece's ends are measured rightward and upward from the middle of its panel's base.
data Piece { kind: Kind, foot: (Int, Int), top: (Int, Int) }

fn cane(foot: (Int, Int), top: (Int, Int)) -> Piece { Piece { kind: :cane, foot, top } }
fn string(foot: (Int, Int), top: (Int, Int)) -> Piece { Piece { kind: :string, foot, top } }

// Above each pot is a column of panels, each with one of these patterns.
const patterns: List<List<Piece>> = [
  [cane((-62, -5), (-62, 100)), cane((58, 20), (58, 95))],
  [cane((-24, 0), (-74, 95)), cane((24, 0), (74, 95))],
  [string((-90, 5), (90, 90)), string((90, 5), (-90, 90))],
  [string((-100, 80), (100, 80)), cane((55, -5), (50, 100))],
  [string((-98, 0), (100, 92)), cane((-66, 48), (-70, 108))],
  [cane((-10, -5), (-4, 102)), string((36, 30), (104, 78))],
  [string((-100, 18), (100, 18)), cane((-45, 0), (-20, 100))],
]

// The first supports are the canes that stand in the pots, from left to right.
pub fn build(wall_number: Int) -> List<Support> {
  var rng = random.new(wall_number)
  var left_half = List<Support>()
  for pot in Pot.all[..2] { left_half.append(column(courtyard.rim(pot).x, edit rng)) }

  Pot.all.map(pot => first_cane(pot)) + left_half + left_half.map(mirrored)
}

fn first_cane(pot: Pot) -> Support {
  foot = courtyard.rim(pot)
  Support { kind: :cane, foot, top: foot - Vector { y: first_cane_height } }
}

// A column has each pattern once, and ends with a string that's level with the sun patch.
fn column(x: F64, edit rng: random.Rng) -> List<Support> {
  var supports = List<Support>()
  for row, pattern in rng.sample(patterns, row_count) {
    base = Vector { x: x + F64(rng.between(-12, 12)), y: first_row - row_height * F64(row) }
    flip = if rng.chance(0.5) { -1 } else { 1 }
    for piece in pattern {
      (foot, top) = (place(piece.foot, base, flip), place(piece.top, base, flip))
      supports.push(Support { kind: piece.kind, foot, top })
    }
  }

  y = courtyard.patch_level
  (foot, top) = (Vector { x: max(x - 100.0, top_margin), y }, Vector { x: x + 100.0, y })
  supports + [Support { kind: :string, foot, top }]
}

fn place(end: (Int, Int), base: Vector, flip: Int) -> Vector {
  base + Vector { x: F64(end.0 * flip), y: -F64(end.1) }
}

fn mirrored(support: Support) -> Support {
  Support {
    kind: support.kind,
    foot: Vector { x: courtyard.width - support.foot.x, y: support.foot.y },
    top: Vector { x: courtyard.width - support.top.x, y: support.top.y },
  }
}
