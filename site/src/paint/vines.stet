// Stems, leaves, flowers and tips.
import browser
import ../rules/daylight { Daylight }
import ../rules/plant { Leaf, Plant, ticks_to_bloom }
import ../rules/scene { Figure }
import ../rules/species { Species }
import ../rules/vector { Vector }
import ./flowers
import ./shapes { Color, Pen, disc, ink, placed, silhouette, trace_bow, trace_line }

const ticks_to_bud = 420
const golden_angle = 137.5

// A leaf's outline runs from its base at -10 to its point at 10.
const heart = "M-7 0C-14 -7 -1 -11 11 0C-1 11 -14 7 -7 0Z"
const oval = "M-10 0C-8 -8 3 -8 11 0C3 8 -8 8 -10 0Z"
const arrowhead = "M-6 0L-11 -7Q3 -7 11 0Q3 7 -11 7Z"
const spade = "M-8 0Q-12 -6 -6 -7.5Q-2 -5 1 -5.5Q5 -2 11 0Q5 2 1 5.5Q-2 5 -6 7.5Q-12 6 -8 0Z"
const veins = "M-7 -0.5L9 0L-7 0.5ZM-5 0L0 -4.5L-3.8 0L0 4.5ZM0 0L4 -2.6L1 0L4 2.6Z"

data Look { outline: Str, sunlit: Color, shaded: Color, bud: Str }

table look_of(species: Species) -> Look {
  :bean     => Look { outline: oval, sunlit: Color(0x6fc93c), shaded: Color(0x1f4a22), bud: "#f5402c" }
  :glory    => Look { outline: heart, sunlit: Color(0x3fdba4), shaded: Color(0x0f4745), bud: "#4a7dff" }
  :bindweed => Look { outline: arrowhead, sunlit: Color(0xb5d6a0), shaded: Color(0x3c4649), bud: "#f58fc0" }
  :susan    => Look { outline: spade, sunlit: Color(0xc3dc3a), shaded: Color(0x434d18), bud: "#ffb81f" }
}

// The whole stem goes on before the supports, and the parts in front of them go on again after.
pub fn paint_stem(pen: Pen, figure: Figure, only_in_front: Bool = false) {
  stem = figure.plant.stem
  pen.begin_path()
  for node in stem {
    if only_in_front and node.is_behind {
      pen.move_to(node.at.x, node.at.y)
    } else {
      pen.line_to(node.at.x, node.at.y)
    }
  }

  pen.line_to(figure.pose.stem_end.x, figure.pose.stem_end.y)
  look = look_of(figure.plant.species)
  if only_in_front {
    ink(pen, 3.4, look.shaded.mixed(look.sunlit, 0.45).css())
  } else {
    ink(pen, 5.0, look.shaded.css())
  }
}

// The brighter a leaf is, the more it's feeding its vine.
pub fn paint_leaves(pen: Pen, plant: Plant, daylight: Daylight) {
  look = look_of(plant.species)
  sun = daylight.sun
  pen.begin_path()
  for leaf in plant.leaves { trace_line(pen, leaf.joint, leaf.center) }
  ink(pen, 2.0, look.shaded.css())

  for index, blade in sun.blades(plant) {
    leaf = plant.leaves[index]
    vigor = if plant.is_young(index) { 0.85 } else { 0.4 }
    color = look.shaded.mixed(look.sunlit, 0.15 + vigor * daylight.exposure(blade).sqrt())
    placed(pen, leaf.center, () => {
      size = leaf.radius(sun.tick) / 10.0
      pen.rotate((-sun.direction).lean().to_radians() + flutter(leaf, sun.tick))
      pen.scale(size * facing(leaf, index), size)
      silhouette(pen, look.outline, color.css())
      silhouette(pen, veins, "#08281450")
    })
  }
}

fn flutter(leaf: Leaf, tick: Int) -> F64 {
  0.3 * F64(leaf.born).sin() + 0.06 * (F64(tick) / 40.0 + leaf.center.x).sin()
}

// A leaf points away from an upright stem. On a level one, they take turns.
fn facing(leaf: Leaf, index: Int) -> F64 {
  offset = leaf.center.x - leaf.joint.x
  if offset.abs() > 6.0 { offset.sign() } else if index % 4 < 2 { 1.0 } else { -1.0 }
}

// Each leaf is followed by a flower or a curl. These catch no light and hold nothing.
data Sprig { joint: Vector, end: Vector, size: F64, is_flower: Bool }

// They come when their leaves are a few seconds old, or all at once in the sun patch.
fn sprigs(figure: Figure, tick: Int) -> List<Sprig> {
  var found = List<Sprig>()
  for index, leaf in figure.plant.leaves {
    grown = bloom(tick - min(leaf.born + ticks_to_bud, figure.pose.arrival else tick))
    if index < 3 or grown == 0.0 { continue }
    length = 36.0 + 22.0 * (F64(index) * 1.7).sin()
    end = leaf.joint + Vector.leaning(F64(index) * golden_angle) * (length * grown)
    size = (1.25 + 0.3 * F64(index).sin()) * grown
    found.push(Sprig { joint: leaf.joint, end, size, is_flower: index % 3 != 0 })
  }

  found
}

pub fn paint_sprigs(pen: Pen, figure: Figure, tick: Int) {
  pen.begin_path()
  for sprig in sprigs(figure, tick) {
    trace_bow(pen, sprig.joint, sprig.end, 0.25)
    if not sprig.is_flower { trace_curl(pen, sprig) }
  }

  look = look_of(figure.plant.species)
  ink(pen, 1.8, look.shaded.mixed(look.sunlit, 0.3).css())
}

fn trace_curl(pen: Pen, sprig: Sprig) {
  var point = sprig.end, heading = (sprig.end - sprig.joint).lean() + 20.0
  for step in 0..16 {
    heading += 24.0 + 1.5 * F64(step)
    point += Vector.leaning(heading) * (sprig.size * (5.0 - 0.24 * F64(step)))
    pen.line_to(point.x, point.y)
  }
}

pub fn paint_flowers(pen: Pen, figure: Figure, tick: Int) {
  species = figure.plant.species
  for sprig in sprigs(figure, tick) {
    if sprig.is_flower { flowers.paint(pen, species, sprig.end, sprig.size) }
  }

  if figure.pose.arrival is some(arrival) {
    flowers.paint(pen, species, figure.pose.stem_end, 1.0 + 1.8 * bloom(tick - arrival))
  }
}

fn bloom(age: Int) -> F64 { (F64(age) / F64(ticks_to_bloom)).clamp(0.0, 1.0).sqrt() }

// The bare end of a vine bows as it swings round, and pulls straight once it has caught hold.
pub fn paint_tip(pen: Pen, figure: Figure) {
  pose = figure.pose
  if pose.arrival is not none { return }
  look = look_of(figure.plant.species)
  pen.begin_path()
  trace_bow(pen, pose.stem_end, pose.tip, if pose.activity == :circling { -0.3 } else { 0.0 })
  ink(pen, 4.0, look.shaded.css())
  ink(pen, 2.0, look.sunlit.css())
  disc(pen, pose.tip, 7.5, "#ffffff")
  disc(pen, pose.tip, 5.5, look.bud)
}
