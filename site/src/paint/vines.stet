// Stems, leaves, flowers and tips.
import browser
import ../rules/daylight { Daylight }
import ../rules/plant { Leaf, Plant, ticks_to_bloom, young_leaves }
import ../rules/scene { Figure }
import ../rules/species { Species }
import ../rules/vector { Vector }
import ./flowers
import ./shapes { Color, Pen, disc, ink, placed, silhouette, trace_line }

// A leaf's outline runs from its base at -10 to its point at 10.
const heart = "M-7 0C-14 -7 -1 -11 11 0C-1 11 -14 7 -7 0Z"
const oval = "M-10 0C-8 -8 3 -8 11 0C3 8 -8 8 -10 0Z"
const arrowhead = "M-6 0L-11 -7Q3 -7 11 0Q3 7 -11 7Z"
const spade = "M-8 0Q-12 -6 -6 -7.5Q-2 -5 1 -5.5Q5 -2 11 0Q5 2 1 5.5Q-2 5 -6 7.5Q-12 6 -8 0Z"
const veins = "M-7 -0.5L9 0L-7 0.5ZM-5 0L0 -4.5L-3.8 0L0 4.5ZM0 0L4 -2.6L1 0L4 2.6Z"

data Look { outline: Str, sunlit: Color, shaded: Color, bud: Str }

table look_of(species: Species) -> Look {
  :bean     => Look { outline: oval, sunlit: Color(0x6fc93c), shaded: Color(0x1f4a22), bud: "#f5402c" }
  :glory    => Look { outline: heart, sunlit: Color(0x3fdba4), shaded: Color(0x0f4745), bud: "#4a7dff" }
  :bindweed => Look { outline: arrowhead, sunlit: Color(0xb5d6a0), shaded: Color(0x3c4649), bud: "#f58fc0" }
  :susan    => Look { outline: spade, sunlit: Color(0xc3dc3a), shaded: Color(0x434d18), bud: "#ffb81f" }
}

// The whole stem goes on before the supports, and the parts in front of them go on again after.
pub fn paint_stem(pen: Pen, figure: Figure, only_in_front: Bool = false) {
  stem = figure.plant.stem
  pen.begin_path()
  for node in stem {
    if only_in_front and node.is_behind {
      pen.move_to(node.at.x, node.at.y)
    } else {
      pen.line_to(node.at.x, node.at.y)
    }
  }

  pen.line_to(figure.pose.stem_end.x, figure.pose.stem_end.y)
  look = look_of(figure.plant.species)
  if only_in_front {
    ink(pen, 3.4, look.shaded.mixed(look.sunlit, 0.45).css())
  } else {
    ink(pen, 5.0, look.shaded.css())
  }
}

// The brighter a leaf is, the more it's feeding its vine.
pub fn paint_leaves(pen: Pen, plant: Plant, daylight: Daylight) {
  look = look_of(plant.species)
  sun = daylight.sun
  pen.begin_path()
  for leaf in plant.leaves { trace_line(pen, leaf.joint, leaf.center) }
  ink(pen, 2.0, look.shaded.css())

  for index, blade in sun.blades(plant) {
    leaf = plant.leaves[index]
    vigor = if plant.is_young(index) { 0.85 } else { 0.4 }
    color = look.shaded.mixed(look.sunlit, 0.15 + vigor * daylight.exposure(blade).sqrt())
    placed(pen, leaf.center, () => {
      size = leaf.radius(sun.tick) / 10.0
      pen.rotate((-sun.direction).lean().to_radians() + flutter(leaf, sun.tick))
      pen.scale(size * facing(leaf, index), size)
      silhouette(pen, look.outline, color.css())
      silhouette(pen, veins, "#08281450")
    })
  }
}

fn flutter(leaf: Leaf, tick: Int) -> F64 {
  0.3 * F64(leaf.born).sin() + 0.06 * (F64(tick) / 40.0 + leaf.center.x).sin()
}

// A leaf points away from an upright stem. On a level one, they take turns.
fn facing(leaf: Leaf, index: Int) -> F64 {
  offset = leaf.center.x - leaf.joint.x
  if offset.abs() > 6.0 { offset.sign() } else if index % 4 < 2 { 1.0 } else { -1.0 }
}

// A flower opens by every other leaf as it grows old. In the sun patch the rest open, and a great
// one.
pub fn paint_flowers(pen: Pen, figure: Figure, tick: Int) {
  plant = figure.plant
  for index in 3..plant.leaves.size - 1 by 2 {
    opened = plant.leaves.get(index + young_leaves)?.born else figure.pose.arrival else continue
    center = plant.leaves[index].joint + Vector.leaning(F64(index) * 67.0) * 14.0
    size = (1.25 + 0.25 * F64(index).sin()) * bloom(tick - opened)
    flowers.paint(pen, plant.species, center, size)
  }

  if figure.pose.arrival is some(arrival) {
    flowers.paint(pen, plant.species, figure.pose.stem_end, 2.0 + 0.8 * bloom(tick - arrival))
  }
}

fn bloom(age: Int) -> F64 { (F64(age) / F64(ticks_to_bloom)).clamp(0.0, 1.0).sqrt() }

// The bare end of a vine bows as it swings round, and pulls straight once it has caught hold.
pub fn paint_tip(pen: Pen, figure: Figure) {
  pose = figure.pose
  if pose.arrival is not none { return }
  look = look_of(figure.plant.species)
  span = pose.tip - pose.stem_end
  bow = if pose.activity == :circling { -0.3 } else { 0.0 }
  bend = pose.stem_end + span * 0.7 + span.turned_left() * bow
  pen.begin_path()
  pen.move_to(pose.stem_end.x, pose.stem_end.y)
  pen.quadratic_curve_to(bend.x, bend.y, pose.tip.x, pose.tip.y)
  ink(pen, 4.0, look.shaded.css())
  ink(pen, 2.0, look.sunlit.css())
  disc(pen, pose.tip, 7.5, "#ffffff")
  disc(pen, pose.tip, 5.5, look.bud)
}
