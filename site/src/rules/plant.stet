// The part of a vine that can be seen: its stem and its leaves. Both are only ever added to.
import ./species { Species }
import ./vector { Vector }

// A vine's newest leaves are next to its tip, and do most of the work of feeding it.
pub const young_leaves = 12
pub const young_worth = 12
const old_worth = 1

pub const leaf_radius = 18.0
pub const ticks_to_bloom = 70
const ticks_to_open = 40
const leaf_spacing = 23.0
const stalk_length = 16.0
const node_spacing = 3.0

// A twining stem passes behind its support for half of each turn.
pub data Node { at: Vector, is_behind: Bool = false }

// `joint` is where the leaf's stalk leaves the stem, and `born` is the tick when it began to open.
pub data Leaf { joint: Vector, center: Vector, born: Int }

pub data Plant { species: Species, stem: List<Node>, leaves: List<Leaf>, bare_length: F64 = 0.0 }

// A seedling has two leaves, which are already open when the race starts.
pub fn Plant.new(species: Species, root: Vector) -> Plant {
  leaves = [-70.0, 70.0].map(lean => {
    Leaf { joint: root, center: root + Vector.leaning(lean) * stalk_length, born: -ticks_to_open }
  })

  Plant { species, stem: [Node { at: root }], leaves }
}

// Whether `later` is `earlier` with at most this many more nodes, and at most a leaf for each.
pub spec fn has_grown_from(later: Plant, earlier: Plant, most_nodes: Int) -> Bool {
  new_nodes = later.stem.size - earlier.stem.size
  later.species == earlier.species
    and 0 <= later.leaves.size - earlier.leaves.size <= new_nodes <= most_nodes
    and identical(later.stem[..earlier.stem.size], earlier.stem)
    and identical(later.leaves[..earlier.leaves.size], earlier.leaves)
}

// Lays stem as far as `node`, and opens leaves along it on alternate sides.
pub fn Plant.extend(edit self, node: Node, tick: Int) {
  claim has_grown_from(self, old self, 1)
  claim if @stem.size > old @stem.size { identical(@stem[@stem.size - 1], node) }

  step = node.at - @stem[@stem.size - 1].at
  if step.length() < node_spacing { return }
  @stem.push(node)
  @bare_length += step.length()
  if @bare_length < leaf_spacing { return }

  @bare_length -= leaf_spacing
  side = if @leaves.size % 2 == 0 { 1.0 } else { -1.0 }
  center = node.at + step.turned_left().with_length(stalk_length) * side
  @leaves.push(Leaf { joint: node.at, center, born: tick })
}

pub fn Plant.is_young(self, leaf_index: Int) -> Bool { leaf_index >= @leaves.size - young_leaves }

pub fn Plant.worth(self, leaf_index: Int) -> u8 {
  if @is_young(leaf_index) { young_worth } else { old_worth }
}

pub fn Leaf.radius(self, tick: Int) -> F64 {
  leaf_radius * (F64(tick - @born) / F64(ticks_to_open)).clamp(0.1, 1.0)
}
