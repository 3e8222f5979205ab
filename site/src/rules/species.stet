// The four climbers, in the order of their pots in a single race, from left to right.
pub table Species | label: Str {
  glory           | "Morning glory"
  bean            | "Runner bean"
  bindweed        | "Bindweed"
  susan           | "Black-eyed Susan"
}

pub const player = Species.glory
