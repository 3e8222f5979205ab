// The four climbers, in the order of their pots from left to right.
pub table Species | label: Str {
  bean            | "Runner bean"
  glory           | "Morning glory"
  bindweed        | "Bindweed"
  susan           | "Black-eyed Susan"
}

pub const player = Species.glory
