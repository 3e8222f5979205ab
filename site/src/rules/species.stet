// The four climbers, in the order of their pots from left to right.
pub table Species | label: Str {
  glory           | "Morning glory"
  bean            | "Runner bean"
  bindweed        | "Bindweed"
  susan           | "Black-eyed Susan"
}

// The player's pot is nearest the morning sun, and furthest from it all afternoon.
pub const player = Species.glory
