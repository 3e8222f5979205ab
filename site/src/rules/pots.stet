// Which vine starts from which pot.
import ./species { Species }

// The left pot is nearest the morning sun, and furthest from it all afternoon.
pub table Pot | label: Str {
  left        | "left"
  second      | "second"
  third       | "third"
  right       | "right"
}

// A season has a round for each pot. They're counted from 0, and a single race is like round 0.
pub const round_count = 4
pub type Round = Int where 0 <= it < round_count

pub fn pot_of(species: Species, round: Round) -> Pot {
  claim if round == 0 { Int(result) == Int(species) }

  Pot.all[(Int(species) + round) % Pot.all.size]
}

// Each vine moves one pot to the right in each round, and the rightmost goes to the far left.
pub proof fn moves_right(species: Species, round: Round, next: Round) {
  spec (before, after) = (pot_of(species, round), pot_of(species, next))
  claim if next == round + 1 {
    if before == :right { after == :left } else { Int(after) == Int(before) + 1 }
  }
}

pub proof fn is_fair(species: Species, other: Species, pot: Pot) {
  // A vine starts from each pot in just one round.
  claim any round: Round { pot_of(species, round) == pot }
  claim every round: Round {
    every later: Round {
      round == later or pot_of(species, round) != pot_of(species, later)
    }
  }

  // No two vines ever share a pot.
  claim every round: Round {
    species == other or pot_of(species, round) != pot_of(other, round)
  }
}

// The vines from left to right.
pub fn line_up(round: Round) -> List<Species> {
  Species.all.sorted_by(species => Int(pot_of(species, round)))
}
