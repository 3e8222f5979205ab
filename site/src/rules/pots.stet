// Which vine starts from which pot.
import json { Json }
import ./species { Species, player }

// The left pot is nearest the morning sun, and furthest from it all afternoon.
pub table Pot | label: Str {
  left        | "left"
  second      | "second"
  third       | "third"
  right       | "right"
}

pub Pot is Json

// A season has a round for each pot. They're counted from 0.
pub const round_count = 4
pub type Round = Int where 0 <= it < round_count

// The player's pot in each round.
pub type PotOrder = List<Pot> where it.size == round_count and Pot.all.all(pot => it.has(pot))

// The player's pot decides all the others.
pub fn pot_of(species: Species, players_pot: Pot) -> Pot {
  claim if species == player { result == players_pot }
  claim if players_pot == :left { Int(result) == Int(species) }

  Pot.all[(Int(species) + Int(players_pot)) % Pot.all.size]
}

// The row goes round from the right pot to the left one.
spec fn is_next(before: Pot, after: Pot) -> Bool {
  if before == :right { after == :left } else { Int(after) == Int(before) + 1 }
}

pub proof fn rivals_keep_their_order(players_pot: Pot) {
  claim is_next(players_pot, pot_of(:bean, players_pot))
  claim is_next(pot_of(:bean, players_pot), pot_of(:bindweed, players_pot))
  claim is_next(pot_of(:bindweed, players_pot), pot_of(:susan, players_pot))
}

pub proof fn is_fair(species: Species, other: Species, pot: Pot) {
  // Just one of the player's pots puts a vine in this one.
  claim any players_pot: Pot { pot_of(species, players_pot) == pot }
  claim every one: Pot {
    every another: Pot {
      one == another or pot_of(species, one) != pot_of(species, another)
    }
  }

  // No two vines ever share a pot.
  claim every players_pot: Pot {
    species == other or pot_of(species, players_pot) != pot_of(other, players_pot)
  }
}

// The vines from left to right.
pub fn line_up(players_pot: Pot) -> List<Species> {
  Species.all.sorted_by(species => Int(pot_of(species, players_pot)))
}
