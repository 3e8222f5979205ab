// Four races against one grade of rival, and the table that they add up to.
import json { Json }
import ./points { Card }
import ./pots { Pot, PotOrder, Round, pot_of, round_count }
import ./race { Race }
import ./rival { Skill }
import ./species { Species }
import ./trellis { WallNumber, wall_after }

// Only the cards and the pots are kept. The totals and the next race are worked out from those.
pub type Season {
  // This tells a season from another with the same walls and rivals.
  pub readonly id: Text,
  pub readonly first_wall: WallNumber,
  pub readonly skill: Skill,
  // There's one for each race that has been scored.
  pub readonly cards: List<Card>,
  // The pots that the player has had come first, one for each card, and then those that are left.
  // A season that was saved before pots could be chosen had them from left to right.
  pub readonly pots: PotOrder = [:left, :second, :third, :right],
}
  claim @cards.size <= round_count

pub Season is Json

pub fn Season.new(id: Str, first_wall: WallNumber, skill: Skill) -> Season {
  claim every species: Species { result.total(species) == 0 }
  claim result.cards.is_empty() and result.pots == Pot.all

  Season { id, first_wall, skill, cards: [] }
}

pub fn Season.is_over(self) -> Bool { @cards.size == round_count }

// The round that's to be raced next.
pub fn Season.round(self) -> Round {
  require not @is_over()

  @cards.size
}

pub fn Season.wall(self) -> WallNumber { wall_after(@first_wall, @round()) }

// The player's pot in each race that has been scored.
pub fn Season.pots_had(self) -> [Pot] { @pots[..@cards.size] }

pub fn Season.can_choose(self, pot: Pot) -> Bool { not @pots_had().has(pot) }

// The pot that's chosen until the player chooses another.
pub fn Season.usual_pot(self) -> Pot {
  require not @is_over()
  claim @can_choose(result)
  claim every pot: Pot { Int(pot) >= Int(result) or not @can_choose(pot) }

  // A player who never chooses goes from left to right.
  claim if @pots_had() == Pot.all[..@cards.size] { Int(result) == @cards.size }

  Pot.all.first_where(pot => @can_choose(pot)) else panic("there's a pot for each round")
}

// Whatever the player chooses, no vine starts from a pot twice, and by the end each has had all.
pub proof fn gives_each_pot_once(season: Season, species: Species, pot: Pot) {
  spec starts = season.pots_had().count(players_pot => pot_of(species, players_pot) == pot)
  claim starts <= 1
  claim if season.is_over() { starts == 1 }
}

pub fn Season.next_race(self, players_pot: Pot) -> Race {
  require @can_choose(players_pot)
  claim result.players_pot == players_pot

  Race(@wall(), players_pot: players_pot)
}

pub fn Season.add(edit self, card: Card, players_pot: Pot) {
  require not @is_over() and @can_choose(players_pot)
  claim @cards == old @cards + [card]
  claim @pots_had() == old @pots_had() + [players_pot]
  claim @id == old @id and @first_wall == old @first_wall and @skill == old @skill
  claim every species: Species {
    @total(species) == old @total(species) + card[Int(species)].points()
  }

  @pots.swap(@round(), @pots.find(players_pot) else panic("a season has every pot"))
  @cards.push(card)
}

pub fn Season.total(self, species: Species) -> Int {
  @cards.sum(card => card[Int(species)].points())
}

fn Season.first_places(self, species: Species) -> Int {
  @cards.count(card => card[Int(species)].place == 1)
}

fn Season.merit(self, species: Species) -> (Int, Int) { (@total(species), @first_places(species)) }

// Vines that are level share a place.
pub fn Season.place(self, species: Species) -> Int {
  1 + Species.all.count(other => @merit(other) > @merit(species))
}

// The higher total leads, and then the vine with more first places.
pub proof fn places_follow_points(season: Season, one: Species, other: Species) {
  spec lead = season.total(one) - season.total(other)
  spec more_firsts = season.first_places(one) - season.first_places(other)
  claim (season.place(one) < season.place(other)) == (lead > 0 or (lead == 0 and more_firsts > 0))
}

// The rows of the table, from first to last.
pub fn Season.standings(self) -> List<Species> {
  claim is_permutation(result, Species.all)
  claim every row in 1..result.size { @place(result[row - 1]) <= @place(result[row]) }

  Species.all.sorted_by(species => @place(species))
}

pub fn Season.champions(self) -> List<Species> {
  // A finished season always has a champion, and nobody has more points than a champion.
  claim result.is_empty() == not @is_over()
  claim every champion in result {
    every other: Species { @total(other) <= @total(champion) }
  }

  Species.all.filter(species => @is_over() and @place(species) == 1)
}
