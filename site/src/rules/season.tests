import ./points { Place, Score }

// The places are in the order of the species.
pub fn card_of(places: [Int], bonuses: [Species] = []) -> Card {
  Species.all.map(species => Score { place: places[Int(species)], has_bonus: bonuses.has(species) })
}

pub fn season_of(cards: [Card], first_wall: WallNumber = 1, skill: Skill = :gentle) -> Season {
  Season { id: "staged", first_wall, skill, cards }
}

// You're champion with 16.
pub const close_cards: List<Card> = [
  card_of([1, 2, 3, 4], bonuses: [:bindweed]),
  card_of([2, 1, 4, 3], bonuses: [:glory]),
  card_of([4, 3, 2, 1]),
  card_of([2, 1, 3, 4], bonuses: [:glory]),
]

fn rows(season: Season) -> List<Text> {
  season.standings()
    .map(species => "{season.place(species)} {species.name} {season.total(species)}")
}

test "a season goes round from the last wall to the first, and round the pots" {
  var season = Season("a", 98, :keen)
  for round, wall in [98, 99, 1, 2] {
    expect not season.is_over() and season.wall() == wall
    race = season.next_race(season.usual_pot())
    expect race.trellis == trellis.build(wall) and Int(race.pot(:glory)) == round
    season.add(card_of([1, 2, 3, 4]), race.players_pot)
  }

  expect season.is_over()
}

// The pots that are left after races from these, and the one that the next race opens with.
fn choice_after(had: [Pot]) -> (List<Pot>, Pot) {
  var season = Season("a", 1, :gentle)
  for pot in had { season.add(card_of([1, 2, 3, 4]), pot) }
  (Pot.all.filter(pot => season.can_choose(pot)), season.usual_pot())
}

test choice_after {
  []                       => ([:left, :second, :third, :right], :left)
  [:third]                 => ([:left, :second, :right], :left)
  [:left, :right]          => ([:second, :third], :second)
  [:right, :left]          => ([:second, :third], :second)
  [:second, :right, :left] => ([:third], :third)
}

test "in each of the 24 orders that can be chosen, every vine is planted once in every pot" {
  var season = Season("a", 1, :gentle), roots = [List<F64>(); 4]
  for pick in [each(0..4), each(0..3), each(0..2), 0] {
    pot = Pot.all.filter(one => season.can_choose(one))[pick]
    for index, vine in season.next_race(pot).vines { roots[index].push(vine.shoot.tip.x) }
    season.add(card_of([1, 2, 3, 4]), pot)
  }

  for across in roots { expect [140.0, 380.0, 620.0, 860.0].all(x => across.has(x)) }
}

test "of two equal totals, the one with more first places leads" {
  expect rows(season_of([card_of([4, 1, 2, 3], bonuses: [:bindweed])]))
    == ["1 bean 5", "2 bindweed 5", "3 susan 2", "4 glory 1"]
  expect rows(season_of([card_of([2, 3, 4, 1], bonuses: [:glory])]))
    == ["1 susan 5", "2 glory 5", "3 bean 2", "4 bindweed 1"]
}

test "vines that are still level share a place, and the next place is skipped" {
  expect rows(season_of([card_of([1, 3, 1, 4], bonuses: [:glory, :bindweed])]))
    == ["1 glory 7", "1 bindweed 7", "3 bean 2", "4 susan 1"]
}

test "bonuses can win a season from a vine with more first places" {
  expect rows(season_of(close_cards)) == ["1 glory 16", "2 bean 15", "3 bindweed 10", "4 susan 9"]
  expect season_of(close_cards).champions() == [:glory]
  expect season_of(close_cards[..3]).champions().is_empty()
}

test "all four can be champions" {
  cards = [[1, 2, 3, 4], [2, 3, 4, 1], [3, 4, 1, 2], [4, 1, 2, 3]].map(places => card_of(places))
  expect season_of(cards).champions() == [:glory, :bean, :bindweed, :susan]
}

test "the table is that of a tally that's kept race by race" (races: [[(Place, Bool); 4]; 4]) {
  // A point is worth ten first places, so that one number orders the vines.
  var season = Season("a", 1, :gentle), tally = [0; 4]
  for race in races {
    season.add(race.map(((place, has_bonus)) => Score { place, has_bonus }), season.usual_pot())
    for index, (place, has_bonus) in race {
      tally[index] += [51, 30, 20, 10][place - 1] + (if has_bonus { 20 } else { 0 })
    }

    for index, species in Species.all {
      expect season.total(species) == tally[index] / 10
      expect tally.sorted().reversed().find(tally[index]) == season.place(species) - 1
    }
  }

  expect season.champions() == Species.all.filter(species => tally[Int(species)] == tally.max())
}
