// The one unfinished season that's kept. Any tab may write in it, with news that's out of date.
import json { Json }
import ./points { Card }
import ./pots { Pot }
import ./season { Season }
import ./species { Species }

pub type Scorebook { pub readonly season: Season? = none }
  claim if @season is some(kept) { not kept.is_over() }

pub Scorebook is Json

pub fn Scorebook.new() -> Scorebook { Scorebook {} }

// Returns the season to play, which is the one that's kept if another tab has just started one.
pub fn Scorebook.start(edit self, fresh: Season) -> Season {
  require fresh.cards.is_empty()
  claim result == (old @season else fresh) and @season == result

  playing = @season else fresh
  @season = playing
  playing
}

// The season with this id as it stands now, unless it's over or has been abandoned.
pub fn Scorebook.find(self, id: Str) -> Season? {
  if @season is some(kept) and kept.id == id { kept } else { none }
}

// Whether the kept season is still just as a tab has it, so that its next race may start.
pub fn Scorebook.is_waiting_at(self, shown: Season) -> Bool { @season == shown }

pub fn Scorebook.abandon(edit self, id: Str) {
  claim if (old @season)?.id == id { @season is none } else { identical(self, old self) }

  if @find(id) is not none { @season = none }
}

// `raced` is the season as it stood before this race. Returns it with the race scored, or none if
// the race doesn't count.
pub fn Scorebook.score(edit self, raced: Season, players_pot: Pot, card: Card) -> Season? {
  // A race counts just if it's the one that the kept season is waiting at, from a pot that's left.
  claim (result is not none)
    == (old @season is some(kept)
      and kept.id == raced.id
      and kept.cards.size == raced.cards.size
      and kept.can_choose(players_pot))
  claim if result is none { identical(self, old self) }

  // Then it adds its own points and uses up its own pot, and no others. The season is kept unless
  // that was its last race.
  claim if result is some(after) and old @season is some(before) {
    after.cards == before.cards + [card]
      and after.pots_had() == before.pots_had() + [players_pot]
      and (after.id, after.first_wall, after.skill) == (before.id, before.first_wall, before.skill)
      and (if after.cards.size == 4 { @season is none } else { @season == after })
      and every species: Species {
        after.total(species) == before.total(species) + card[Int(species)].points()
      }
  }

  var kept = try @find(raced.id)
  if kept.cards.size != raced.cards.size or not kept.can_choose(players_pot) { return none }
  kept.add(card, players_pot)
  @season = if kept.is_over() { none } else { kept }
  kept
}

type Finish = (Pot, Card)

spec fn counts(book: Scorebook, raced: Season, finish: Finish) -> Bool {
  var written = book
  written.score(raced, finish.0, finish.1) is not none
}

// A race that may start will count, from any pot that's offered, unless another tab gets in first.
pub proof fn starts_only_what_can_count(book: Scorebook, shown: Season, finish: Finish) {
  claim if book.is_waiting_at(shown) and shown.can_choose(finish.0) { counts(book, shown, finish) }
}

spec fn counts_twice(book: Scorebook, raced: Season, first: Finish, second: Finish) -> Bool {
  var written = book
  _ = written.score(raced, first.0, first.1) else return false
  written.score(raced, second.0, second.1) is not none
}

// Once a race has counted, another tab that finishes it changes nothing, even from another pot.
pub proof fn counts_once(book: Scorebook, raced: Season, first: Finish, second: Finish) {
  claim not counts_twice(book, raced, first, second)
}
