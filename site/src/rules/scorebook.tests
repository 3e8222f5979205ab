import ./season { card_of, close_cards }

const win = card_of([1, 2, 3, 4])
const loss = card_of([4, 3, 2, 1])

test "a season is kept until its fourth race is scored" {
  var book = Scorebook()
  var playing = book.start(Season("a", 1, :keen))
  for card in close_cards {
    expect book.season == playing
    playing = book.score(playing, playing.usual_pot(), card) else panic("each race counts")
  }

  expect playing.total(:glory) == 16 and book.season is none
}

test "a race from an abandoned season doesn't count toward one that's just like it" {
  var book = Scorebook()
  abandoned = book.start(Season("a", 1, :keen))
  book.abandon("a")
  expect book.score(abandoned, :left, win) is none and book.season is none

  fresh = book.start(Season("b", 1, :keen))
  expect book.score(abandoned, :left, win) is none
  book.abandon("a")
  expect book.season == fresh
}

// Two tabs that end a race at the same moment may each save it, and the later save is kept.
test "a race doesn't count from a pot that the kept season has had" {
  fresh = Season("a", 1, :keen)
  var book = Scorebook(), overwritten = copy fresh
  overwritten.add(win, :third)
  kept = book.score(book.start(fresh), :second, loss)
  expect book.score(overwritten, :second, win) is none and book.season == kept
}

type Tab = Int where 0 <= it <= 2
type Move = start | finish_won | finish_lost | abandon

test "whatever three tabs do, a total is the points of the races that counted, once each" (
  moves: [(Tab, Move, Pot); 40],
) {
  var book = Scorebook(), racing: List<Season?> = [none, none, none]

  // The model has the player's points and pot in each race, and the seasons that are closed.
  var scored = Map<(Text, Int), (Int, Pot)>(), closed = Set<Text>()
  for step, (tab, move, wanted) in moves {
    if move == :start { racing[tab] = book.start(Season("{step}", 1, :keen)) }
    raced = racing[tab] else continue
    if move == :abandon {
      book.abandon(raced.id)
      closed.add(raced.id)
    } else if move != :start {
      (card, points) = if move == :finish_won { (win, 5) } else { (loss, 1) }
      counts = not closed.has(raced.id) and not scored.has((raced.id, raced.cards.size))
      pot = if raced.can_choose(wanted) { wanted } else { raced.usual_pot() }
      expect (book.score(raced, pot, card) is not none) == counts
      if counts { scored[(raced.id, raced.cards.size)] = (points, pot) }
      if scored.has((raced.id, 3)) { closed.add(raced.id) }
    }

    kept = book.season else continue
    expect not closed.has(kept.id)
    races = [0, 1, 2, 3].filter_map(round => scored.get((kept.id, round)))
    expect kept.total(:glory) == races.sum(race => race.0)
    expect kept.pots_had() == races.map(race => race.1)
  }
}
