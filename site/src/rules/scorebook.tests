import ./season { card_of, close_cards }

const win = card_of([1, 2, 3, 4])
const loss = card_of([4, 3, 2, 1])

test "a season is kept until its fourth race is scored" {
  var book = Scorebook()
  var playing = book.start(Season("a", 1, :keen))
  for card in close_cards {
    expect book.season == playing
    playing = book.score(playing, card) else panic("each race counts")
  }

  expect playing.total(:glory) == 16 and book.season is none
}

test "a race from an abandoned season doesn't count toward one that's just like it" {
  var book = Scorebook()
  abandoned = book.start(Season("a", 1, :keen))
  book.abandon("a")
  expect book.score(abandoned, win) is none and book.season is none

  fresh = book.start(Season("b", 1, :keen))
  expect book.score(abandoned, win) is none
  book.abandon("a")
  expect book.season == fresh
}

type Tab = Int where 0 <= it <= 2
type Move = start | finish_won | finish_lost | abandon

test "whatever three tabs do, a total is the points of the races that counted, once each" (
  moves: [(Tab, Move); 40],
) {
  var book = Scorebook(), racing: List<Season?> = [none, none, none]

  // The model has the player's points for each race of a season, and the seasons that are closed.
  var scored = Map<(Text, Int), Int>(), closed = Set<Text>()
  for step, (tab, move) in moves {
    if move == :start { racing[tab] = book.start(Season("{step}", 1, :keen)) }
    raced = racing[tab] else continue
    if move == :abandon {
      book.abandon(raced.id)
      closed.add(raced.id)
    } else if move != :start {
      (card, points) = if move == :finish_won { (win, 5) } else { (loss, 1) }
      counts = not closed.has(raced.id) and not scored.has((raced.id, raced.cards.size))
      expect (book.score(raced, card) is not none) == counts
      if counts { scored[(raced.id, raced.cards.size)] = points }
      if scored.has((raced.id, 3)) { closed.add(raced.id) }
    }

    kept = book.season else continue
    expect not closed.has(kept.id)
    expect kept.total(:glory) == [0, 1, 2, 3].sum(round => scored.get((kept.id, round)) else 0)
  }
}
