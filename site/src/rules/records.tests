import ./season { card_of, close_cards, season_of }

test "the best time and any win are kept, in whichever order they come" {
  slow_win = Record { wall: 1, skill: :keen, ticks: 3000, is_won: true }
  fast_loss = Record { ..slow_win, ticks: 2500, is_won: false }
  var records = List<Record>()
  for finish in each([slow_win, fast_loss], [fast_loss, slow_win]) { add(edit records, finish) }
  expect records == [Record { ..slow_win, ticks: 2500 }]
}

test "each wall and each kind of rival has a record of its own" {
  first = Record { wall: 1, skill: :keen, ticks: 3000, is_won: true }
  other = each(Record { ..first, wall: 2, ticks: 9 }, Record { ..first, skill: :gentle, ticks: 9 })
  var records: List<Record> = [first]
  expect find(records, other.wall, other.skill) is none
  add(edit records, other)
  expect find(records, 1, :keen) == first and find(records, other.wall, other.skill) == other
}

// You lose with 17, to the bean's 18.
const lost_cards = [
  card_of([2, 1, 3, 4], bonuses: [:glory]),
  card_of([2, 1, 3, 4], bonuses: [:glory]),
  card_of([2, 1, 3, 4]),
  card_of([3, 2, 1, 4], bonuses: [:glory]),
]

test "a season's best total and any title are kept, in whichever order they come" {
  (won, lost) = (season_of(close_cards), season_of(lost_cards))
  var records = Map<Skill, SeasonRecord>()
  for season in each([won, lost], [lost, won]) { add_season(edit records, season) }
  expect records.get(:gentle) == SeasonRecord { total: 17, is_won: true }
}

test "each grade has a season's record of its own, and a joint title is a title" {
  var records = Map<Skill, SeasonRecord>()
  add_season(edit records, season_of(lost_cards, skill: :keen))
  add_season(edit records, season_of([card_of([1, 1, 3, 4]); 4], skill: :ruthless))
  expect records.get(:gentle) is none
  expect records.get(:keen) == SeasonRecord { total: 17, is_won: false }
  expect records.get(:ruthless) == SeasonRecord { total: 20, is_won: true }
}
