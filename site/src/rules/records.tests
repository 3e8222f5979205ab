test "the best time and any win are kept, in whichever order they come" {
  slow_win = Record { wall: 1, skill: :keen, ticks: 3000, is_won: true }
  fast_loss = Record { ..slow_win, ticks: 2500, is_won: false }
  var records = List<Record>()
  for finish in each([slow_win, fast_loss], [fast_loss, slow_win]) { add(edit records, finish) }
  expect records == [Record { ..slow_win, ticks: 2500 }]
}

test "each wall and each kind of rival has a record of its own" {
  first = Record { wall: 1, skill: :keen, ticks: 3000, is_won: true }
  other = each(Record { ..first, wall: 2, ticks: 9 }, Record { ..first, skill: :gentle, ticks: 9 })
  var records: List<Record> = [first]
  expect find(records, other.wall, other.skill) is none
  add(edit records, other)
  expect find(records, 1, :keen) == first and find(records, other.wall, other.skill) == other
}
