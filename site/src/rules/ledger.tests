test "a part of a unit buys nothing, but is kept" {
  var ledger = Ledger()
  ledger.gather(399)
  expect ledger.spend(4) == 0
  ledger.gather(1)
  expect ledger.spend(4) == 1
  expect ledger.spend(4) == 0
}

test "what isn't wanted yet is saved" {
  var ledger = Ledger()
  ledger.gather(3000)
  expect ledger.spend(2) == 2
  expect (ledger.earned(), ledger.spent, ledger.saved()) == (7, 2, 5)
}
