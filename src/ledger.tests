test "amounts that are a franc out of balance aren't a ledger" {
  amounts: Amounts = Map.of_pairs([("Au", 70), ("Berg", -50)])
  expect Ledger.of(amounts, -20) is not none
  expect Ledger.of(amounts, each(-21, -19, 20)) is none
}

test "ledgers are added and subtracted by name" {
  var first = Ledger.empty(), second = Ledger.empty()
  first.book("Au", 70)
  first.book("Berg", -50)
  second.book("Dorf", 5)
  second.book("Au", 60)

  difference = first.minus(second)
  expect difference.municipalities == Map.of_pairs([("Au", 10), ("Berg", -50), ("Dorf", -5)])
  expect difference.canton == 45
  expect difference.plus(second).amount("Au") == 70
  expect difference.plus(second).canton == -20
}

test "leftover francs go to the largest remainders, and then to the first" {
  expect split(10, [1, 2]) == [3, 7]
  expect split(100, [1, 1, 1]) == [34, 33, 33]
  expect split(-100, [1, 1, 1]) == [-34, -33, -33]
  expect split(1, [0, 1, 1]) == [0, 1, 0]
}
