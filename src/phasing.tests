// Returns the installments of a municipality that owes nothing else.
fn debt_free(total: Int, limit: Int, max_years: Term) -> List<Int> {
  installments(total, List.filled(max_years, 0), limit, max_years)
}

test "a repayment takes as few years as the limit allows" {
  expect debt_free(-100, 100, 5) == [-100]
  expect debt_free(-101, 100, 5) == [-51, -50]
  expect debt_free(-300, 100, 5) == [-100, -100, -100]
  expect debt_free(-302, 100, 5) == [-76, -76, -75, -75]
}

test "the longest term wins over the limit" {
  expect debt_free(-1000, each(0, 100), 3) == [-334, -333, -333]
}

test "a credit is never phased" {
  expect debt_free(1000, each(0, 100), 5) == [1000, 0, 0, 0, 0]
}

test "a repayment takes the fewest years that have room, and evens out what's paid in them" {
  expect installments(-30, [70, 0, 0], 100, 3) == [-30]
  expect installments(-31, [70, 0, 0], 100, 3) == [0, -31]
  expect installments(-101, [70, 0, 0], 100, 3) == [-16, -85]
  expect installments(-101, [0, 70, 0], 100, 3) == [-86, -15]
}

test "a year that's over the limit has no room, and takes none from the others" {
  expect installments(-100, [500, 0, 0], 100, 3) == [0, -100]
  expect installments(-2, [1, 0, 1, 0, 0], 0, 5) == [0, -1, 0, -1]
}

test "if the term has too little room, a repayment still goes where least is paid" {
  expect installments(-300, [100, 500, 0, 0], 100, 3) == [-100, 0, -200]
}

test "a credit cancels what's owed, last year first, even beyond the term" {
  expect installments(60, [10, 20, 0, 50], 100, 1) == [0, 10, 0, 50]
  expect installments(100, [10, 20, 0, 50], 100, 1) == [30, 20, 0, 50]
}

test "the largest debt is leveled over the longest term" {
  most = 1_000_000_000_000_000_000
  expect installments(-most, [most] + List.filled(99, 0), 0, 100)[..2] == [0, -most / 99 - 1]
}

// Returns each year's amounts for Big, Small, Owed and the canton.
fn schedule_with(yearly_limit: YearlyLimit) -> List<(Int, Int, Int, Int)> {
  var totals = Ledger.empty()
  totals.book("Big", -300)
  totals.book("Small", -300)
  totals.book("Owed", 650)
  residents: Amounts = Map.of_pairs([("Big", 30), ("Small", 10), ("Owed", 1)])
  Phasing { yearly_limit, max_years: 5 }.schedule(totals, [], residents)
    .map(year => (year.amount("Big"), year.amount("Small"), year.amount("Owed"), year.canton))
}

test "the canton advances what's repaid later" {
  expect schedule_with(:per_municipality(200)) == [(-150, -150, 650, -350), (-150, -150, 0, 300)]
}

test "a limit per resident gives a small municipality longer" {
  expect schedule_with(:per_resident(10))
    == [(-300, -100, 650, -250), (0, -100, 0, 100), (0, -100, 0, 100)]
}

test "an earlier credit adds no room, and a year lists only those with a new installment" {
  var totals = Ledger.empty(), earlier = List.filled(2, Ledger.empty())
  totals.book("A", -150)
  earlier[0].book("A", -100)
  earlier[1].book("A", 50)
  phasing = Phasing { yearly_limit: :per_municipality(100), max_years: 5 }
  expect phasing.schedule(totals, earlier, Map()).map(year => year.municipalities.values())
    == [[], [-75], [-75]]
}

test "a debt is leveled as if a franc at a time" (debt: u8, first: u8, others: List<u8>) {
  owed = ([first] + others).map(each => Int(each) % 16)
  var amounts = List.filled(owed.size, 0)
  for _ in 0..=debt {
    least =
      List.filled_by(owed.size, i => (owed[i] - amounts[i], i)).min() else panic("there's one")
    amounts[least.1] -= 1
  }

  expect leveled(Int(debt) + 1, owed) == amounts
}
