test "a repayment takes as few years as the limit allows" {
  expect installments(-100, 100, 5) == [-100]
  expect installments(-101, 100, 5) == [-51, -50]
  expect installments(-300, 100, 5) == [-100, -100, -100]
  expect installments(-302, 100, 5) == [-76, -76, -75, -75]
}

test "the longest term wins over the limit" {
  expect installments(-1000, each(0, 100), 3) == [-334, -333, -333]
}

test "a credit is never phased" { expect installments(1000, each(0, 100), 5) == [1000] }

// Returns each year's amounts for Big, Small, Owed and the canton.
fn schedule_with(yearly_limit: YearlyLimit) -> List<(Int, Int, Int, Int)> {
  var totals = Ledger.empty()
  totals.book("Big", -300)
  totals.book("Small", -300)
  totals.book("Owed", 650)
  residents: Amounts = Map.of_pairs([("Big", 30), ("Small", 10), ("Owed", 1)])
  Phasing { yearly_limit, max_years: 5 }.schedule(totals, residents)
    .map(year => (year.amount("Big"), year.amount("Small"), year.amount("Owed"), year.canton))
}

test "the canton advances what's repaid later" {
  expect schedule_with(:per_municipality(200)) == [(-150, -150, 650, -350), (-150, -150, 0, 300)]
}

test "a limit per resident gives a small municipality longer" {
  expect schedule_with(:per_resident(10))
    == [(-300, -100, 650, -250), (0, -100, 0, 100), (0, -100, 0, 100)]
}
