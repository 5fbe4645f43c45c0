fn ledger_of(amounts: [Int]) -> Ledger {
  var booked = Ledger.empty()
  for i, amount in amounts { booked.book("{i}", amount) }
  booked
}

// The differences are 60, 40, -1 and -70, and the canton's is -29.
fn settled(measure: Measure, francs: Francs) -> Ledger {
  paid = ledger_of([500, 100, 0, -300])
  rerun = ledger_of([560, 140, -1, -370])
  compare(paid, rerun, Threshold { measure, francs }).to_settle()
}

test "one party reaching the threshold reopens the year for even the smallest difference" {
  expect settled(:largest_difference, 70) == ledger_of([60, 40, -1, -70])
  expect settled(:largest_difference, 71) == Ledger.empty()
}

test "the threshold can be on all that changes hands" {
  expect settled(:total_moved, 100) == ledger_of([60, 40, -1, -70])
  expect settled(:total_moved, 101) == Ledger.empty()
}

test "the canton's difference counts" { expect each(Measure.all).of(ledger_of([-5, -6])) == 11 }

fn past(canton: Transfer, amounts: List<(Name, Transfer)>) -> PastTransfers {
  PastTransfers { year: 2020, canton, municipalities: Map.of_pairs(amounts) }
}

fn validated(transfers: [PastTransfers]) -> Map<Int, Ledger> {
  paid_by_year(transfers, History.new(["A", "B", "C"], []))
}

test "a municipality that the transfers leave out had none" {
  paid = validated([past(-5, [("A", 5)])])[2020]
  expect (paid.amount("A"), paid.amount("B"), paid.canton) == (5, 0, -5)
}

test "past transfers that can't be right are refused" {
  expect validated([past(5, [("A", 5)])]) fails :unbalanced(2020, 10)
  expect validated([past(-5, [("X", 5)])]) fails :does_not_exist("X", 2020, :transfers)
  expect validated([past(0, []), past(0, [])]) fails :year_given_twice(2020, :transfers)
  expect validated([past(-1, [("A", max_francs), ("B", -max_francs), ("C", 1)])]) fails :too_large(
    2020,
    :transfers,
  )
}

test "of an unknown name and too large a sum, the one that comes first is reported" {
  at_limit: List<(Name, Transfer)> = [("A", max_francs), ("B", -max_francs)]
  (known_first, unknown_first) =
    (at_limit + [("C", 1), ("X", -1)], at_limit + [("X", 1), ("C", -1)])
  expect validated([past(0, known_first)]) fails :too_large(2020, :transfers)
  expect validated([past(0, unknown_first)]) fails :does_not_exist("X", 2020, :transfers)
}
