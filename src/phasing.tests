import random

// Returns the installments of a municipality that owes nothing else.
fn debt_free(total: Int, limit: Int, max_years: Term) -> List<Int> {
  planned(total, List.filled(max_years, 0), limit, max_years)
}

test "a repayment takes as few years as the limit allows" {
  expect debt_free(-100, 100, 5) == [-100]
  expect debt_free(-101, 100, 5) == [-51, -50]
  expect debt_free(-300, 100, 5) == [-100, -100, -100]
  expect debt_free(-302, 100, 5) == [-76, -76, -75, -75]
}

test "the longest term wins over the limit" {
  expect debt_free(-1000, each(0, 100), 3) == [-334, -333, -333]
}

test "a credit is never phased" {
  expect debt_free(1000, each(0, 100), 5) == [1000, 0, 0, 0, 0]
}

test "a repayment takes the fewest years that have room, and evens out what's paid in them" {
  expect planned(-30, [70, 0, 0], 100, 3) == [-30]
  expect planned(-31, [70, 0, 0], 100, 3) == [0, -31]
  expect planned(-101, [70, 0, 0], 100, 3) == [-16, -85]
  expect planned(-101, [0, 70, 0], 100, 3) == [-86, -15]
}

test "a year that's over the limit has no room, and takes none from the others" {
  expect planned(-100, [500, 0, 0], 100, 3) == [0, -100]
  expect planned(-2, [1, 0, 1, 0, 0], 0, 5) == [0, -1, 0, -1]
}

test "if the term has too little room, a repayment still goes where least is paid" {
  expect planned(-300, [100, 500, 0, 0], 100, 3) == [-100, 0, -200]
}

test "a credit cancels what's owed, last year first, even beyond the term" {
  expect planned(60, [10, 20, 0, 50], 100, 1) == [0, 10, 0, 50]
  expect planned(100, [10, 20, 0, 50], 100, 1) == [30, 20, 0, 50]
}

test "the largest debt is leveled over the longest term" {
  most = 1_000_000_000_000_000_000
  expect planned(-most, [most] + List.filled(99, 0), 0, 100)[..2] == [0, -most / 99 - 1]
}

// `rounded` goes by the limit that it's given, and not by the Phasing's.
fn rounded_to(round_to: RoundTo, total: Int, owed: [Int], limit: Int) -> List<Int> {
  phasing = Phasing { yearly_limit: :per_municipality(0), max_years: owed.size, round_to }
  phasing.rounded(planned(total, owed, limit, owed.size), total, owed, limit)
}

test "installments are rounded up from the earliest on, to no more than is left" {
  expect rounded_to(10, -244, [0, 0, 0], 100) == [-90, -90, -64]
  expect rounded_to(10, -241, [0, 0, 0], 100) == [-90, -80, -71]
  expect rounded_to(10, -240, [0, 0, 0], 100) == [-80, -80, -80]
  expect rounded_to(each(10, 1000), -81, [0, 0, 0], 100) == [-81]
}

test "only the new part is rounded, and a year with none keeps none" {
  expect rounded_to(10, -111, [33, 100, 0], 100) == [-40, 0, -71]
  expect rounded_to(10, -31, [70, 0, 0], 100) == [0, -31]
}

test "neither a credit is rounded, nor what it cancels" {
  expect rounded_to(10, 101, [11, 22, 0, 55], 100) == [24, 22, 0, 55]
}

test "rounding stops at the yearly limit, if the term has room" {
  expect rounded_to(60, -244, [0, 0, 0], 100) == [-100, -100, -44]
  expect rounded_to(60, -300, [0, 0, 0], 100) == [-100, -100, -100]
  expect rounded_to(50, -111, [67, 0, 0], 100) == [-33, -78]
}

test "if the term has too little room, a repayment isn't rounded" {
  expect rounded_to(each(60, 200), -301, [0, 0, 0], 100) == [-101, -100, -100]
  expect rounded_to(2, -3, [0, 0, 0, 0], 0) == [-1, -1, -1]
  expect rounded_to(60, -201, [0, 100, 0], 100) == [-101, 0, -100]
}

fn is_in_limit(amounts: [Int], owed: [Int], limit: Int) -> Bool {
  List.filled_by(amounts.size, i => i).all(i => amounts[i] == 0 or owed[i] - amounts[i] <= limit)
}

test "the limit changes the rounding only where it would be broken" (seed: u64) {
  var rng = random.new(seed)
  (step, debt, limit) = (1 + rng.below(30), 1 + rng.below(200), rng.below(60))
  owed = List.filled_by(1 + rng.below(6), _ => rng.below(2) * rng.below(60))
  plan = planned(-debt, owed, limit, owed.size)
  var unchecked = List<Int>()
  for amount in plan {
    unchecked.push(max(amount.floor_div(step) * step, -debt - unchecked.sum()))
  }

  amounts = rounded_to(step, -debt, owed, limit)
  if not is_in_limit(plan, owed, limit) {
    expect amounts == plan
  } else if not is_in_limit(unchecked, owed, limit) {
    expect is_in_limit(amounts, owed, limit) and amounts.sum() == -debt
  } else {
    expect amounts == unchecked
  }
}

test "the largest debt is rounded to the largest step" {
  most = 1_000_000_000_000_000_000
  expect rounded_to(1_000_000, -most, [0, 0, 0], most / 2 - 1)
    == [-333_333_333_334_000_000, -333_333_333_334_000_000, -333_333_333_332_000_000]
}

// Returns each year's amounts for Big, Small, Owed and the canton.
fn schedule_with(yearly_limit: YearlyLimit) -> List<(Int, Int, Int, Int)> {
  var totals = Ledger.empty()
  totals.book("Big", -300)
  totals.book("Small", -300)
  totals.book("Owed", 650)
  residents: Amounts = Map.of_pairs([("Big", 30), ("Small", 10), ("Owed", 1)])
  Phasing { yearly_limit, max_years: 5 }.schedule(totals, [], residents)
    .map(year => (year.amount("Big"), year.amount("Small"), year.amount("Owed"), year.canton))
}

test "the canton advances what's repaid later" {
  expect schedule_with(:per_municipality(200)) == [(-150, -150, 650, -350), (-150, -150, 0, 300)]
}

test "a limit per resident gives a small municipality longer" {
  expect schedule_with(:per_resident(10))
    == [(-300, -100, 650, -250), (0, -100, 0, 100), (0, -100, 0, 100)]
}

test "an earlier credit adds no room, and a year lists only those with a new installment" {
  var totals = Ledger.empty(), earlier = List.filled(2, Ledger.empty())
  totals.book("A", -150)
  earlier[0].book("A", -100)
  earlier[1].book("A", 50)
  phasing = Phasing { yearly_limit: :per_municipality(100), max_years: 5 }
  expect phasing.schedule(totals, earlier, Map()).map(year => year.municipalities.values())
    == [[], [-75], [-75]]
}

test "a debt is leveled as if a franc at a time" (debt: u8, first: u8, others: List<u8>) {
  owed = ([first] + others).map(each => Int(each) % 16)
  var amounts = List.filled(owed.size, 0)
  for _ in 0..=debt {
    least =
      List.filled_by(owed.size, i => (owed[i] - amounts[i], i)).min() else panic("there's one")
    amounts[least.1] -= 1
  }

  expect leveled(Int(debt) + 1, owed) == amounts
}
