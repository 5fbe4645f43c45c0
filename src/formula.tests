const half_way = Formula {
  from_year: 2000,
  window_years: 1,
  lag_years: 2,
  payout_below: 100,
  payout_rate: 50,
  contribution_above: 100,
  contribution_rate: 50,
}

// Takes each municipality's revenue and population. Returns their amounts, and then the canton's.
fn amounts(formula: Formula, figures: [(Int, Int)]) -> List<Int> {
  var bases = Map<Text, TaxBase>()
  for i, (revenue, population) in figures { bases["{i}"] = TaxBase { revenue, population } }
  transfers = formula.equalize(bases)
  bases.keys().map(name => transfers.amount(name)) + [transfers.canton]
}

// The average is 200 a resident, so these are 1,000 short, 600 over and 400 over.
const three_towns = [(1000, 10), (1600, 5), (1400, 5)]

test "a window ends the lag before the year" {
  expect Formula { ..half_way, window_years: 3 }.window(2024) == Window { first: 2020, last: 2022 }
}

test "the strong pay for the weak" {
  expect amounts(half_way, three_towns) == [500, -300, -200, 0]
}

test "a longer window averages, and doesn't add up" {
  tripled = three_towns.map(((revenue, population)) => (3 * revenue, 3 * population))
  expect amounts(Formula { ..half_way, window_years: 3 }, tripled) == [500, -300, -200, 0]
}

test "the canton pays what the contribution rate leaves open" {
  expect amounts(Formula { ..half_way, contribution_rate: 10 }, three_towns)
    == [500, -60, -40, -400]
  expect amounts(Formula { ..half_way, contribution_above: 1000 }, three_towns) == [500, 0, 0, -500]
}

test "contributions are cut when they aren't all needed" {
  expect amounts(Formula { ..half_way, payout_below: 75 }, three_towns) == [250, -150, -100, 0]
}

test "the canton's share is rounded up" {
  expect amounts(Formula { ..half_way, canton_share: 33.25 }, three_towns)
    == [500, -200, -133, -167]
}

test "half a franc rounds up" { expect amounts(half_way, [(0, 1), (2, 1)]) == [1, -1, 0] }

test "nothing moves between equals, or when there's no revenue" {
  expect amounts(half_way, [(300, 3), (500, 5)]) == [0, 0, 0]
  expect amounts(half_way, [(0, 3), (0, 5)]) == [0, 0, 0]
}

test "the largest figures are exact" {
  formula = Formula { ..half_way, window_years: 100, payout_rate: 100, contribution_rate: 100 }
  figures = [(100 * max_francs, 100), (0, 100 * max_residents - 100)]
  expect amounts(formula, figures) == [-999_999_990_000, 999_999_990_000, 0]
  expect amounts(Formula { ..formula, contribution_above: 1000 }, figures)
    == [-999_999_900_000, 999_999_990_000, -90_000]
}
