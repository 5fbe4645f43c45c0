import ./figures { Figures }
import ./fixtures { merger_of, record_of, with_record }

// Three towns of ten residents report 1,000, 2,000 and 3,000 francs each year, so A gets 500 and C
// pays 500. A had 2,200 in 2020. That adds 600 to its average over two years and 200 to the average
// town's, so the rerun gives A 300, gives B 100 and takes 400 from C.
fn three_towns() -> Case {
  reported: Map<ledger.Name, Figures> = Map.of_pairs([
    ("A", Figures { population: 10, revenue: 1000 }),
    ("B", Figures { population: 10, revenue: 2000 }),
    ("C", Figures { population: 10, revenue: 3000 }),
  ])
  paid: Map<ledger.Name, reopening.Transfer> = Map.of_pairs([("A", 500), ("C", -500)])
  Case {
    current_year: 2025,
    municipalities: ["A", "B", "C"],
    formulas: [two_year_average],
    figures: [2019, 2020, 2021].map(year => TaxYear { year, municipalities: reported }),
    transfers: [2021, 2022, 2023, 2024].map(year => PastTransfers {
      year,
      canton: 0,
      municipalities: paid,
    }),
    corrections: [Correction { municipality: "A", year: 2020, revenue: 2200 }],
    threshold: Threshold { measure: :largest_difference, francs: 200 },
    phasing: Phasing { yearly_limit: :per_resident(25), max_years: 5 },
  }
}

const two_year_average = Formula {
  from_year: 2021,
  window_years: 2,
  lag_years: 2,
  payout_below: 100,
  payout_rate: 50,
  contribution_above: 100,
  contribution_rate: 50,
}

fn payments(outcome: Outcome) -> List<List<Int>> {
  outcome.schedule.map(
    year => outcome.municipalities.map(name => year.amount(name)) + [year.canton]
  )
}

fn years(outcome: Outcome) -> List<Int> { outcome.reviews.map(review => review.year) }

test "one town's correction shifts the average for everyone, in each year that averaged it" {
  outcome = correct(three_towns())
  expect years(outcome) == [2022, 2023]
  expect outcome.reviews.all(review => review.unexplained == 0)
  expect payments(outcome) == [[-200, 200, 200, -200], [-200, 0, 0, 200]]
}

test "below the threshold, nobody pays" {
  threshold = Threshold { measure: :largest_difference, francs: 201 }
  outcome = correct(Case { ..three_towns(), threshold })
  expect years(outcome) == [2022, 2023]
  expect outcome.totals == Ledger.empty() and outcome.schedule.is_empty()
}

test "today's municipalities settle for those that are gone" {
  var case = Case { ..three_towns(), mergers: [merger_of(2025, ["A"], [("B", 3), ("C", 1)])] }

  expect correct(case).municipalities == ["B", "C"]
  expect payments(correct(case)) == [[-100, 100, 0]]

  // A merger that hasn't happened yet changes nothing.
  case.mergers[0].year = 2026
  expect correct(case) == correct(three_towns())
}

test "a limit per resident counts those who joined after the latest figures" {
  case = Case {
    ..three_towns(),
    mergers: [merger_of(2025, ["A", "B"], [("AB", 1)])],
    current_municipalities: ["AB", "C"],
    phasing: Phasing { yearly_limit: :per_resident(5), max_years: 5 },
  }

  // AB owes 200 francs, and can repay 100 a year for its 20 residents.
  expect payments(correct(case)) == [[-100, 200, -100], [-100, 0, 100]]
}

test "without the list, a late successor has to have existed the year before" {
  var case = three_towns()
  case.transfers.truncate(3)
  case.mergers = [merger_of(2024, ["A"], [("A", 1)]), merger_of(2025, ["B"], [("A", 1)])]
  expect correct(case).municipalities == ["A", "C"]

  // A is in the latest figures, but was gone in between.
  case.mergers = [merger_of(2024, ["A"], [("B", 1)]), merger_of(2025, ["C"], [("A", 1)])]
  expect correct(case) fails :successor_unconfirmed("A", 2025)

  // X has no row, since it's gone again, but its name still decides who inherits.
  case.mergers = [merger_of(2024, ["A"], [("X", 1)]), merger_of(2025, ["X"], [("B", 1)])]
  expect correct(case) fails :successor_unconfirmed("X", 2024)
}

test "missing figures aren't reported as a missing list" {
  var case = Case { ..three_towns(), mergers: [merger_of(2021, ["B"], [("X", 1)])] }
  case.figures.truncate(2)
  expect correct(case) fails :year_missing(2021, :figures)
}

test "a successor needs residents in some year of each window that's rerun" {
  var case = Case {
    ..three_towns(),
    mergers: [merger_of(2024, ["A"], [("A", 99), ("X", 1)])],
    current_municipalities: ["A", "B", "C", "X"],
  }

  // 2024 isn't rerun.
  expect correct(case).totals.amount("X") == -4

  // 2023 is, even if it then stays closed.
  case.mergers[0].year = 2023
  case.threshold.francs = each(0, 1_000_000)
  expect correct(case) fails :no_residents("X", 2023)

  // X gets one of A's residents in 2021, though none in 2020.
  case.figures[2].municipalities["A"].population = 100
  expect years(correct(case)) == [2022, 2023]
}

test "the schedule ends with the last year in which something is due" {
  // A owes 4 francs, which can't fill five years.
  var case = three_towns()
  case.corrections[0].revenue = 1012
  case.threshold.francs = 0
  case.phasing.yearly_limit = :per_resident(0)
  expect payments(correct(case)) == [[-1, 2, 2, -3], [-1, 0, 0, 1], [-1, 0, 0, 1], [-1, 0, 0, 1]]
}

test "years that are reopened with no differences leave nothing to schedule" {
  var case = three_towns()
  case.corrections[0].revenue = 1000
  case.threshold.francs = 0
  expect correct(case).schedule.is_empty()
}

test "each year has the window of the formula that applied to it" {
  one_year = Formula { ..two_year_average, from_year: 2023, window_years: 1 }
  expect years(correct(Case { ..three_towns(), formulas: [one_year, two_year_average] })) == [2022]
}

test "transfers that already go by the corrected figures are unexplained, but aren't charged" {
  var case = three_towns()
  case.transfers[1].municipalities = Map.of_pairs([("A", 300), ("B", 100), ("C", -400)])
  outcome = correct(case)
  expect outcome.reviews.map(review => review.unexplained) == [200, 0]
  expect payments(outcome) == [[-200, 100, 100, 0]]
}

test "a year may be unpaid only from the current one on" {
  var case = three_towns()
  case.transfers.truncate(2)
  expect correct(case) fails :year_missing(2023, :transfers)

  case.current_year = 2023
  expect years(correct(case)) == [2022] and correct(case).unpaid_years == [2023]
}

test "the years without a formula end before the current one, and each is listed once" {
  var case = Case { ..three_towns(), transfers: [], current_year: 2023 }
  case.formulas = [Formula { ..two_year_average, from_year: each(2024, 9999) }]
  case.corrections.push(Correction { municipality: "B", year: 2019, revenue: 0 })
  expect correct(case).years_without_formula == [2021, 2022]
}

test "years that don't fit the case are refused" {
  case = three_towns()
  late = Formula { ..two_year_average, from_year: 2022 }
  expect correct(Case { ..case, current_year: 2020 }) fails :in_the_future(2021, :figures)
  expect correct(Case { ..case, current_year: 2023 }) fails :in_the_future(2024, :transfers)
  expect correct(Case { ..case, formulas: [late] }) fails :no_formula(2021)
  expect correct(Case { ..case, formulas: [late, late] }) fails :two_formulas(2022)
}

fn largest_case() -> Case {
  most = formula.max_francs
  reported: Map<ledger.Name, Figures> = Map.of_pairs([
    ("A", Figures { population: 1, revenue: 0 }),
    ("B", Figures { population: formula.max_residents - 1, revenue: 0 }),
  ])
  paid: Map<ledger.Name, reopening.Transfer> = Map.of_pairs([("A", most), ("B", -most)])
  tax_years = List.filled_by(100, i => 9800 + i)
  Case {
    current_year: 9999,
    municipalities: ["A", "B"],
    mergers: [merger_of(9999, ["A"], [("C", most), ("D", most)])],
    current_municipalities: ["B", "C", "D"],
    formulas: [
      Formula {
        ..two_year_average,
        from_year: 9998,
        window_years: 100,
        lag_years: 99,
        payout_rate: 100,
        contribution_rate: 100,
      },
    ],
    figures: tax_years.map(year => TaxYear { year, municipalities: reported }),
    transfers: [PastTransfers { year: 9998, canton: 0, municipalities: paid }],
    corrections: tax_years.map(year => Correction { municipality: "A", year, revenue: most }),
    threshold: Threshold { measure: :total_moved, francs: most },
    phasing: Phasing { yearly_limit: :per_resident(1_000_000), max_years: 100 },
  }
}

test "the largest amounts, weights, window and term are exact together" {
  most = formula.max_francs
  outcome = correct(largest_case())

  // A had all the revenue. It owes all but its own 10,000 francs of it, and what it was paid.
  owed = 2 * most - 10_000
  expect payments(outcome)[0] == [owed, -owed / 200, -owed / 200, owed / 100 - owed]
  expect payments(outcome)[1..] == List.filled(99, [0, -owed / 200, -owed / 200, owed / 100])
}

test "the record lists the corrections by year and then name" {
  in_order = [(2019, "C"), (2020, "A"), (2020, "B")].map(((year, municipality)) => Correction {
    municipality,
    year,
    revenue: 1,
  })

  var case = Case { ..three_towns(), corrections: in_order.reversed() }
  case.formulas[0].window_years = 1
  expect record_of(case).corrections == in_order
}

test "the record has a reopened year with no differences, but not one that stays closed" {
  var case = three_towns()
  case.corrections[0].revenue = 1000
  expect record_of(case).reopened.is_empty()

  case.threshold.francs = 0
  expect record_of(case).reopened == [2022, 2023].map(year => Entry(year, Ledger.empty()))
  expect record_of(case).installments.is_empty()
}

fn revenue_of_a(revenue: figures.Revenue) -> Correction {
  Correction { municipality: "A", year: 2020, revenue }
}

fn unexplained(case: Case) -> List<Int> { correct(case).reviews.map(review => review.unexplained) }

test "a settled correction isn't charged again, and a later one of the same revenue wins" {
  same = with_record(three_towns(), next: [revenue_of_a(2200)])
  expect correct(same).reviews.map(review => review.comparison.size) == [0, 0]

  undone = with_record(three_towns(), next: [revenue_of_a(1000)])
  expect correct(undone).totals == Ledger.empty().minus(correct(three_towns()).totals)
  expect unexplained(undone) == [0, 0]
}

test "what was left closed counts toward the threshold again, and isn't unexplained" {
  var half = three_towns()
  half.corrections[0].revenue = 1600
  expect record_of(half).reopened.is_empty()

  whole = with_record(half, next: [revenue_of_a(2200)])
  expect correct(whole).totals == correct(three_towns()).totals
  expect unexplained(whole) == [0, 0]
}

test "a year that was paid after a settlement goes by that settlement's figures" {
  var first = Case { ..three_towns(), current_year: each(2022, 2023) }
  first.transfers.truncate(2)
  var later = Case { ..with_record(first, next: [revenue_of_a(1000)]), current_year: 2025 }
  paid: Map<ledger.Name, reopening.Transfer> = Map.of_pairs([("A", 300), ("B", 100), ("C", -400)])
  later.transfers.push(PastTransfers { year: 2023, canton: 0, municipalities: paid })
  expect unexplained(later) == [0, 0]

  // Without the list, only a settlement from an earlier year shows that.
  later.settlements[0].unpaid_years = []
  expect unexplained(later) == [0, if first.current_year == 2022 { 0 } else { 200 }]
}

// The three towns' record has reopened 2022 and 2023, and A got a franc too many in every year.
fn overpaid() -> Case {
  var case = with_record(three_towns())
  for edit past in case.transfers {
    past.municipalities["A"] += 1
    past.canton -= 1
  }

  case
}

fn checks(case: Case) -> List<(Int, Int)> {
  correct(case).year_checks.map(check => (check.year, check.unexplained))
}

test "a check reopens nothing, even with a threshold of 0" {
  var case = overpaid()
  case.threshold.francs = 0
  expect checks(case) == [(2022, 1), (2023, 1)]
  expect correct(case).totals == Ledger.empty() and record_of(case).reopened.is_empty()
}

test "a check passes over a year without transfers, figures or residents" {
  var unpaid = overpaid(), lacking = overpaid(), deserted = overpaid()
  unpaid.settlements[0].unpaid_years = [Int.min_value(), 2020, 2022, 2025, Int.max_value()]
  expect checks(unpaid) == [(2022, 1), (2023, 1)]

  lacking.figures.retain(each => each.year != 2019)
  expect checks(lacking) == [(2023, 1)]

  deserted.mergers = [merger_of(2023, ["A"], [("A", 9999), ("X", 1)])]
  deserted.current_municipalities = ["A", "B", "C", "X"]
  expect checks(deserted) == [(2022, 1)]
}

test "only the new corrections decide which years are rerun" {
  var case = with_record(three_towns())
  expect years(correct(case)) == []

  case.settlements = []
  expect correct(case) fails :no_corrections
}

test "a settlement's corrections are validated as new ones are" {
  var case = with_record(three_towns(), next: [revenue_of_a(0)])
  case.settlements[0].corrections.push(case.corrections[0])
  expect correct(case) fails :in_settlement(2025, :wrong_corrections(:corrected_twice("A", 2020)))
}

test "a case with no corrections at all still needs figures" {
  var case = with_record(three_towns())
  case.settlements[0].corrections = []
  case.figures = []
  expect correct(case) fails :year_missing(2025, :figures)
}

test "a record is accepted with more than any transfer, and installments after the year 9999" {
  case = largest_case()
  record = record_of(case)
  expect record.reopened[0].municipalities["B"] > formula.max_francs
  expect record.installments[99].year == 10_098
  expect correct(Case { ..case, settlements: [record] }).schedule == correct(case).schedule
}
