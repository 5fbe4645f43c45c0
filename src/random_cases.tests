// Compares the library with the model, on made-up cantons with a busy history of mergers.
import csv
import random { Rng }
import ./equalization { Case, Outcome, Review, correct }
import ./figures { Correction, Figures, TaxYear }
import ./fixtures { merger_of, record_of, with_record }
import ./formula { Formula, Percent }
import ./history { Merger }
import ./ledger { Ledger, Name }
import ./model
import ./phasing { Phasing }
import ./problem { Problem }
import ./reopening { PastTransfers, Threshold }
import ./report

const names: List<Name> = ["A", "B", "C", "D", "E", "F", "G"]

fn some_of(edit rng: Rng, choices: [Name], most: Int) -> List<Name> {
  var chosen = copy choices
  rng.shuffle(edit chosen)
  chosen.truncate(1 + rng.below(most))
  chosen
}

fn random_formula(edit rng: Rng, from_year: Int) -> Formula {
  payout_below = 7000 + rng.below(3001)
  Formula {
    from_year,
    window_years: 1 + rng.below(4),
    lag_years: rng.below(3),
    payout_below: Percent.units(payout_below),
    payout_rate: Percent.units(rng.below(10_001)),
    contribution_above: Percent.units(payout_below + rng.below(2) * rng.below(4000)),
    contribution_rate: Percent.units(rng.below(10_001)),
    canton_share: Percent.units(rng.below(2) * rng.below(10_001)),
  }
}

// Adds up to two mergers a year, which may share a successor. Names are reused, and the last
// mergers are still to come.
fn add_mergers(edit rng: Rng, edit case: Case) {
  for year in 2001..=2014 {
    var untouched = copy names, undissolved = copy names
    existing = model.zeros(case, year - 1)
    for _ in 0..2 {
      candidates = untouched.filter(name => existing.has(name))
      if rng.below(4) > 0 or candidates.is_empty() { continue }
      dissolved = some_of(edit rng, candidates, 2)
      heirs = some_of(edit rng, undissolved, 3)
      var successors = Map<Name, history.Weight>()
      for name in heirs { successors[name] = 1 + rng.below(3) }
      untouched.retain(name => not dissolved.has(name) and not heirs.has(name))
      undissolved.retain(name => not dissolved.has(name))
      case.mergers.push(Merger { year, dissolved, successors })
    }
  }
}

// Small revenues make ties and leftover francs common. The figures may stop as early as the lag
// allows, so that a merger can come after the latest of them.
fn add_figures(edit rng: Rng, edit case: Case, most_revenue: Int) {
  latest = 2012 - rng.below(case.formulas[0].lag_years + 1)
  for year in 2000..=latest {
    var municipalities = Map<Name, Figures>()
    for name, _ in model.zeros(case, year) {
      municipalities[name] = Figures {
        population: 1 + rng.below(9),
        revenue: rng.below(most_revenue),
      }

      if year != 2004 and rng.below(30) == 0 {
        case.corrections.push(Correction {
          municipality: name,
          year,
          revenue: rng.below(most_revenue),
        })
      }
    }

    case.figures.push(TaxYear { year, municipalities })
  }
}

// Now and then, a year's transfers stray from the formula.
fn add_transfers(edit rng: Rng, edit case: Case) {
  for year in 2006..=2011 + rng.below(2) {
    var municipalities = Map<Name, reopening.Transfer>()
    for name, amount in model.transfers_of(case, year, []) {
      if name != "" {
        municipalities[name] = amount + if rng.below(20) == 0 { 3 } else { 0 }
      }
    }

    canton = -municipalities.values().sum(amount => Int(amount))
    case.transfers.push(PastTransfers { year, canton, municipalities })
  }
}

// In any order.
fn todays_names(edit rng: Rng, case: Case) -> List<Name> {
  today = model.zeros(case, case.current_year)
  var listed = names.filter(name => today.has(name))
  rng.shuffle(edit listed)
  listed
}

// Now and then, a division leaves a successor with no residents.
fn draw_case(edit rng: Rng) -> Case {
  most_revenue = if rng.below(2) == 0 { 40 } else { 10_000_000 }
  limit = rng.below(most_revenue / 40 + 1)
  var case = Case {
    current_year: 2012,
    municipalities: ["A", "B", "C", "D", "E"],
    formulas: [random_formula(edit rng, 2009), random_formula(edit rng, 2006)],
    figures: [],
    transfers: [],
    corrections: [Correction { municipality: "A", year: 2004, revenue: rng.below(most_revenue) }],
    threshold: Threshold {
      measure: if rng.below(2) == 0 { :largest_difference } else { :total_moved },
      francs: rng.below(most_revenue / 10),
    },
    phasing: Phasing {
      yearly_limit: if rng.below(2) == 0 { :per_resident(limit) } else { :per_municipality(limit) },
      max_years: 1 + rng.below(10),
    },
  }

  add_mergers(edit rng, edit case)
  case.corrections[0].municipality = model.zeros(case, 2004).keys()[0]
  add_figures(edit rng, edit case, most_revenue)
  add_transfers(edit rng, edit case)
  if rng.below(2) == 0 or not model.late_newcomers(case).is_empty() {
    case.current_municipalities = todays_names(edit rng, case)
  }

  if rng.below(4) > 0 { case.phasing.round_to = 2 + rng.below(limit + 1) }

  case
}

// Returns a case that the model accepts.
fn random_case(seed: u64) -> Case {
  var rng = random.new(seed)
  loop {
    case = draw_case(edit rng)
    if model.deserted(case).is_empty() { return case }
  }
}

// Corrects up to two revenues, from few enough years that they're often corrected again.
fn random_corrections(edit rng: Rng, case: Case) -> List<Correction> {
  var corrections = List<Correction>()
  for tax_year in case.figures.filter(each => each.year >= 2005) {
    if corrections.size == 2 or rng.below(3) > 0 { continue }
    (municipality, reported) = tax_year.municipalities.into_list()[0]
    revenue = rng.below(2 * reported.revenue + 1)
    corrections.push(Correction { municipality, year: tax_year.year, revenue })
  }

  corrections
}

// Pays the current year by the formula, on the figures as corrected so far.
fn pay(edit case: Case) {
  var municipalities = Map<Name, reopening.Transfer>()
  book = model.transfers_of(case, case.current_year, model.all_corrections(case))
  for name, amount in book {
    if name != "" { municipalities[name] = amount }
  }

  case.transfers.push(PastTransfers { year: case.current_year, canton: book[""], municipalities })
}

// Returns a case that has lived through the years from 2009, with runs before and after each year's
// transfers. The term changes between them.
fn settled_case(seed: u64) -> Case {
  var rng = random.new(seed)
  whole = random_case(seed)
  var case = Case { ..whole, transfers: whole.transfers[..3], corrections: [] }
  case.threshold.francs /= 4
  for year in 2009..=2012 {
    case.current_year = year
    case.current_municipalities = todays_names(edit rng, case)
    case.figures = whole.figures.filter(each => each.year <= year)
    for is_paid in [false, true] {
      if is_paid { pay(edit case) }
      run = Case {
        ..case,
        corrections: random_corrections(edit rng, case),
        phasing: Phasing { ..case.phasing, max_years: 1 + rng.below(model.horizon) },
      }

      if rng.below(3) > 0 and not run.corrections.is_empty() and model.deserted(run).is_empty() {
        case = with_record(run)
      }
    }
  }

  if rng.below(8) > 0 { case.corrections = random_corrections(edit rng, case) }
  if case.settlements.is_empty() or not model.deserted(case).is_empty() { whole } else { case }
}

// Returns a case that reopens every year, and whose term has room to round every repayment.
fn roomy_case(seed: u64) -> Case {
  var rng = random.new(~seed), case = random_case(seed)
  case.threshold.francs = 0
  var most = 0
  for name, total in model.expected(case).totals {
    if name != "" { most = max(most, -total) }
  }

  limit = 1 + most / (2 + rng.below(model.horizon - 1))
  case.phasing = Phasing {
    yearly_limit: :per_municipality(limit),
    max_years: model.horizon,
    round_to: 2 + rng.below(min(limit, 100_000)),
  }

  case
}

fn either_case(seed: u64) -> Case {
  if each(false, true) { settled_case(seed) } else { random_case(seed) }
}

// Returns all of a ledger's entries, even under a name that shouldn't be there, and 0 for each
// municipality of the year that it leaves out.
fn book_of(case: Case, year: Int, amounts: Ledger) -> model.Book {
  var book = model.zeros(case, year)
  for name, amount in amounts.municipalities { book[name] = amount }
  book[""] = amounts.canton
  book
}

fn rerun_of(case: Case, review: Review) -> model.Rerun {
  (year, window, comparison) = (review.year, review.window, review.comparison)
  model.Rerun {
    year,
    tax_years: List.filled_by(window.last - window.first + 1, i => window.first + i),
    paid: book_of(case, year, comparison.paid),
    transfers: book_of(case, year, comparison.rerun),
    differences: book_of(case, year, comparison.difference),
    size: comparison.size,
    is_reopened: comparison.is_reopened,
    unexplained: review.unexplained,
    passed_on: book_of(case, case.current_year, review.passed_on),
  }
}

fn payments_of(case: Case, schedule: [Ledger]) -> model.Payments {
  var payments = model.no_payments(case)
  for i, due in schedule {
    for name, amount in book_of(case, case.current_year, due) { payments[name][i] = amount }
  }

  payments
}

test "the library agrees with the model" (seed: u64) {
  case = if each(false, true) { roomy_case(seed) } else { either_case(seed) }
  outcome = correct(case)
  expected = model.expected(case)
  expect outcome.reviews.map(review => rerun_of(case, review)) == expected.reruns
  expect outcome.unpaid_years == expected.unpaid_years
  expect outcome.years_without_formula == expected.years_without_formula
  expect outcome.municipalities == model.zeros(case, case.current_year).keys().sorted()
  expect book_of(case, case.current_year, outcome.totals) == expected.totals
  expect book_of(case, case.current_year, outcome.earlier) == expected.earlier
  expect payments_of(case, outcome.new_installments) == expected.new_payments
  expect payments_of(case, outcome.schedule) == expected.payments
}

test "the printed table has the model's amounts, and each of its columns balances" (seed: u64) {
  case = either_case(seed)
  outcome = correct(case)
  expected = model.expected(case)

  // The table leaves out the last years if nothing is due in them.
  years_due = List
    .filled_by(model.horizon, i => i)
    .count(i => expected.payments.any((_, row) => row[i..].any(due => due != 0)))

  reopened = expected.reruns.filter(rerun => rerun.is_reopened)
  earlier_columns = min(case.settlements.size, 1)
  new_columns = min(earlier_columns, reopened.size)
  heading = ["Municipality"]
    + reopened.map(rerun => "For {rerun.year}")
    + ["Total"]
    + List.filled(earlier_columns, "Earlier")
    + List.filled(new_columns, "New {case.current_year}")
    + List.filled_by(years_due, i => "Due {case.current_year + i}")
  var rows: List<List<Text>> = [heading]
  for name in model.zeros(case, case.current_year).keys().sorted() + [""] {
    amounts = reopened.map(rerun => rerun.passed_on[name])
      + [expected.totals[name]]
      + List.filled(earlier_columns, expected.earlier[name])
      + List.filled(new_columns, expected.new_payments[name][0])
      + expected.payments[name][..years_due]
    label: Text = if name == "" { "(canton)" } else { name }
    rows.push([label] + amounts.map(amount => "{amount}"))
  }

  printed = csv.rows(report.spreadsheet(outcome), ',')
  expect printed == rows
  for column in 1..heading.size {
    expect printed[1..].sum(row => row[column].to_int() else panic("it's an amount")) == 0
  }
}

// Returns a column of the printed table, which is all 0 if it's left out.
fn printed_column(case: Case, title: Str) -> List<Int> {
  rows = csv.rows(report.spreadsheet(correct(case)), ',')
  at = rows[0].find_where(each => each == title) else return List.filled(rows.size - 1, 0)
  rows[1..].map(row => row[at].to_int() else panic("it's an amount"))
}

test "whoever has paid what was due this year can read off what's left" (seed: u64) {
  case = settled_case(seed)
  if case.settlements.is_empty() { return }

  paid = printed_column(Case { ..case, corrections: [] }, "Due {case.current_year}")
  due = printed_column(case, "Due {case.current_year}")
  expect printed_column(case, "New {case.current_year}")
    == List.filled_by(due.size, row => due[row] - paid[row])
}

// Returns the words of each line, without the marks between thousands.
fn words_of(text: Str) -> List<List<Text>> {
  text.lines().map(line => line.replace("'", "").words().map(word => Text(word)))
}

test "the summary has the model's decisions, and the table if it has a use" (seed: u64) {
  case = either_case(seed)
  outcome = correct(case)
  expected = model.expected(case)
  reruns = expected.reruns
  printed = words_of(report.summary(outcome))
  for i, rerun in reruns {
    window = "{rerun.tax_years[0]}-{rerun.tax_years[rerun.tax_years.size - 1]}"
    decision = if rerun.is_reopened { "reopened" } else { "stays closed" }
    expect printed[2 + i].join(" ")
      == "{rerun.year} {window} {rerun.size} {rerun.unexplained} {decision}"
  }

  // The test above compares the spreadsheet with the model.
  is_anything_due = expected.payments.any((_, row) => row.any(due => due != 0))
  ending: List<Text> = if is_anything_due or reruns.any(rerun => rerun.is_reopened) {
    csv.rows(report.spreadsheet(outcome), ',').map(row => row.join(" "))
  } else {
    ["No year is reopened, so nothing is due."]
  }

  expect printed.last_items(ending.size).map(words => words.join(" ")) == ending
}

test "the order of the input doesn't matter" (seed: u64) {
  case = either_case(seed)
  var backward = copy case
  backward.municipalities.reverse()
  backward.mergers.reverse()
  backward.formulas.reverse()
  backward.figures.reverse()
  backward.transfers.reverse()
  backward.corrections.reverse()
  backward.current_municipalities = case.current_municipalities.map(listed => listed.reversed())
  for edit merger in backward.mergers {
    merger.dissolved.reverse()
    merger.successors = Map.of_pairs(merger.successors.into_list().reversed())
  }

  for edit year in backward.figures {
    year.municipalities = Map.of_pairs(year.municipalities.into_list().reversed())
  }

  for edit settled in backward.settlements {
    settled.corrections.reverse()
    settled.reopened.reverse()
    settled.installments.reverse()
  }

  expect correct(backward) == correct(case)
}

test "the list of today's municipalities changes nothing, where it isn't needed" (seed: u64) {
  case = random_case(seed)
  if model.late_newcomers(case).is_empty() {
    expect correct(Case { ..case, current_municipalities: none }) == correct(case)
  }
}

test "if the oldest formula is given as starting later, no year drops out in silence" (seed: u64) {
  whole = random_case(seed)
  var cut = copy whole
  from_year = each(2007, 2008)
  cut.formulas[1].from_year = from_year
  cut.transfers.retain(past => past.year >= from_year)

  accounted_for = [whole, cut].map(case => {
    outcome = correct(case)
    outcome.years_without_formula + outcome.reviews.map(review => review.year)
  })

  expect accounted_for[0] == accounted_for[1]
}

test "if the transfers are replaced by their reruns, nobody is charged" (seed: u64) {
  var case = random_case(seed)
  for review in correct(case).reviews.filter(each => each.comparison.is_reopened) {
    edit past =
      case.transfers.first_where(each => each.year == review.year) else panic("it was paid")
    past.canton = review.comparison.rerun.canton
    for name, amount in review.comparison.rerun.municipalities {
      past.municipalities[name] = amount
    }
  }

  expect correct(case).totals.municipalities.all((_, amount) => amount == 0)
}

test "a run's record is accepted, leaves the same due, and isn't charged again" (seed: u64) {
  case = either_case(seed)
  schedule = correct(case).schedule
  recorded = with_record(case)
  expect correct(recorded).schedule == schedule

  again = Case { ..recorded, corrections: case.corrections }
  expect correct(again).totals.without_zeros() == Ledger.empty()
  expect correct(with_record(with_record(again))).schedule == schedule
}

test "a run is charged once, however and whenever its record is printed again" (seed: u64) {
  var rng = random.new(~seed), case = settled_case(seed)
  if case.transfers.all(past => past.year != case.current_year) { pay(edit case) }
  if not model.deserted(case).is_empty() { return }

  var reprinted = Case { ..case, current_year: case.current_year + rng.below(2) }
  reprinted.current_municipalities = todays_names(edit rng, reprinted)
  reprinted.phasing.max_years = 1 + rng.below(model.horizon)
  reprinted.phasing.round_to = 1 + rng.below(1000)

  // The corrections may have been left in for a run in between.
  var settlements = with_record(case).settlements
  if each(false, true) {
    settlements = with_record(Case { ..case, settlements }).settlements
  }

  once = Case { ..reprinted, settlements, corrections: [] }
  twice = Case { ..once, settlements: settlements + [record_of(reprinted)] }
  if problem_of(twice) is some(problem) {
    expect problem is :in_settlement(year, :repeated | :repeats_earlier)
      and year == once.current_year
  } else {
    expect correct(twice).schedule == correct(once).schedule
  }
}

test "a year that was paid by the formula never has anything unexplained" (seed: u64) {
  case = settled_case(seed)
  if not case.settlements.is_empty() {
    expect correct(case).reviews.all(review => review.year < 2009 or review.unexplained == 0)
  }
}

// Returns a settled case in which some years were paid wrongly. It may also have lost its first
// record, or figures that only the check of a year needs.
fn muddled_case(seed: u64) -> Case {
  var rng = random.new(~seed), case = settled_case(seed)
  for edit past in case.transfers {
    if rng.below(3) > 0 { continue }
    excess = 1 + rng.below(2) * rng.below(100_000)
    past.municipalities[past.municipalities.keys()[0]] += excess
    past.canton -= excess
  }

  if case.settlements.size > 1 and rng.below(3) == 0 { _ = case.settlements.remove(0) }
  if not case.settlements.is_empty() and rng.below(2) == 0 {
    case.corrections = []
    lost = 2003 + rng.below(6)
    if model.all_corrections(case).all(each => each.year != lost) {
      case.figures.retain(each => each.year != lost)
    }
  }

  case
}

test "each year that's checked or rerun has one warning, if anything is unexplained" (seed: u64) {
  case = muddled_case(seed)
  warnings = report.warnings(correct(case)).filter(line => line.contains("CHF"))
  numbers = warnings
    .map(line => line.replace(",", "").replace("'", ""))
    .map(line => line.words().filter(word => word.to_int() is not none).join(" "))
  expect numbers == model.mismatches(case).map(((year, francs)) => "{year} {francs}")
  expect warnings.all(line => line.contains("uncorrected") == case.settlements.is_empty())
}

test "the muddled cases often have a mismatch in a year that isn't rerun, or lack its figures" {
  var hidden = 0, lacking = 0
  for seed in 0..50 {
    case = muddled_case(u64(seed))
    reruns = model.expected(case).reruns.map(rerun => rerun.year)
    hidden += model.mismatches(case).count(each => not reruns.has(each.0))
    whole = Case { ..case, figures: settled_case(u64(seed)).figures }
    if model.mismatches(whole) != model.mismatches(case) { lacking += 1 }
  }

  expect hidden >= 10 and lacking >= 2
}

fn merger_warnings(case: Case) -> List<Text> {
  report.warnings(correct(case)).filter(line => line.contains("pooled"))
}

test "a merger has one warning just if it pools survivors with others" (seed: u64) {
  case = either_case(seed)
  named = merger_warnings(case).map(line => {
    line.replace(",", "").words().filter(word => word.size == 1 or word.starts_with("20")).join(" ")
  })

  expect named == model.poolings(case).map(((year, both)) => "{year} {both.join(" ")}")
}

test "if listing a successor as dissolved changes any amount, a warning names it" (seed: u64) {
  case = random_case(seed)
  warnings = merger_warnings(case)
  for at, merger in case.mergers {
    (before, after) = (merger.year - 1, merger.year)
    amounts = Map.of(model.zeros(case, before).keys(), name => (name, 1000 * Int(name[0])))
    for name in merger.dissolved.filter(each => merger.successors.has(each)) {
      others = history.Names.of(merger.dissolved.filter(each => each != name)) else continue
      var unlisted = copy case
      unlisted.mergers[at].dissolved = others
      if model.carry(unlisted, amounts, before, after)
          != model.carry(case, amounts, before, after) {
        expect warnings.any(line => line.contains("{merger.year}") and line.contains(name))
      }
    }
  }
}

test "nobody is taken over the limit, if the term has room" (seed: u64) {
  case = settled_case(seed)
  outcome = correct(case)
  earlier = model.earlier_payments(case)
  for name, limit in model.limits(case) {
    room = earlier[name][..case.phasing.max_years].sum(due => max(limit + min(due, 0), 0))
    for i, year in outcome.new_installments {
      if year.amount(name) < 0 and -outcome.totals.amount(name) <= room {
        expect -(earlier[name][i] + year.amount(name)) <= limit
      }
    }
  }
}

fn unrounded(case: Case) -> Case {
  Case { ..case, phasing: Phasing { ..case.phasing, round_to: 1 } }
}

test "rounding changes only when a repayment is made, and never puts it off" (seed: u64) {
  case = if each(false, true) { roomy_case(seed) } else { either_case(seed) }
  (outcome, plain) = (correct(case), correct(unrounded(case)))
  expect Outcome { ..outcome, schedule: plain.schedule, new_installments: plain.new_installments }
    == plain

  rounded = payments_of(case, outcome.new_installments)
  planned = payments_of(case, plain.new_installments)
  for name in outcome.municipalities {
    expect rounded[name].sum() == outcome.totals.amount(name)
    if outcome.totals.amount(name) >= 0 { expect rounded[name] == planned[name] }
    for years in 1..=model.horizon {
      expect rounded[name][..years].sum() <= planned[name][..years].sum()
    }
  }
}

type Mistake =
  | repeated_name
  | unknown_dissolved
  | dissolved_twice
  | dependent_mergers
  | repeated_figures
  | figures_left_out
  | unknown_in_figures
  | window_not_covered
  | repeated_correction
  | unknown_corrected
  | repeated_transfers
  | unknown_in_transfers
  | unbalanced_transfers
  | year_not_paid
  | repeated_in_list
  | left_out_of_list
  | unknown_in_list
  | list_not_given

// Makes a mistake somewhere in a case, and returns the problem that should be reported. Returns
// none if the case has no place for it. The names X and Y never exist.
fn make_mistake(edit rng: Rng, edit case: Case, mistake: Mistake) -> Problem? {
  year = 2001 + rng.below(15)
  if mistake is :dissolved_twice | :dependent_mergers {
    case.mergers.retain(merger => merger.year < year)
  }

  existing = model.zeros(case, year - 1).keys()
  name = existing[rng.below(existing.size)]
  tax_year = case.figures[rng.below(case.figures.size)]
  correction = case.corrections[rng.below(case.corrections.size)]
  at = rng.below(case.transfers.size)
  past = case.transfers[at]
  today = todays_names(edit rng, case)
  match mistake {
    :repeated_name => {
      case.municipalities.push("B")
      Problem.listed_twice("B")
    }
    :unknown_dissolved => {
      case.mergers.push(merger_of(year, ["X"], [("Y", 1)]))
      Problem.does_not_exist("X", year, :mergers)
    }
    :dissolved_twice => {
      case.mergers.append([
        merger_of(year, [name], [("X", 1)]),
        merger_of(year, [name], [("Y", 1)]),
      ])
      Problem.dissolved_twice(name, year)
    }
    :dependent_mergers => {
      other = try existing.first_where(each => each != name)
      case.mergers.append([
        merger_of(year, [name], [("X", 1)]),
        merger_of(year, [other], [(name, 1)]),
      ])
      Problem.merger_order_unclear(name, year)
    }
    :repeated_figures => {
      case.figures.push(tax_year)
      Problem.year_given_twice(tax_year.year, :figures)
    }
    :figures_left_out => {
      left_out = tax_year.municipalities.keys()[rng.below(tax_year.municipalities.size)]
      _ = case.figures[tax_year.year - 2000].municipalities.swap_remove(left_out)
      Problem.figures_missing(left_out, tax_year.year)
    }
    :unknown_in_figures => {
      case.figures[tax_year.year - 2000].municipalities["X"] = Figures { population: 1, revenue: 0 }
      Problem.does_not_exist("X", tax_year.year, :figures)
    }
    :window_not_covered => {
      needed = model.expected(case).reruns.flat_map(rerun => rerun.tax_years)
      if not needed.has(tax_year.year) { return none }
      case.figures.retain(each => each.year != tax_year.year)
      Problem.year_missing(tax_year.year, :figures)
    }
    :repeated_correction => {
      case.corrections.push(correction)
      Problem.corrected_twice(correction.municipality, correction.year)
    }
    :unknown_corrected => {
      case.corrections.push(Correction { ..correction, municipality: "X" })
      Problem.does_not_exist("X", correction.year, :corrections)
    }
    :repeated_transfers => {
      case.transfers.push(past)
      Problem.year_given_twice(past.year, :transfers)
    }
    :unknown_in_transfers => {
      // It may be the name of one that's gone, or that's still to come.
      absent = try names.first_where(each => not model.zeros(case, past.year).has(each))
      case.transfers[at].municipalities[absent] = 0
      Problem.does_not_exist(absent, past.year, :transfers)
    }
    :unbalanced_transfers => {
      case.transfers[at].canton -= 1
      Problem.unbalanced(past.year, -1)
    }
    :year_not_paid => {
      is_rerun = model.expected(case).reruns.any(rerun => rerun.year == past.year)
      if not is_rerun or past.year == case.current_year { return none }
      _ = case.transfers.remove(at)
      Problem.year_missing(past.year, :transfers)
    }
    :repeated_in_list => {
      case.current_municipalities = today + [today[0]]
      Problem.current_listed_twice(today[0])
    }
    :left_out_of_list => {
      case.current_municipalities = copy today[1..]
      Problem.current_left_out(today[0], case.current_year)
    }
    :unknown_in_list => {
      absent = try names.first_where(each => not today.has(each))
      case.current_municipalities = today + [absent]
      Problem.current_does_not_exist(absent, case.current_year)
    }
    :list_not_given => {
      (merged_in, newcomer) = try model.late_newcomers(case).min()
      case.current_municipalities = none
      Problem.successor_unconfirmed(newcomer, merged_in)
    }
  }
}

fn problem_of(case: Case) -> Problem? {
  _ = correct(case) catch problem { return problem }
  none
}

test "a mistake anywhere in the records is refused, and named" (seed: u64) {
  valid = random_case(seed)
  var rng = random.new(~seed)
  for mistake in Mistake.all {
    var case = copy valid
    problem = make_mistake(edit rng, edit case, mistake) else continue
    rng.shuffle(edit case.mergers)
    expect problem_of(case) == problem
  }
}

// Gives one successor in each merger nearly everything.
fn lopsided(case: Case) -> Case {
  var changed = copy case
  for edit merger in changed.mergers { merger.successors[merger.successors.keys()[0]] = 20 }
  changed
}

test "a case is refused just when a rerun has a municipality with no residents" (seed: u64) {
  var rng = random.new(seed)
  drawn = draw_case(edit rng)
  case = each(drawn, lopsided(drawn))
  expect problem_of(case)
    == model.deserted(case).min().map(((year, name)) => Problem.no_residents(name, year))
}

test "the lopsided cases often have a municipality with no residents" {
  cases = List.filled_by(100, seed => lopsided(random_case(u64(seed))))
  expect cases.count(case => not model.deserted(case).is_empty()) >= 10
}

test "the made-up cases have a place for each mistake" {
  var rng = random.new(0), made = Set<Mistake>()
  for seed in 0..20 {
    for mistake in Mistake.all {
      var case = random_case(u64(seed))
      if make_mistake(edit rng, edit case, mistake) is not none { _ = made.add(mistake) }
    }
  }

  expect made.size == Mistake.all.size
}

test "the made-up cases include closed and unpaid years, strays, mergers and phasing" {
  outcomes = List.filled_by(100, seed => correct(random_case(u64(seed))))
  reviews = outcomes.flat_map(outcome => outcome.reviews)
  expect reviews.count(review => not review.comparison.is_reopened) >= 20
  expect reviews.count(review => review.comparison.to_settle() != review.passed_on) >= 20
  expect outcomes.count(outcome => outcome.schedule.size > 1) >= 20
  expect outcomes.count(outcome => not outcome.unpaid_years.is_empty()) >= 20
  expect reviews.count(review => review.unexplained > 0) >= 20
  expect outcomes.count(outcome => not outcome.years_without_formula.is_empty()) >= 20
}

fn has_shared_successor(case: Case) -> Bool {
  heirs = case.mergers
    .filter(merger => merger.year <= case.current_year)
    .flat_map(merger => merger.successors.keys().map(name => (merger.year, name)))
  Set.of(heirs).size < heirs.size
}

fn has_merger_after_figures(case: Case) -> Bool {
  case.mergers.any(
    merger => merger.year <= case.current_year and case.figures.all(each => each.year < merger.year)
  )
}

test "the made-up cases include shared successors, and mergers after the latest figures" {
  cases = List.filled_by(100, seed => random_case(u64(seed)))
  expect cases.count(has_shared_successor) >= 10
  expect cases.count(case => not model.poolings(case).is_empty()) >= 10
  expect cases.count(has_merger_after_figures) >= 10
  expect cases.count(case => not model.late_newcomers(case).is_empty()) >= 10
}

test "the made-up settlements are often still due, divided, canceled and phased around" {
  cases = List.filled_by(100, seed => settled_case(u64(seed)))
  outcomes = cases.map(case => correct(case))
  expect outcomes.count(outcome => not outcome.has_corrections) >= 5
  expect outcomes.count(outcome => outcome.earlier.canton != 0) >= 20
  for sign in [1, -1] {
    expect outcomes.count(outcome => outcome.municipalities.any(name => {
      outcome.earlier.amount(name) < 0 and outcome.totals.amount(name).sign() == sign
    })) >= 10
  }

  expect cases.count(case => case.settlements.any(settled => {
    settled.year < 2012 and settled.installments.any(entry => {
      entry.year >= 2012 and case.mergers.any(merger => {
        merger.year == 2012 and merger.dissolved.any(name => entry.municipalities.has(name))
      })
    })
  })) >= 5
}

test "the made-up repayments are often rounded, and often stopped by the limit" {
  var changed = 0, stopped = 0
  for seed in 0..100 {
    case = roomy_case(u64(seed))
    rounded = payments_of(case, correct(case).new_installments)
    planned = payments_of(case, correct(unrounded(case)).new_installments)
    for name, limit in model.limits(case) {
      if rounded[name] == planned[name] { continue }
      changed += 1
      if rounded[name][0] == -limit and limit % case.phasing.round_to != 0 { stopped += 1 }
    }
  }

  expect changed - stopped >= 10 and stopped >= 5
}
