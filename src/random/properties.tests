// Rules that hold of any case, and changes to a case that should make no difference.
import csv
import random
import ../equalization { Case, Outcome, correct }
import ../fixtures { record_of, with_record }
import ../ledger { Ledger }
import ../model
import ../report
import ./cases { either_case, pay, random_case, roomy_case, settled_case, todays_names, unrounded }
import ./comparisons { payments_of }
import ./mistakes { problem_of }

test "the order of the input doesn't matter" (seed: u64) {
  case = either_case(seed)
  var backward = copy case
  backward.municipalities.reverse()
  backward.mergers.reverse()
  backward.formulas.reverse()
  backward.figures.reverse()
  backward.transfers.reverse()
  backward.corrections.reverse()
  backward.current_municipalities = case.current_municipalities.map(listed => listed.reversed())
  for edit merger in backward.mergers {
    merger.dissolved.reverse()
    merger.successors = Map.of_pairs(merger.successors.into_list().reversed())
  }

  for edit year in backward.figures {
    year.municipalities = Map.of_pairs(year.municipalities.into_list().reversed())
  }

  for edit settled in backward.settlements {
    settled.corrections.reverse()
    settled.reopened.reverse()
    settled.installments.reverse()
  }

  expect correct(backward) == correct(case)
}

test "the list of today's municipalities changes nothing, where it isn't needed" (seed: u64) {
  case = random_case(seed)
  if model.late_newcomers(case).is_empty() {
    expect correct(Case { ..case, current_municipalities: none }) == correct(case)
  }
}

test "if the oldest formula is given as starting later, no year drops out in silence" (seed: u64) {
  whole = random_case(seed)
  var cut = copy whole
  from_year = each(2007, 2008)
  cut.formulas[1].from_year = from_year
  cut.transfers.retain(past => past.year >= from_year)

  accounted_for = [whole, cut].map(case => {
    outcome = correct(case)
    outcome.years_without_formula + outcome.reviews.map(review => review.year)
  })

  expect accounted_for[0] == accounted_for[1]
}

test "if the transfers are replaced by their reruns, nobody is charged" (seed: u64) {
  var case = random_case(seed)
  for review in correct(case).reviews.filter(each => each.comparison.is_reopened) {
    edit past =
      case.transfers.first_where(each => each.year == review.year) else panic("it was paid")
    past.canton = review.comparison.rerun.canton
    for name, amount in review.comparison.rerun.municipalities {
      past.municipalities[name] = amount
    }
  }

  expect correct(case).totals.municipalities.all((_, amount) => amount == 0)
}

test "a run's record is accepted, leaves the same due, and isn't charged again" (seed: u64) {
  case = either_case(seed)
  schedule = correct(case).schedule
  recorded = with_record(case)
  expect correct(recorded).schedule == schedule

  again = Case { ..recorded, corrections: case.corrections }
  expect correct(again).totals.without_zeros() == Ledger.empty()
  expect correct(with_record(with_record(again))).schedule == schedule
}

test "a run is charged once, however and whenever its record is printed again" (seed: u64) {
  var rng = random.new(~seed), case = settled_case(seed)
  if case.transfers.all(past => past.year != case.current_year) { pay(edit case) }
  if not model.deserted(case).is_empty() { return }

  var reprinted = Case { ..case, current_year: case.current_year + rng.below(2) }
  reprinted.current_municipalities = todays_names(edit rng, reprinted)
  reprinted.phasing.max_years = 1 + rng.below(model.horizon)
  reprinted.phasing.round_to = 1 + rng.below(1000)

  // The corrections may have been left in for a run in between.
  var settlements = with_record(case).settlements
  if each(false, true) {
    settlements = with_record(Case { ..case, settlements }).settlements
  }

  once = Case { ..reprinted, settlements, corrections: [] }
  twice = Case { ..once, settlements: settlements + [record_of(reprinted)] }
  if problem_of(twice) is some(problem) {
    expect problem is :in_settlement(year, :repeated | :repeats_earlier)
      and year == once.current_year
  } else {
    expect correct(twice).schedule == correct(once).schedule
  }
}

test "a year that was paid by the formula never has anything unexplained" (seed: u64) {
  case = settled_case(seed)
  if not case.settlements.is_empty() {
    expect correct(case).reviews.all(review => review.year < 2009 or review.unexplained == 0)
  }
}

// Returns a column of the printed table, which is all 0 if it's left out.
fn printed_column(case: Case, title: Str) -> List<Int> {
  rows = csv.rows(report.spreadsheet(correct(case)), ',')
  at = rows[0].find_where(each => each == title) else return List.filled(rows.size - 1, 0)
  rows[1..].map(row => row[at].to_int() else panic("it's an amount"))
}

test "whoever has paid what was due this year can read off what's left" (seed: u64) {
  case = settled_case(seed)
  if case.settlements.is_empty() { return }

  paid = printed_column(Case { ..case, corrections: [] }, "Due {case.current_year}")
  due = printed_column(case, "Due {case.current_year}")
  expect printed_column(case, "New {case.current_year}")
    == List.filled_by(due.size, row => due[row] - paid[row])
}

test "nobody is taken over the limit, if the term has room" (seed: u64) {
  case = settled_case(seed)
  outcome = correct(case)
  earlier = model.earlier_payments(case)
  for name, limit in model.limits(case) {
    room = earlier[name][..case.phasing.max_years].sum(due => max(limit + min(due, 0), 0))
    for i, year in outcome.new_installments {
      if year.amount(name) < 0 and -outcome.totals.amount(name) <= room {
        expect -(earlier[name][i] + year.amount(name)) <= limit
      }
    }
  }
}

test "rounding changes only when a repayment is made, and never puts it off" (seed: u64) {
  case = if each(false, true) { roomy_case(seed) } else { either_case(seed) }
  (outcome, plain) = (correct(case), correct(unrounded(case)))
  expect Outcome { ..outcome, schedule: plain.schedule, new_installments: plain.new_installments }
    == plain

  rounded = payments_of(case, outcome.new_installments)
  planned = payments_of(case, plain.new_installments)
  for name in outcome.municipalities {
    expect rounded[name].sum() == outcome.totals.amount(name)
    if outcome.totals.amount(name) >= 0 { expect rounded[name] == planned[name] }
    for years in 1..=model.horizon {
      expect rounded[name][..years].sum() <= planned[name][..years].sum()
    }
  }
}
