// The library's entry point: `correct` takes a Case and returns its Outcome. It uses no ports.
//
// Throughout the library, to validate is to refuse input that can't be right. A check refuses
// nothing: it works out what's unexplained in a paid year, which can only lead to a warning.

pub module

import json { Json }
import ./figures { Correction, TaxRecords, TaxYear }
import ./formula { Formula, TaxBase, Window, Year }
import ./history {
  History, Merger, Names, Pooling, by_year, chain_turns, exists_in, only_successors_gain,
}
import ./ledger { Amounts, Ledger, Name }
import ./phasing { Phasing }
import ./problem { Problem }
import ./reopening { Comparison, Measure, PastTransfers, Threshold }
import ./schedule { due, together }
import ./settlement { Entry, Settlement, are_reflected, is_paid, is_still_due }

part rules, validation

pub type Formulas = List<Formula> where it.size > 0, "can't be empty"

// All that officials supply. No list but `settlements` has to be in any order.
pub data Case {
  current_year: Year,     // Its municipalities are today's, and settlement starts in it.
  municipalities: Names,  // As they were before the first of the mergers.
  mergers: List<Merger> = [],
  current_municipalities: List<Name>? = none,  // Today's, which the mergers have to lead to.
  formulas: Formulas,
  figures: List<TaxYear>,  // As they were first reported, with every error still in them.
  transfers: List<PastTransfers>,  // As they were first paid.
  settlements: List<Settlement> = [],  // The records of earlier runs, oldest first.
  corrections: List<Correction>,  // The new ones. It can be empty only if there's a settlement.
  threshold: Threshold,
  phasing: Phasing,
}

pub Case is Json

// A year whose window includes a corrected tax year.
pub data Review {
  year: Int,
  window: Window,
  comparison: Comparison,
  // The differences to settle, under today's names. It's empty if the year stays closed.
  passed_on: Ledger,
  // The most by which what was paid differs from the formula on the figures that it went by. If it
  // isn't 0, then corrections aren't the only cause of the differences.
  unexplained: Int,
}

// A year that isn't rerun, but that a settlement reopened or listed as not paid yet.
pub data YearCheck {
  year: Int,
  unexplained: Int,  // As in a Review. If it isn't 0, some record of that year is wrong.
}

pub data Outcome {
  current_year: Int,
  threshold: Threshold,
  reviews: List<Review>,    // In order of year.
  unpaid_years: List<Int>,  // These include the error too, but have nothing to correct yet.
  // Past years before the first formula, in which its window would have included the error. They
  // aren't rerun.
  years_without_formula: List<Int> = [],
  year_checks: List<YearCheck> = [],  // In order of year. They change no amount.
  poolings: List<Pooling> = [],       // These mergers may be meant as they're written, or be slips.
  municipalities: List<Text>,         // Today's, in order of name.
  totals: Ledger,
  earlier: Ledger = Ledger.empty(),  // The sum of the earlier installments that are still due.
  // The payments of each year, starting with the current one. They're earlier and new together.
  schedule: List<Ledger>,
  new_installments: List<Ledger> = [],  // The part of those that settles `totals`.
  has_settlements: Bool = false,
  has_corrections: Bool = true,
}

pub Outcome is Json

fn Case.formula_for(self, year: Int) -> Formula? {
  claim (result is none) == @formulas.all(rules => rules.from_year > year)
  claim if result is some(rules) { @is_in_force(rules, year) }

  @formulas.filter(formula => formula.from_year <= year).max_by(formula => formula.from_year)
}

fn Case.corrected_years(self) -> Set<Int> {
  Set.of(@corrections.map(correction => Int(correction.year)))
}

// Returns each year whose window includes a corrected tax year, with its formula.
fn Case.affected_years(self) -> List<(Year, Formula)> {
  proved require @has_distinct_formulas()
  claim every entry in result { @averages_error(entry.0) and @is_in_force(entry.1, entry.0) }
  claim every year: Year {
    if @averages_error(year) {
      any entry in result { entry.0 == year }
    }
  }

  claim every j in 0..result.size {
    every i in 0..j { result[i].0 < result[j].0 }
  }

  tax_years = @corrected_years()
  var affected = List<(Year, Formula)>()

  // Each formula has its own window and lag, so an error can reach years that are far apart, and
  // years still to come. Trying every Year is cheap, and finds each of them once and in order.
  for year in 1..=formula.last_year {
    invariant every entry in affected {
      entry.0 < year and @averages_error(entry.0) and @is_in_force(entry.1, entry.0)
    }

    invariant every earlier in 1..year {
      if @averages_error(earlier) {
        any entry in affected { entry.0 == earlier }
      }
    }

    in_force = @formula_for(year) else continue
    window = in_force.window(year)
    prove @averages_error(year)
      == any correction in @corrections { window.first <= correction.year <= window.last }
    if tax_years.any(tax_year => window.has(tax_year)) { affected.push((year, in_force)) }
  }

  affected
}

// A case can't say when equalization began, so this goes by the earliest formula's window and lag.
fn Case.years_without_formula(self) -> List<Int> {
  proved require @has_distinct_formulas()
  claim @are_years_without_formula(result)

  earliest = @formulas.min_by(rules => rules.from_year) else never
  tax_years = @corrected_years()
  var years = List<Int>()
  for year in 1..min(earliest.from_year, @current_year) {
    invariant every other: Int {
      years.has(other) == (other < year and @is_passed_over(other))
    }

    window = earliest.window(year)
    if tax_years.any(tax_year => window.has(tax_year)) { years.push(year) }
  }

  years
}

// Returns the most by which what was paid for a year differs from the formula on the figures that
// it should go by.
fn Case.unexplained(
  self,
  year: Year,
  in_force: Formula,
  paid: Ledger,
  records: ValidRecords,
) -> Int {
  proved require @is_source_of(records)
  claim if succeeds {
    @is_unexplained(result, paid, in_force, year, records)
  } else {
    lacks_figures_or_residents(in_force, year, records)
  }

  basis = records.stages[settlement.count_reflected(year, @settlements)]
  explained = in_force.equalize(basis.tax_bases(in_force.window(year), year, records.history))
  prove is_result(explained, in_force, year, basis, records.history)
  Measure.largest_difference.of(explained.minus(paid))
}

// Checks each paid year that isn't rerun, if a settlement reopened it or listed it as not paid yet.
fn Case.year_checks(self, reviews: [Review], records: ValidRecords) -> List<YearCheck> {
  proved require @is_source_of(records)
  proved require every past in @transfers {
    past.year <= @current_year and records.paid.get(past.year) is some(paid) and past.matches(paid)
  }

  proved require every year, _ in records.paid { @was_paid(year) }
  claim @are_checks(result, reviews, records)

  var checks = List<YearCheck>()

  // The transfers can be in any order, so counting up from the first Year puts the checks in order.
  for year in 1..@current_year + 1 {
    invariant every check in checks {
      check.year < year
        and @is_to_be_checked(check.year)
        and @is_check(check, records)
        and every review in reviews { review.year != check.year }
    }

    invariant every earlier in 1..year {
      not @is_to_be_checked(earlier)
        or (any review in reviews { review.year == earlier })
        or (any check in checks { check.year == earlier })
        or @cannot_check(earlier, records)
    }

    transfers = records.paid.get(year) else continue
    is_rerun = reviews.any(review => review.year == year)
    if is_rerun or not @settlements.any(settled => settled.lists(year)) { continue }

    in_force = @formula_for(year) else panic("`validate_years` has found one for each paid year")
    paid = settlement.paid_for(year, transfers, @settlements)

    // The formula gives nothing to compare with if the window lacks figures or residents.
    unexplained = @unexplained(year, in_force, paid, records) catch _ { continue }
    checks.push(YearCheck { year, unexplained })
  }

  checks
}

fn Case.review(
  self,
  year: Year,
  in_force: Formula,
  transfers: Ledger,
  records: ValidRecords,
) -> Review {
  proved require @is_source_of(records)
  proved require year <= @current_year and records.history.covers(transfers.municipalities, year)
  proved require @settlements_fit(records.history)
  claim if succeeds {
    is_paid(result.comparison.paid, transfers, @settlements, year)
      and result.comparison.goes_by(@threshold)
  }

  claim if succeeds { @is_rerun(result, in_force, records) }
  claim if succeeds { @is_for_today(result.passed_on) }
  claim if succeeds { result.year == year and is_passed_on(result) }
  claim if succeeds { @reaches_successors(result) }

  history = records.history
  window = in_force.window(year)
  paid = settlement.paid_for(year, transfers, @settlements)
  unexplained = @unexplained(year, in_force, paid, records)
  rerun = in_force.equalize(records.corrected.tax_bases(window, year, history))
  comparison = reopening.compare(paid, rerun, @threshold)
  prove is_result(rerun, in_force, year, records.corrected, history)
  prove history.covers(paid.municipalities, year)
  prove history.covers(rerun.municipalities, year)
  prove history.covers(comparison.difference.municipalities, year)
  Review {
    year,
    window,
    passed_on: history.pass_on_ledger(comparison.to_settle(), year, @current_year),
    unexplained,
    comparison,
  }
}

// Reruns every paid year whose window includes a correction, and works out who owes what and when.
pub fn correct(case: Case) -> Outcome fails Problem {
  // These are the rules of NOTES.md, and rules.stet spells each out under the same heading.
  claim if succeeds { is_balanced(result) }                // 1. Balance
  claim if succeeds { case.has_affected_years(result) }    // 2. Which years
  claim if succeeds { case.reopens_by_threshold(result) }  // 3. Reopening
  claim if succeeds { case.passes_to_successors(result) }  // 4. Successors
  claim if succeeds { case.has_todays_names(result) }      // 5. Today's names
  claim if succeeds { case.adds_up(result) }               // 6. Nothing is charged twice or lost

  // These need the case's history, and its figures with each round of corrections.
  claim if succeeds {
    any records: ValidRecords {
      case.is_source_of(records)
        and case.are_reruns(result.reviews, records)                      // 7. The formula
        and case.is_phased(result, records)                               // 8. The yearly limit
        and case.are_checks(result.year_checks, result.reviews, records)  // 9. Checks
        and case.settlements_fit(records.history)                         // 10. Refusals, in part
    }
  }

  // The schedule ends with the last year in which anything is due.
  claim if succeeds and result.schedule.last() is some(year) { year.has_payment() }

  // With no settlements, it has no gaps and keeps to the longest term.
  claim if succeeds and case.settlements.is_empty() {
    result.schedule.size <= case.phasing.max_years
      and every year in result.schedule { year.has_payment() }
  }

  records = case.validated()
  var reviews = List<Review>(), unpaid_years = List<Int>(), totals = Ledger.empty()
  affected = case.affected_years()
  for at, (year, in_force) in affected {
    // No affected year so far has been passed over.
    invariant every entry in affected[..at] {
      unpaid_years.has(entry.0) or any done in reviews { done.year == entry.0 }
    }

    invariant case.are_reruns(reviews, records)
    invariant every done in reviews { at > 0 and done.year <= affected[at - 1].0 }
    invariant every done in reviews { case.is_for_today(done.passed_on) }
    invariant every done in reviews { case.adds_up_to_rerun(done) }
    invariant case.is_for_today(totals)
    invariant totals.canton == reviews.sum(done => done.passed_on.canton)
    invariant every name: Text {
      totals.amount(name) == reviews.sum(done => done.passed_on.amount(name))
    }

    if records.paid.get(year) is some(transfers) {
      review = case.review(year, in_force, transfers, records)
      totals = totals.plus(review.passed_on)
      reviews.push(review)
    } else if year < case.current_year {
      fail Problem.year_missing(year, :transfers)
    } else {
      unpaid_years.push(year)
    }
  }

  // This comes after the reruns, so that missing figures aren't reported as a missing list.
  case.validate_todays_names(records.history)

  residents = records.corrected.residents(case.current_year, records.history)
  still_due = settlement.still_due(case.settlements, case.current_year, records.history)
  new_installments = case.phasing.schedule(totals, still_due, residents)
  earlier = ledger.sum_of(still_due)
  schedule = together(still_due, new_installments)

  municipalities = records.history.municipalities_in(case.current_year).keys().sorted()
  prove every name: Text {
    municipalities.has(name) == case.has_municipality(name, case.current_year)
  }

  prove case.is_for_today(earlier)
  prove every year in schedule { case.is_for_today(year) }
  prove every column: Ledger {
    if case.is_for_today(column) { column.balances_over(municipalities) }
  } by {
    ledger.column_balances(column, municipalities)
  }

  Outcome {
    current_year: case.current_year,
    threshold: case.threshold,
    year_checks: case.year_checks(reviews, records),
    reviews,
    unpaid_years,
    years_without_formula: case.years_without_formula(),
    poolings: records.history.poolings(),
    municipalities,
    totals,
    earlier,
    schedule,
    new_installments,
    has_settlements: not case.settlements.is_empty(),
    has_corrections: not case.corrections.is_empty(),
  }
}

// Returns the record of what `correct` decided on this case, to be added to its `settlements`.
pub fn Case.record(self, outcome: Outcome) -> Settlement fails Problem {
  reopened = outcome.reviews.filter(review => review.comparison.is_reopened)
  record = Settlement {
    year: @current_year,
    corrections: @corrections,
    reopened: reopened.map(review => Entry(review.year, review.comparison.difference)),
    unpaid_years: outcome.unpaid_years,
    installments: List.filled_by(
      outcome.new_installments.size,
      delay => Entry(@current_year + delay, outcome.new_installments[delay]),
    ),
  }.tidied()

  // This keeps rule 11 of NOTES.md. The record can repeat a settlement, if that doesn't fit the
  // case's other records.
  _ = Case { ..self, settlements: @settlements + [record] }.validated() catch problem {
    fail Problem.unrecordable(problem)
  }

  record
}
