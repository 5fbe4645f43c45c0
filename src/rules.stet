// The terms of the claims in equalization.stet. None of this is built into the program.
//
// Each heading is a rule of NOTES.md. The first function under it is what `correct` claims for that
// rule, and the others are its terms.
part of equalization

// ---- 1. Balance ----

// Every Ledger balances, by that type's own claim. This adds that each column of the table does,
// over the rows that it has.
spec fn is_balanced(outcome: Outcome) -> Bool {
  rows = outcome.municipalities
  outcome.totals.balances_over(rows)
    and outcome.earlier.balances_over(rows)
    and (every review in outcome.reviews { review.passed_on.balances_over(rows) })
    and every year in outcome.schedule { year.balances_over(rows) }
}

// ---- 2. Which years ----

// Whether every paid year whose window includes the error is rerun, once, and no other year is.
spec fn Case.has_affected_years(self, outcome: Outcome) -> Bool {
  reviews = outcome.reviews
  has_no_others = every review in reviews {
    @averages_error(review.year) and @was_paid(review.year)
  }

  has_all = every year: Year {
    if @averages_error(year) {
      outcome.unpaid_years.has(year) or any review in reviews { review.year == year }
    }
  }

  has_each_once = every j in 0..reviews.size {
    every i in 0..j { reviews[i].year < reviews[j].year }
  }

  // No past year escapes by being listed as unpaid, or in silence by coming before the first
  // formula.
  lets_none_escape = @are_years_without_formula(outcome.years_without_formula)
    and every year in outcome.unpaid_years {
      year >= @current_year and @averages_error(year) and not @was_paid(year)
    }

  has_no_others and has_all and has_each_once and lets_none_escape
}

// Whether a year's window, by the formula that's in force then, includes a corrected tax year.
spec fn Case.averages_error(self, year: Int) -> Bool {
  opaque

  any rules in @formulas {
    @is_in_force(rules, year) and any correction in @corrections {
      0 <= year - rules.lag_years - correction.year < rules.window_years
    }
  }
}

// Whether a formula is the latest one to have started by a year.
spec fn Case.is_in_force(self, rules: Formula, year: Int) -> Bool {
  @formulas.has(rules)
    and rules.from_year <= year
    and not any other in @formulas { rules.from_year < other.from_year <= year }
}

spec fn Case.was_paid(self, year: Int) -> Bool {
  any past in @transfers { past.year == year }
}

// Whether these are just the years that are passed over, each once and in order.
spec fn Case.are_years_without_formula(self, years: [Int]) -> Bool {
  opaque

  (every year: Int { years.has(year) == @is_passed_over(year) })
    and every i in 1..years.size { years[i - 1] < years[i] }
}

// Whether a past year is before the earliest formula, and would have averaged a corrected tax year
// by that formula's window and lag.
spec fn Case.is_passed_over(self, year: Int) -> Bool {
  any rules in @formulas {
    (every other in @formulas { rules.from_year <= other.from_year })
      and year < rules.from_year
      and year < @current_year
      and any correction in @corrections {
        0 <= year - rules.lag_years - correction.year < rules.window_years
      }
  }
}

// ---- 3. Reopening ----

// Whether each rerun is compared with what was paid for its year, by the case's own threshold, and
// then all of its differences are passed on or none is.
spec fn Case.reopens_by_threshold(self, outcome: Outcome) -> Bool {
  outcome.threshold == @threshold and every review in outcome.reviews {
    @has_paid(review) and review.comparison.goes_by(@threshold) and is_passed_on(review)
  }
}

// Whether a review starts from the case's own transfers and settled differences for its year.
spec fn Case.has_paid(self, review: Review) -> Bool {
  every past in @transfers {
    if past.year == review.year {
      any transfers: Ledger {
        past.matches(transfers)
          and is_paid(review.comparison.paid, transfers, @settlements, past.year)
      }
    }
  }
}

// Today's municipalities together take on all of a reopened year's differences, and nobody gets
// anything for a year that stays closed.
spec fn is_passed_on(review: Review) -> Bool {
  passed = review.passed_on.municipalities
  if review.comparison.is_reopened {
    passed.values().sum() == review.comparison.difference.municipalities.values().sum()
  } else {
    passed.is_empty()
  }
}

// ---- 4. Successors ----

spec fn Case.passes_to_successors(self, outcome: Outcome) -> Bool {
  every review in outcome.reviews { @reaches_successors(review) }
}

// A reopened year's differences follow each merger from then until today, and go to nobody else.
spec fn Case.reaches_successors(self, review: Review) -> Bool {
  before = review.comparison.difference.municipalities
  after = review.passed_on.municipalities
  if review.comparison.is_reopened {
    chain_turns(by_year(@mergers), review.year, @current_year, before, after)
      and only_successors_gain(@mergers, review.year, @current_year, before, after)
  }
}

// ---- 5. Today's names ----

// Whether the table has a row for each of today's municipalities, once, and for nobody else.
spec fn Case.has_todays_names(self, outcome: Outcome) -> Bool {
  rows = outcome.municipalities
  follows_mergers = (every name: Text { rows.has(name) == @has_municipality(name, @current_year) })
    and every i in 1..rows.size { rows[i - 1] < rows[i] }

  // The mergers alone never give a name a row.
  is_confirmed = if @current_municipalities is some(listed) {
    every name: Text {
      rows.has(name) == any each in listed { each == name }
    }
  } else {
    every name in rows { @is_in_latest_figures(name) }
  }

  // Nothing is left under any other name, where it would drop out of the table.
  has_no_others = @is_for_today(outcome.totals)
    and @is_for_today(outcome.earlier)
    and (every review in outcome.reviews { @is_for_today(review.passed_on) })
    and every year in outcome.schedule { @is_for_today(year) }

  outcome.current_year == @current_year and follows_mergers and is_confirmed and has_no_others
}

spec fn Case.has_municipality(self, name: Str, year: Int) -> Bool {
  is_original = any listed in @municipalities { listed == name }
  exists_in(year, name, is_original, by_year(@mergers))
}

spec fn Case.is_in_latest_figures(self, name: Str) -> Bool {
  any latest in @figures {
    latest.municipalities.has(name) and every other in @figures { other.year <= latest.year }
  }
}

// Whether a ledger lists nobody but today's municipalities.
spec fn Case.is_for_today(self, amounts: Ledger) -> Bool {
  every name, _ in amounts.municipalities { @has_municipality(name, @current_year) }
}

// ---- 6. Nothing is charged twice or lost ----

// Whether each party's total is its differences from the years that are rerun, and in the end it
// has paid or received just that and what was still due from before.
spec fn Case.adds_up(self, outcome: Outcome) -> Bool {
  (reviews, totals, earlier) = (outcome.reviews, outcome.totals, outcome.earlier)
  for_municipalities = every name: Text {
    totals.amount(name) == reviews.sum(review => review.passed_on.amount(name))
      and outcome.new_installments.sum(year => year.amount(name)) == totals.amount(name)
      and outcome.schedule.sum(year => year.amount(name))
        == totals.amount(name) + earlier.amount(name)
  }

  for_canton = totals.canton == reviews.sum(review => review.passed_on.canton)
    and outcome.new_installments.sum(year => year.canton) == totals.canton
    and outcome.schedule.sum(year => year.canton) == totals.canton + earlier.canton

  for_municipalities and for_canton and every review in reviews { @adds_up_to_rerun(review) }
}

// Whether a year's transfers, settled differences and new differences add up to its rerun.
spec fn Case.adds_up_to_rerun(self, review: Review) -> Bool {
  (rerun, new) = (review.comparison.rerun, review.comparison.difference)
  every past in @transfers {
    if past.year == review.year {
      past.canton + @settlements.sum(settled => settled.canton_difference(past.year)) + new.canton
          == rerun.canton
        and every name: Text {
          (past.municipalities.get(name) else 0)
              + @settlements.sum(settled => settled.difference(past.year, name))
              + new.amount(name)
            == rerun.amount(name)
        }
    }
  }
}

// ---- 7. The formula ----

// Whether each rerun is the formula of its year, on the case's figures with all corrections.
spec fn Case.are_reruns(self, reviews: [Review], records: ValidRecords) -> Bool {
  opaque

  every review in reviews {
    any rules in @formulas {
      @is_in_force(rules, review.year) and @is_rerun(review, rules, records)
    }
  }
}

// Whether a review's rerun is on the corrected figures, and it has the year's unexplained amount.
spec fn Case.is_rerun(self, review: Review, rules: Formula, records: ValidRecords) -> Bool {
  opaque

  (year, window, comparison) = (review.year, review.window, review.comparison)
  window.last == year - rules.lag_years
    and window.first == window.last - rules.window_years + 1
    and is_result(comparison.rerun, rules, year, records.corrected, records.history)
    and @is_unexplained(review.unexplained, comparison.paid, rules, year, records)
}

// Whether the transfers are a formula's result for a year, on the figures of its window, and go
// only to municipalities that have residents in it.
spec fn is_result(
  transfers: Ledger,
  rules: Formula,
  year: Int,
  figures: TaxRecords,
  history: History,
) -> Bool {
  opaque

  last = year - rules.lag_years
  any bases: Map<Text, TaxBase> {
    figures.add_up_to(bases, last - rules.window_years + 1, last, year, history)
      and (every name: Text { bases.has(name) == history.has(name, year) })
      and rules.gives(transfers, bases)
      and every name, _ in transfers.municipalities {
        bases.get(name) is some(base) and base.population > 0
      }
  }
}

// Whether an amount is the most by which what was paid for a year differs from a result on the
// figures that it should go by.
spec fn Case.is_unexplained(
  self,
  amount: Int,
  paid: Ledger,
  rules: Formula,
  year: Int,
  records: ValidRecords,
) -> Bool {
  opaque

  any count, basis in records.stages {
    are_reflected(count, year, @settlements) and any explained: Ledger {
      is_result(explained, rules, year, basis, records.history) and any stray: Ledger {
        stray.is_difference_of(explained, paid) and Measure.largest_difference.gives(amount, stray)
      }
    }
  }
}

// ---- 8. The yearly limit ----

// Whether the schedule is the installments that are still due and the new ones, and those keep to
// the yearly limits that follow from the latest populations. phasing/rules.stet has the rest.
spec fn Case.is_phased(self, outcome: Outcome, records: ValidRecords) -> Bool {
  opaque

  new = outcome.new_installments
  any earlier: List<Ledger> {
    is_still_due(earlier, @settlements, @current_year, records.history)
      and (every name: Text {
        outcome.earlier.amount(name) == earlier.sum(year => year.amount(name))
          and every delay: Int {
            due(outcome.schedule, delay, name) == due(earlier, delay, name) + due(new, delay, name)
          }
      })
      and any residents: Amounts {
        records.corrected.have_residents(residents, @current_year, records.history)
          and every name: Text {
            @phasing.is_kept_for(name, new, outcome.totals, earlier, residents)
          }
      }
  }
}

// ---- 9. Checks ----

// Whether each year that has to be checked is either rerun or checked, once, unless it can't be.
spec fn Case.are_checks(
  self,
  checks: [YearCheck],
  reviews: [Review],
  records: ValidRecords,
) -> Bool {
  opaque

  are_right = every check in checks {
    @is_to_be_checked(check.year)
      and @is_check(check, records)
      and every review in reviews { review.year != check.year }
  }

  are_in_order = every j in 0..checks.size {
    every i in 0..j { checks[i].year < checks[j].year }
  }

  are_right and are_in_order and every year: Int {
    not @is_to_be_checked(year)
      or (any review in reviews { review.year == year })
      or (any check in checks { check.year == year })
      or @cannot_check(year, records)
  }
}

// Whether a year has transfers, and a settlement reopened it or listed it as not paid yet.
spec fn Case.is_to_be_checked(self, year: Int) -> Bool {
  @was_paid(year) and any settled in @settlements {
    settled.unpaid_years.has(year) or any entry in settled.reopened { entry.year == year }
  }
}

// Whether a check has what's unexplained of the case's transfers and settled differences.
spec fn Case.is_check(self, check: YearCheck, records: ValidRecords) -> Bool {
  opaque

  year = check.year
  any transfers: Ledger {
    (every past in @transfers { past.year != year or past.matches(transfers) })
      and any paid: Ledger {
        is_paid(paid, transfers, @settlements, year) and any rules in @formulas {
          @is_in_force(rules, year)
            and @is_unexplained(check.unexplained, paid, rules, year, records)
        }
      }
  }
}

spec fn Case.cannot_check(self, year: Int, records: ValidRecords) -> Bool {
  opaque

  any rules in @formulas {
    @is_in_force(rules, year) and lacks_figures_or_residents(rules, year, records)
  }
}

// Whether a year's window lacks figures, or residents for one of its municipalities.
spec fn lacks_figures_or_residents(rules: Formula, year: Int, records: ValidRecords) -> Bool {
  last = year - rules.lag_years
  any figures in records.stages {
    figures.fall_short(last - rules.window_years + 1, last, year, records.history)
  }
}

// ---- 10. Refusals ----

// Whether no settled difference is left without installments, or has more than it should. Most
// other refusals are only tested.
spec fn Case.settlements_fit(self, history: History) -> Bool {
  every settled in @settlements { settled.fits(@current_year, history) }
}

// Whether each tax year is no later than the current one, and has just its own municipalities.
spec fn Case.figures_fit(self, history: History) -> Bool {
  opaque

  every tax_year in @figures {
    tax_year.year <= @current_year and every name: Text {
      tax_year.municipalities.has(name) == history.has(name, tax_year.year)
    }
  }
}

spec fn Case.has_distinct_formulas(self) -> Bool {
  every j in 0..@formulas.size {
    every i in 0..j { @formulas[i].from_year != @formulas[j].from_year }
  }
}

// ---- The records that rules 7 to 10 go by ----

// Whether the records are the case's history, and its figures with each round of corrections.
spec fn Case.is_source_of(self, records: ValidRecords) -> Bool {
  @are_stages(records.stages)
    and records.stages[0].matches(@figures)
    and records.corrected.corrects(records.stages[@settlements.size], @corrections)
    and identical(records.history.mergers, by_year(@mergers))
    and every name: Text {
      records.history.original.has(name) == any listed in @municipalities { listed == name }
    }
}

// Whether each settlement's corrections turn one stage of the figures into the next.
spec fn Case.are_stages(self, stages: [TaxRecords]) -> Bool {
  stages.size == @settlements.size + 1
    and every i, settled in @settlements { stages[i + 1].corrects(stages[i], settled.corrections) }
}
