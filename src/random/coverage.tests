// Shows that the made-up cases often reach what the other tests in this folder are about.
import random
import ../equalization { Case, correct }
import ../model
import ./cases { lopsided, muddled_case, random_case, roomy_case, settled_case, unrounded }
import ./comparisons { payments_of }
import ./mistakes { Mistake, make_mistake }

test "the made-up cases include closed and unpaid years, strays, mergers and phasing" {
  outcomes = List.filled_by(100, seed => correct(random_case(u64(seed))))
  reviews = outcomes.flat_map(outcome => outcome.reviews)
  expect reviews.count(review => not review.comparison.is_reopened) >= 20
  expect reviews.count(review => review.comparison.to_settle() != review.passed_on) >= 20
  expect outcomes.count(outcome => outcome.schedule.size > 1) >= 20
  expect outcomes.count(outcome => not outcome.unpaid_years.is_empty()) >= 20
  expect reviews.count(review => review.unexplained > 0) >= 20
  expect outcomes.count(outcome => not outcome.years_without_formula.is_empty()) >= 20
}

fn has_shared_successor(case: Case) -> Bool {
  heirs = case.mergers
    .filter(merger => merger.year <= case.current_year)
    .flat_map(merger => merger.successors.keys().map(name => (merger.year, name)))
  Set.of(heirs).size < heirs.size
}

fn has_merger_after_figures(case: Case) -> Bool {
  case.mergers.any(
    merger => merger.year <= case.current_year and case.figures.all(each => each.year < merger.year)
  )
}

test "the made-up cases include shared successors, and mergers after the latest figures" {
  cases = List.filled_by(100, seed => random_case(u64(seed)))
  expect cases.count(has_shared_successor) >= 10
  expect cases.count(case => not model.poolings(case).is_empty()) >= 10
  expect cases.count(has_merger_after_figures) >= 10
  expect cases.count(case => not model.late_newcomers(case).is_empty()) >= 10
}

test "the made-up settlements are often still due, divided, canceled and phased around" {
  cases = List.filled_by(100, seed => settled_case(u64(seed)))
  outcomes = cases.map(case => correct(case))
  expect outcomes.count(outcome => not outcome.has_corrections) >= 5
  expect outcomes.count(outcome => outcome.earlier.canton != 0) >= 20
  for sign in [1, -1] {
    expect outcomes.count(outcome => outcome.municipalities.any(name => {
      outcome.earlier.amount(name) < 0 and outcome.totals.amount(name).sign() == sign
    })) >= 10
  }

  expect cases.count(case => case.settlements.any(settled => {
    settled.year < 2012 and settled.installments.any(entry => {
      entry.year >= 2012 and case.mergers.any(merger => {
        merger.year == 2012 and merger.dissolved.any(name => entry.municipalities.has(name))
      })
    })
  })) >= 5
}

test "the made-up repayments are often rounded, and often stopped by the limit" {
  var changed = 0, stopped = 0
  for seed in 0..100 {
    case = roomy_case(u64(seed))
    rounded = payments_of(case, correct(case).new_installments)
    planned = payments_of(case, correct(unrounded(case)).new_installments)
    for name, limit in model.limits(case) {
      if rounded[name] == planned[name] { continue }
      changed += 1
      if rounded[name][0] == -limit and limit % case.phasing.round_to != 0 { stopped += 1 }
    }
  }

  expect changed - stopped >= 10 and stopped >= 5
}

test "the muddled cases often have a mismatch in a year that isn't rerun, or lack its figures" {
  var hidden = 0, lacking = 0
  for seed in 0..50 {
    case = muddled_case(u64(seed))
    reruns = model.expected(case).reruns.map(rerun => rerun.year)
    hidden += model.mismatches(case).count(each => not reruns.has(each.0))
    whole = Case { ..case, figures: settled_case(u64(seed)).figures }
    if model.mismatches(whole) != model.mismatches(case) { lacking += 1 }
  }

  expect hidden >= 10 and lacking >= 2
}

test "the lopsided cases often have a municipality with no residents" {
  cases = List.filled_by(100, seed => lopsided(random_case(u64(seed))))
  expect cases.count(case => not model.deserted(case).is_empty()) >= 10
}

test "the made-up cases have a place for each mistake" {
  var rng = random.new(0), made = Set<Mistake>()
  for seed in 0..20 {
    for mistake in Mistake.all {
      var case = random_case(u64(seed))
      if make_mistake(edit rng, edit case, mistake) is not none { _ = made.add(mistake) }
    }
  }

  expect made.size == Mistake.all.size
}
