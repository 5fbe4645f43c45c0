// Spreads large repayments over several years, around what's still owed from earlier ones.

pub module

import json { Json }
import ./formula { max_francs, max_residents }
import ./ledger { Amounts, Ledger, amount_of, is_fair_share }
import ./schedule { book_yearly, due }

part phasing/rules

pub const longest_term = 100

pub type FrancsPerMunicipality = Int where 0 <= it <= max_francs
pub type FrancsPerResident = Int where 0 <= it <= 1_000_000
pub type Term = Int where 1 <= it <= longest_term
pub type RoundTo = Int where 1 <= it <= 1_000_000

// The most that a municipality should have to repay in one year.
pub type YearlyLimit = per_municipality(FrancsPerMunicipality) | per_resident(FrancsPerResident)

pub data Phasing {
  yearly_limit: YearlyLimit,
  max_years: Term,
  round_to: RoundTo = 1,  // A repayment's installments are rounded up to multiples of this.
}

pub Phasing is Json

fn YearlyLimit.francs(self, residents: Int) -> Int {
  require 0 <= residents <= max_residents

  match self {
    :per_municipality(francs) => francs
    :per_resident(francs) => francs * residents
  }
}

fn still_owed(earlier: [Ledger], name: Str, years: Term) -> List<Int> {
  claim is_owed(result, earlier, name, years)

  var owed = earlier.map(year => max(-year.amount(name), 0))
  owed.grow_to(years, 0)
  owed
}

fn room_under(level: Int, owed: [Int]) -> i128 {
  claim result == room(owed, level)

  owed.sum(each => i128(max(level - each, 0)))
}

// Gives each franc of a debt to the year that pays least so far, and in a tie to the earliest.
fn leveled(debt: Int, owed: [Int]) -> List<Int> {
  require debt > 0, owed.size > 0, owed.all(each => each >= 0)
  claim result.sum() == -debt and is_level(result, owed)

  // This finds the highest level that the debt can bring every year up to.
  var level = 0, too_high = owed[0] + debt + 1
  while too_high - level > 1 {
    invariant 0 <= level < too_high and room(owed, level) <= debt < room(owed, too_high)

    middle = level + (too_high - level) / 2
    if room_under(middle, owed) <= debt { level = middle } else { too_high = middle }
  }

  var amounts = List<Int>(), leftover = debt - Int(room_under(level, owed))
  for at, each in owed {
    invariant amounts.size == at and 0 <= leftover <= owed[at..].count(other => other <= level)
    invariant amounts.sum() - leftover == room(owed, level) - room(owed[..at], level) - debt
    invariant every i, amount in amounts {
      amount <= 0
        and owed[i] - amount >= level
        and (amount == 0 or owed[i] - amount <= level + 1)
        and (leftover == 0 or owed[i] - amount > level)
    }

    extra = if leftover > 0 and each <= level { 1 } else { 0 }
    leftover -= extra
    amounts.push(-(max(level - each, 0) + extra))
  }

  amounts
}

// Spreads a debt over as few years as have room for it.
fn repayment(debt: Int, owed: [Int], limit: Int, max_years: Term) -> List<Int> {
  require debt > 0, owed.size >= max_years, owed.all(each => each >= 0)
  claim result.sum() == -debt and repays(result, debt, owed, limit, max_years)

  // An installment is at least a franc, even if the limit is 0.
  pace = max(limit, 1)
  var years = 1
  while years < max_years and debt > room_under(pace, owed[..years]) { years += 1 }

  leveled(debt, owed[..years])
}

// Cancels what's owed, last year first, and pays the rest of a credit at once.
fn refund(credit: Int, owed: [Int]) -> List<Int> {
  require credit >= 0, owed.size > 0, owed.all(each => each >= 0)
  claim result.sum() == credit and cancels(result, credit, owed)

  var amounts = List.filled(owed.size, 0), left = credit
  for i in reverse 1..owed.size {
    invariant left == max(credit - owed[i..].sum(), 0) and amounts.sum() + left == credit

    amounts[i] = min(owed[i], left)
    left -= amounts[i]
  }

  amounts[0] = left
  amounts
}

// Amounts that are all within a franc of one of them add up to nearly its multiple.
proof fn sum_is_near(amounts: [Int], share: Int) {
  require every amount in amounts { share - 1 <= amount <= share + 1 }
  claim (amounts.sum() - share * amounts.size).abs()
    <= amounts.size - if amounts.has(share) { 1 } else { 0 }

  if amounts.size > 0 { sum_is_near(amounts[..amounts.size - 1], share) }
}

proof fn repayment_is_even(plan: [Int], debt: Int, owed: [Int], limit: Int, max_years: Term) {
  require debt > 0, limit >= 0, every each in owed { each == 0 }
  require plan.sum() == -debt, repays(plan, debt, owed, limit, max_years)
  claim every amount in plan { amount < 0 }
  claim is_even(plan, -debt, limit, max_years)

  prove every amount in plan { amount < 0 and is_fair_share(amount, -debt, 1, plan.size) } by {
    sum_is_near(plan, amount)
  }
}

// Returns a municipality's new installments before rounding, given what it still owes in each year.
fn planned(total: Int, owed: [Int], limit: Int, max_years: Term) -> List<Int> {
  require limit >= 0, owed.size >= max_years, owed.all(each => each >= 0)
  claim result.sum() == total and result.size <= owed.size
  claim if total < 0 {
    repays(result, -total, owed, limit, max_years)
  } else {
    cancels(result, total, owed)
  }

  claim keeps_to_limit(result, total, owed, limit, max_years)
  claim (any each in owed { each > 0 }) or is_even(result, total, limit, max_years)

  // If nothing else is owed, no year is skipped.
  claim if owed.all(each => each == 0) {
    every j, amount in result {
      every i in 0..j { amount == 0 or result[i] != 0 }
    }
  }

  spec is_debt_free = every each in owed { each == 0 }
  if total >= 0 {
    amounts = refund(total, owed)

    prove if is_debt_free { is_even(amounts, total, limit, max_years) } by {
      prove is_fair_share(total, total, 1, 1)
    }

    return amounts
  }

  amounts = repayment(-total, owed, limit, max_years)
  proof if is_debt_free { repayment_is_even(amounts, -total, owed, limit, max_years) }
  amounts
}

// Rounds up each installment of a repayment, from the earliest on, but to no more than is left or
// than the yearly limit allows. One that the term has too little room for isn't rounded.
fn Phasing.rounded(self, plan: [Int], total: Int, owed: [Int], limit: Int) -> List<Int> {
  proved require limit >= 0,
    plan.sum() == total,
    keeps_to_limit(plan, total, owed, limit, @max_years)
  proved require if total < 0 {
    every amount in plan { amount <= 0 }
  }

  claim result.sum() == total and result.size == plan.size
  claim @is_rounding(result, plan, total, owed, limit)
  claim keeps_to_limit(result, total, owed, limit, @max_years)

  // Rounding never takes a municipality over its yearly limit, or further over it.
  claim adds_no_excess(result, plan, owed, limit)

  // Only the last installments can fall away.
  claim every j, amount in result {
    amount == 0 or (plan[j] != 0 and every i in 0..j { plan[i] == 0 or result[i] != 0 })
  }

  if total >= 0 or -total > room_under(limit, owed[..@max_years]) { return copy plan }

  var amounts = List<Int>(), left = -total
  for at, amount in plan {
    invariant amounts.size == at and left == amounts.sum() - total
    invariant 0 <= left <= -plan[at..].sum()
    invariant @rounds_up(amounts, plan[..at], -total, owed, limit)
    invariant is_near_plan(amounts, plan[..at], @round_to)
    invariant every i, paid in amounts { paid != 0 or plan[i] == 0 or amounts[..i].sum() == total }

    wanted = min((-amount).round_up(@round_to), left)
    payment = min(wanted, max(limit - owed[at], 0))
    left -= payment
    amounts.push(-payment)
  }

  amounts
}

// Returns the new installments of each year, starting with this one. `earlier` has those that are
// still due from before. A credit first cancels what its municipality still owes, and only the rest
// is paid at once. The canton makes up each year's balance, and so advances what's repaid later.
pub fn Phasing.schedule(
  self,
  totals: Ledger,
  earlier: [Ledger],
  residents: Amounts,
) -> List<Ledger> {
  claim result.size <= max(earlier.size, @max_years)
  claim if earlier.is_empty() {
    every year in result { year.has_payment() }
  }

  // Phasing changes when a party pays, and never how much.
  claim every name: Text { result.sum(year => year.amount(name)) == totals.amount(name) }
  claim result.sum(year => year.canton) == totals.canton

  // Each municipality keeps to its own yearly limit, in as few years as that allows, and its
  // repayment is rounded.
  claim every name: Text { @is_kept_for(name, result, totals, earlier, residents) }

  // Only those who have a total are listed.
  claim every year in result {
    every name, _ in year.municipalities { totals.municipalities.has(name) }
  }

  var schedule = List<Ledger>()
  for name, total in totals.municipalities {
    invariant schedule.sum(year => year.canton) - _rest.entry_list().sum(entry => entry.value)
      == totals.canton
    invariant every year in schedule {
      every other, _ in year.municipalities {
        totals.municipalities.has(other) and not _rest.has(other)
      }
    }

    invariant every other: Text {
      _rest.has(other) or @is_kept_for(other, schedule, totals, earlier, residents)
    }

    invariant if earlier.is_empty() {
      every year in schedule { year.has_payment() }
    }

    limit = @yearly_limit.francs(amount_of(residents, name))
    owed = still_owed(earlier, name, @max_years)
    spec before = schedule
    plan = planned(total, owed, limit, @max_years)
    amounts = @rounded(plan, total, owed, limit)
    prove @are_installments(amounts, total, owed, limit)
    book_yearly(edit schedule, name, amounts)
    prove every delay: Int { due(before, delay, name) == 0 }
    prove every delay, year in before {
      every other: Text {
        year.amount(other) == 0 or schedule[delay].amount(other) == year.amount(other)
      }
    } by {
      prove due(schedule, delay, other) == due(before, delay, other) or other == name
    }

    prove if earlier.is_empty() {
      every delay in before.size..schedule.size {
        due(schedule, delay, name) != 0 and schedule[delay].amount(name) != 0
      }
    }
  }

  schedule
}
