// Spreads large repayments over several years, around what's still owed from earlier ones.

pub module

import json { Json }
import ./formula { max_francs, max_residents }
import ./ledger { Amounts, Ledger, amount_of, is_fair_share }
import ./schedule { book_yearly, due }

pub const longest_term = 100

pub type FrancsPerMunicipality = Int where 0 <= it <= max_francs
pub type FrancsPerResident = Int where 0 <= it <= 1_000_000
pub type Term = Int where 1 <= it <= longest_term
pub type RoundTo = Int where 1 <= it <= 1_000_000

// The most that a municipality should have to repay in one year.
pub type YearlyLimit = per_municipality(FrancsPerMunicipality) | per_resident(FrancsPerResident)

pub data Phasing {
  yearly_limit: YearlyLimit,
  max_years: Term,
  round_to: RoundTo = 1,  // A repayment's installments are rounded up to multiples of this.
}

pub Phasing is Json

fn YearlyLimit.francs(self, residents: Int) -> Int {
  require 0 <= residents <= max_residents

  match self {
    :per_municipality(francs) => francs
    :per_resident(francs) => francs * residents
  }
}

spec fn Phasing.limit_for(self, residents: Int) -> Int {
  match @yearly_limit {
    :per_municipality(francs) => francs
    :per_resident(francs) => francs * residents
  }
}

// Whether `years` is the fewest that keep a total to the limit, or else the longest term, if
// nothing else is owed. A limit of 0 counts as a franc.
spec fn is_term(years: Int, total: Int, limit: Int, max_years: Int) -> Bool {
  1 <= years <= max_years
    and (years == max_years or -total <= max(limit, 1) * years)
    and (years == 1 or -total > max(limit, 1) * (years - 1))
}

// Whether a part of a municipality's total may fall due `delay` years from now, if it owes nothing
// else.
spec fn may_be_due(amount: Int, delay: Int, total: Int, limit: Int, max_years: Int) -> Bool {
  opaque

  claim if amount == 0 { result }

  // The limit is kept whenever the term allows it. Otherwise an installment is no more than an even
  // share over the whole term, rounded up.
  is_bearable =
    -amount <= limit or (-total > limit * max_years and (-amount - 1) * max_years < -total)

  // Nothing waits if the years before could have settled it all. So a credit never waits.
  is_prompt = delay == 0 or -total > limit * delay

  // It's within a franc of an even share, over as few years as the limit allows.
  is_even = any years: Int {
    is_term(years, total, limit, max_years)
      and delay < years
      and is_fair_share(amount, total, 1, years)
  }

  // Nobody who owes is paid anything, and nobody who is owed has to pay.
  has_same_sign = (amount < 0 and total < 0) or (amount > 0 and total > 0)
  amount == 0 or (is_bearable and is_prompt and is_even and has_same_sign)
}

// What it takes to bring each year's payment up to a level.
spec fn room(owed: [Int], level: Int) -> Int { owed.sum(each => max(level - each, 0)) }

// Whether each franc went to the year that paid least so far, and in a tie to the earliest.
spec fn is_level(amounts: [Int], owed: [Int]) -> Bool {
  amounts.size == owed.size and every i, amount in amounts {
    amount <= 0 and every j, other in amounts {
      amount == 0 or owed[i] - amount <= owed[j] - other + if i < j { 1 } else { 0 }
    }
  }
}

// Whether a debt is leveled over the fewest years whose room covers it, or else the longest term.
spec fn repays(amounts: [Int], debt: Int, owed: [Int], limit: Int, max_years: Int) -> Bool {
  years = amounts.size
  1 <= years <= max_years <= owed.size
    and (years == max_years or debt <= room(owed[..years], max(limit, 1)))
    and (years == 1 or debt > room(owed[..years - 1], max(limit, 1)))
    and is_level(amounts, owed[..years])
}

// Whether a credit cancels what's owed, last year first, and the rest is paid at once.
spec fn cancels(amounts: [Int], credit: Int, owed: [Int]) -> Bool {
  amounts.size == owed.size
    and (every amount in amounts { amount >= 0 })
    and every i in 1..owed.size {
      amounts[i] == min(owed[i], max(credit - owed[i + 1..].sum(), 0))
    }
}

// Whether no new payment takes a year over the limit, if the term has room for them all.
spec fn is_bearable(amounts: [Int], total: Int, owed: [Int], limit: Int, max_years: Int) -> Bool {
  max_years <= owed.size and amounts.size <= owed.size and every i, amount in amounts {
    amount >= 0 or owed[i] - amount <= limit or -total > room(owed[..max_years], limit)
  }
}

// Whether these are a municipality's new installments before rounding, starting with this year's.
spec fn is_plan(amounts: [Int], total: Int, owed: [Int], limit: Int, max_years: Int) -> Bool {
  opaque

  follows_rule = if total < 0 {
    repays(amounts, -total, owed, limit, max_years)
  } else {
    cancels(amounts, total, owed)
  }

  is_even = every i, amount in amounts { may_be_due(amount, i, total, limit, max_years) }
  amounts.sum() == total
    and follows_rule
    and is_bearable(amounts, total, owed, limit, max_years)
    and (is_even or any each in owed { each > 0 })
}

// Whether each payment is the planned one, rounded up to no more than is left to repay, or than the
// year has room for.
spec fn Phasing.rounds_up(
  self,
  amounts: [Int],
  plan: [Int],
  debt: Int,
  owed: [Int],
  limit: Int,
) -> Bool {
  amounts.size == plan.size <= owed.size and every i, amount in amounts {
    wanted = min((-plan[i]).ceil_div(@round_to) * @round_to, debt + amounts[..i].sum())
    -amount == min(wanted, max(limit - owed[i], 0))
  }
}

// Whether nothing is paid later than planned, paid back, or raised by a whole step.
spec fn is_near_plan(amounts: [Int], plan: [Int], step: Int) -> Bool {
  amounts.size == plan.size and every i, amount in amounts {
    plan[i] - step < amount <= 0 and amounts[..i].sum() <= plan[..i].sum()
  }
}

// Whether each year in which more is paid than planned is within the limit, whatever the term.
spec fn adds_no_excess(amounts: [Int], plan: [Int], owed: [Int], limit: Int) -> Bool {
  amounts.size == plan.size <= owed.size
    and every i, amount in amounts { amount >= plan[i] or owed[i] - amount <= limit }
}

// Whether these are a municipality's new installments, starting with this year's.
spec fn Phasing.are_installments(
  self,
  amounts: [Int],
  total: Int,
  owed: [Int],
  limit: Int,
) -> Bool {
  opaque

  is_rounded = @max_years <= owed.size and 0 < -total <= room(owed[..@max_years], limit)
  amounts.sum() == total
    and is_bearable(amounts, total, owed, limit, @max_years)
    and any plan: List<Int> {
      is_plan(plan, total, owed, limit, @max_years)
        and adds_no_excess(amounts, plan, owed, limit)
        and (not is_rounded
          or (@rounds_up(amounts, plan, -total, owed, limit)
            and is_near_plan(amounts, plan, @round_to)))
        and ((is_rounded and @round_to > 1) or amounts == plan)
    }
}

// Whether `owed` is a municipality's net payment in each year, or 0 where it has a credit. It runs
// for at least `years`.
spec fn is_owed(owed: [Int], earlier: [Ledger], name: Str, years: Int) -> Bool {
  owed.size == max(earlier.size, years)
    and every delay, amount in owed { amount == max(-due(earlier, delay, name), 0) }
}

// Whether each municipality's new installments follow from its total, what it still owes and its
// own limit.
pub spec fn Phasing.is_kept(
  self,
  new: [Ledger],
  totals: Ledger,
  earlier: [Ledger],
  residents: Amounts,
) -> Bool {
  every name: Text { @is_kept_for(name, new, totals, earlier, residents) }
}

spec fn Phasing.is_kept_for(
  self,
  name: Str,
  new: [Ledger],
  totals: Ledger,
  earlier: [Ledger],
  residents: Amounts,
) -> Bool {
  total = totals.amount(name)
  limit = @limit_for(amount_of(residents, name))
  if total == 0 {
    return every delay: Int { due(new, delay, name) == 0 }
  }

  any owed: List<Int> {
    is_owed(owed, earlier, name, @max_years) and any amounts: List<Int> {
      @are_installments(amounts, total, owed, limit)
        and every delay: Int { due(new, delay, name) == (amounts.get(delay) else 0) }
    }
  }
}

fn still_owed(earlier: [Ledger], name: Str, years: Term) -> List<Int> {
  claim is_owed(result, earlier, name, years)

  var owed = earlier.map(year => max(-year.amount(name), 0))
  owed.grow_to(years, 0)
  owed
}

fn room_under(level: Int, owed: [Int]) -> i128 {
  claim result == room(owed, level)

  owed.sum(each => i128(max(level - each, 0)))
}

// Gives each franc of a debt to the year that pays least so far, and in a tie to the earliest.
fn leveled(debt: Int, owed: [Int]) -> List<Int> {
  require debt > 0, owed.size > 0, owed.all(each => each >= 0)
  claim result.sum() == -debt and is_level(result, owed)

  // This finds the highest level that the debt can bring every year up to.
  var level = 0, too_high = owed[0] + debt + 1
  while too_high - level > 1 {
    invariant 0 <= level < too_high and room(owed, level) <= debt < room(owed, too_high)

    middle = level + (too_high - level) / 2
    if room_under(middle, owed) <= debt { level = middle } else { too_high = middle }
  }

  var amounts = List<Int>(), leftover = debt - Int(room_under(level, owed))
  for at, each in owed {
    invariant amounts.size == at and 0 <= leftover <= owed[at..].count(other => other <= level)
    invariant amounts.sum() - leftover == room(owed, level) - room(owed[..at], level) - debt
    invariant every i, amount in amounts {
      amount <= 0
        and owed[i] - amount >= level
        and (amount == 0 or owed[i] - amount <= level + 1)
        and (leftover == 0 or owed[i] - amount > level)
    }

    extra = if leftover > 0 and each <= level { 1 } else { 0 }
    leftover -= extra
    amounts.push(-(max(level - each, 0) + extra))
  }

  amounts
}

// Spreads a debt over as few years as have room for it.
fn repayment(debt: Int, owed: [Int], limit: Int, max_years: Term) -> List<Int> {
  require debt > 0, owed.size >= max_years, owed.all(each => each >= 0)
  claim result.sum() == -debt and repays(result, debt, owed, limit, max_years)

  // An installment is at least a franc, even if the limit is 0.
  pace = max(limit, 1)
  var years = 1
  while years < max_years and debt > room_under(pace, owed[..years]) { years += 1 }

  leveled(debt, owed[..years])
}

// Cancels what's owed, last year first, and pays the rest of a credit at once.
fn refund(credit: Int, owed: [Int]) -> List<Int> {
  require credit >= 0, owed.size > 0, owed.all(each => each >= 0)
  claim result.sum() == credit and cancels(result, credit, owed)

  var amounts = List.filled(owed.size, 0), left = credit
  for i in reverse 1..owed.size {
    invariant left == max(credit - owed[i..].sum(), 0) and amounts.sum() + left == credit

    amounts[i] = min(owed[i], left)
    left -= amounts[i]
  }

  amounts[0] = left
  amounts
}

// Amounts that are all within a franc of one of them add up to nearly its multiple.
proof fn sum_is_near(amounts: [Int], share: Int) {
  require every amount in amounts { share - 1 <= amount <= share + 1 }
  claim (amounts.sum() - share * amounts.size).abs()
    <= amounts.size - if amounts.has(share) { 1 } else { 0 }

  if amounts.size > 0 { sum_is_near(amounts[..amounts.size - 1], share) }
}

proof fn even_share_may_be_due(
  amount: Int,
  delay: Int,
  total: Int,
  limit: Int,
  years: Int,
  max_years: Term,
) {
  require total < 0, limit >= 0, 0 <= delay < years, is_term(years, total, limit, max_years)
  require -years < amount * years - total < years
  claim amount < 0 and may_be_due(amount, delay, total, limit, max_years)
}

proof fn repayment_is_even(amounts: [Int], debt: Int, owed: [Int], limit: Int, max_years: Term) {
  require debt > 0, limit >= 0, every each in owed { each == 0 }
  require amounts.sum() == -debt, repays(amounts, debt, owed, limit, max_years)
  claim every i, amount in amounts {
    amount < 0 and may_be_due(amount, i, -debt, limit, max_years)
  } by {
    sum_is_near(amounts, amount)
    even_share_may_be_due(amount, i, -debt, limit, amounts.size, max_years)
  }
}

// Returns a municipality's new installments before rounding, given what it still owes in each year.
fn installments(total: Int, owed: [Int], limit: Int, max_years: Term) -> List<Int> {
  require limit >= 0, owed.size >= max_years, owed.all(each => each >= 0)
  claim result.sum() == total and result.size <= owed.size
  claim is_plan(result, total, owed, limit, max_years)

  // If nothing else is owed, no year is skipped.
  claim if owed.all(each => each == 0) {
    every j, amount in result {
      every i in 0..j { amount == 0 or result[i] != 0 }
    }
  }

  spec is_debt_free = every each in owed { each == 0 }
  if total >= 0 {
    amounts = refund(total, owed)

    prove if is_debt_free and total > 0 { may_be_due(total, 0, total, limit, max_years) } by {
      prove is_term(1, total, limit, max_years) and is_fair_share(total, total, 1, 1)
    }

    return amounts
  }

  amounts = repayment(-total, owed, limit, max_years)
  proof if is_debt_free { repayment_is_even(amounts, -total, owed, limit, max_years) }
  amounts
}

// Rounds up each installment of a repayment, from the earliest on, but to no more than is left or
// than the yearly limit allows. One that the term has too little room for isn't rounded.
fn Phasing.rounded(self, plan: [Int], total: Int, owed: [Int], limit: Int) -> List<Int> {
  proved require limit >= 0, is_plan(plan, total, owed, limit, @max_years)
  claim result.sum() == total and result.size == plan.size
  claim @are_installments(result, total, owed, limit)

  // Rounding never takes a municipality over its yearly limit, or further over it.
  claim adds_no_excess(result, plan, owed, limit)

  // Only the last installments can fall away.
  claim every j, amount in result {
    amount == 0 or (plan[j] != 0 and every i in 0..j { plan[i] == 0 or result[i] != 0 })
  }

  if total >= 0 or -total > room_under(limit, owed[..@max_years]) { return copy plan }

  var amounts = List<Int>(), left = -total
  for at, planned in plan {
    invariant amounts.size == at and left == amounts.sum() - total
    invariant 0 <= left <= -plan[at..].sum()
    invariant @rounds_up(amounts, plan[..at], -total, owed, limit)
    invariant is_near_plan(amounts, plan[..at], @round_to)
    invariant every i, amount in amounts {
      amount != 0 or plan[i] == 0 or amounts[..i].sum() == total
    }

    wanted = min((-planned).round_up(@round_to), left)
    payment = min(wanted, max(limit - owed[at], 0))
    left -= payment
    amounts.push(-payment)
  }

  amounts
}

// Returns the new installments of each year, starting with this one. `earlier` has those that are
// still due from before. A credit first cancels what its municipality still owes, and only the rest
// is paid at once. The canton makes up each year's balance, and so advances what's repaid later.
pub fn Phasing.schedule(
  self,
  totals: Ledger,
  earlier: [Ledger],
  residents: Amounts,
) -> List<Ledger> {
  claim result.size <= max(earlier.size, @max_years)
  claim if earlier.is_empty() {
    every year in result { year.has_payment() }
  }

  // Phasing changes when a party pays, and never how much.
  claim every name: Text { result.sum(year => year.amount(name)) == totals.amount(name) }
  claim result.sum(year => year.canton) == totals.canton

  // Each municipality keeps to its own yearly limit, in as few years as that allows, and its
  // repayment is rounded.
  claim @is_kept(result, totals, earlier, residents)

  // Only those who have a total are listed.
  claim every year in result {
    every name, _ in year.municipalities { totals.municipalities.has(name) }
  }

  var schedule = List<Ledger>()
  for name, total in totals.municipalities {
    invariant schedule.sum(year => year.canton) - _rest.entry_list().sum(entry => entry.value)
      == totals.canton
    invariant every year in schedule {
      every other, _ in year.municipalities {
        totals.municipalities.has(other) and not _rest.has(other)
      }
    }

    invariant every other: Text {
      _rest.has(other) or @is_kept_for(other, schedule, totals, earlier, residents)
    }

    invariant if earlier.is_empty() {
      every year in schedule { year.has_payment() }
    }

    limit = @yearly_limit.francs(amount_of(residents, name))
    owed = still_owed(earlier, name, @max_years)
    spec before = schedule
    plan = installments(total, owed, limit, @max_years)
    amounts = @rounded(plan, total, owed, limit)
    book_yearly(edit schedule, name, amounts)
    prove every delay: Int { due(before, delay, name) == 0 }
    prove every delay, year in before {
      every other: Text {
        year.amount(other) == 0 or schedule[delay].amount(other) == year.amount(other)
      }
    } by {
      prove due(schedule, delay, other) == due(before, delay, other) or other == name
    }

    prove if earlier.is_empty() {
      every delay in before.size..schedule.size {
        due(schedule, delay, name) != 0 and schedule[delay].amount(name) != 0
      }
    }
  }

  schedule
}
