// Spreads large repayments over several years.

pub module

import json { Json }
import ./formula { max_francs, max_residents }
import ./ledger { Amounts, Ledger, amount_of, is_fair_share, split }

pub const longest_term = 100

pub type FrancsPerMunicipality = Int where 0 <= it <= max_francs
pub type FrancsPerResident = Int where 0 <= it <= 1_000_000
pub type Term = Int where 1 <= it <= longest_term

// The most that a municipality should have to repay in one year.
pub type YearlyLimit = per_municipality(FrancsPerMunicipality) | per_resident(FrancsPerResident)

pub data Phasing { yearly_limit: YearlyLimit, max_years: Term }

pub Phasing is Json

fn YearlyLimit.francs(self, residents: Int) -> Int {
  require 0 <= residents <= max_residents

  match self {
    :per_municipality(francs) => francs
    :per_resident(francs) => francs * residents
  }
}

spec fn Phasing.limit_for(self, residents: Int) -> Int {
  match @yearly_limit {
    :per_municipality(francs) => francs
    :per_resident(francs) => francs * residents
  }
}

// Whether `years` is the fewest that keep a total to the limit, or else the longest term. A limit
// of 0 counts as a franc.
spec fn is_term(years: Int, total: Int, limit: Int, max_years: Int) -> Bool {
  1 <= years <= max_years
    and (years == max_years or -total <= max(limit, 1) * years)
    and (years == 1 or -total > max(limit, 1) * (years - 1))
}

// Whether a part of a municipality's total may fall due `delay` years from now.
spec fn may_be_due(amount: Int, delay: Int, total: Int, limit: Int, max_years: Int) -> Bool {
  opaque

  claim if amount == 0 { result }

  // The limit is kept whenever the term allows it. Otherwise an installment is no more than an even
  // share over the whole term, rounded up.
  is_bearable =
    -amount <= limit or (-total > limit * max_years and (-amount - 1) * max_years < -total)

  // Nothing waits if the years before could have settled it all. So a credit never waits.
  is_prompt = delay == 0 or -total > limit * delay

  // It's within a franc of an even share, over as few years as the limit allows.
  is_even = any years: Int {
    is_term(years, total, limit, max_years)
      and delay < years
      and is_fair_share(amount, total, 1, years)
  }

  // Nobody who owes is paid anything, and nobody who is owed has to pay.
  has_same_sign = (amount < 0 and total < 0) or (amount > 0 and total > 0)
  amount == 0 or (is_bearable and is_prompt and is_even and has_same_sign)
}

pub spec fn Phasing.is_kept(self, schedule: [Ledger], totals: Ledger, residents: Amounts) -> Bool {
  every delay, year in schedule {
    every name: Text {
      limit = @limit_for(amount_of(residents, name))
      may_be_due(year.amount(name), delay, totals.amount(name), limit, @max_years)
    }
  }
}

// Divides a repayment evenly over as few years as the limit allows.
fn installments(total: Int, limit: Int, max_years: Term) -> List<Int> {
  require limit >= 0
  claim result.sum() == total and result.size <= max_years
  claim every amount in result { amount != 0 }

  // A credit or a small repayment is settled at once.
  claim if total != 0 and -total <= limit { result.size == 1 }

  // The limit is kept whenever the term allows it.
  claim if -total <= limit * max_years {
    every amount in result { -amount <= limit }
  }

  claim every i, amount in result { may_be_due(amount, i, total, limit, max_years) }

  if total == 0 { return [] }

  // An installment is at least a franc, even if the limit is 0.
  pace = max(limit, 1)
  var years = 1
  while years < max_years and -total > pace * years {
    invariant years == 1 or -total > pace * (years - 1)

    years += 1
  }

  split(total, List.filled(years, 1))
}

spec fn due(schedule: [Ledger], delay: Int, name: Str) -> Int {
  if schedule.get(delay) is some(year) { year.amount(name) } else { 0 }
}

// Books a municipality's installments, one to a year.
fn book_yearly(edit schedule: List<Ledger>, name: Str, amounts: [Int]) {
  claim schedule.size == max((old schedule).size, amounts.size)
  claim schedule.sum(year => year.canton) == (old schedule).sum(year => year.canton) - amounts.sum()
  claim every other: Text {
    schedule.sum(year => year.amount(other))
      == (old schedule).sum(year => year.amount(other))
        + if other == name { amounts.sum() } else { 0 }
  }

  claim every i, year in schedule {
    every other: Text {
      year.amount(other)
        == due(old schedule, i, other) + if other == name { amounts.get(i) else 0 } else { 0 }
    }
  }

  claim every i, year in schedule {
    every other, _ in year.municipalities {
      other == name or ((old schedule).get(i) is some(was) and was.municipalities.has(other))
    }
  }

  for i, amount in amounts {
    if i == schedule.size { schedule.push(Ledger.empty()) }
    schedule[i].book(name, amount)
  }
}

// Returns the payments of each year, starting with this one. The canton pays credits at once, and
// so advances the installments that come later.
pub fn Phasing.schedule(self, totals: Ledger, residents: Amounts) -> List<Ledger> {
  claim result.size <= @max_years
  claim every year in result { year.has_payment() }

  // Phasing changes when a party pays, and never how much.
  claim every name: Text { result.sum(year => year.amount(name)) == totals.amount(name) }
  claim result.sum(year => year.canton) == totals.canton

  // Each municipality keeps to its own yearly limit, in as few years as that allows.
  claim @is_kept(result, totals, residents)

  // Only those who have a total are listed.
  claim every year in result {
    every name, _ in year.municipalities { totals.municipalities.has(name) }
  }

  var schedule = List<Ledger>()
  for name, total in totals.municipalities {
    invariant schedule.sum(year => year.canton) - _rest.entry_list().sum(entry => entry.value)
      == totals.canton
    invariant every year in schedule {
      every other, _ in year.municipalities {
        totals.municipalities.has(other) and not _rest.has(other)
      }
    }

    invariant @is_kept(schedule, totals, residents)

    limit = @yearly_limit.francs(amount_of(residents, name))
    book_yearly(edit schedule, name, installments(total, limit, @max_years))
  }

  schedule
}
