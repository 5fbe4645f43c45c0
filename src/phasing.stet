// Spreads large repayments over several years.
import json { Json }
import ./formula { max_francs, max_residents }
import ./ledger { Amounts, Ledger, amount_of, split }

pub type FrancsPerMunicipality = Int where 0 <= it <= max_francs
pub type FrancsPerResident = Int where 0 <= it <= 1_000_000
pub type Term = Int where 1 <= it <= 100

// The most that a municipality should have to repay in one year.
pub type YearlyLimit = per_municipality(FrancsPerMunicipality) | per_resident(FrancsPerResident)

pub data Phasing { yearly_limit: YearlyLimit, max_years: Term }

pub Phasing is Json

fn YearlyLimit.francs(self, residents: Int) -> Int {
  require 0 <= residents <= max_residents

  match self {
    :per_municipality(francs) => francs
    :per_resident(francs) => francs * residents
  }
}

// Divides a repayment evenly over as few years as the limit allows.
fn installments(total: Int, limit: Int, max_years: Term) -> List<Int> {
  require limit >= 0
  claim result.sum() == total and 1 <= result.size <= max_years

  // A credit or a small repayment is settled at once.
  claim if -total <= limit { result.size == 1 }

  // The limit is kept whenever the term allows it.
  claim if -total <= limit * max_years {
    every amount in result { -amount <= limit }
  }

  var years = 1
  while years < max_years and -total > limit * years { years += 1 }
  split(total, List.filled(years, 1))
}

// Books a municipality's installments, one to a year.
fn book_yearly(edit schedule: List<Ledger>, name: Str, amounts: [Int]) {
  claim schedule.size == max((old schedule).size, amounts.size)
  claim schedule.sum(year => year.canton) == (old schedule).sum(year => year.canton) - amounts.sum()
  claim every other: Text {
    schedule.sum(year => year.amount(other))
      == (old schedule).sum(year => year.amount(other))
        + if other == name { amounts.sum() } else { 0 }
  }

  for i, amount in amounts {
    if i == schedule.size { schedule.push(Ledger.empty()) }
    schedule[i].book(name, amount)
  }
}

// Returns the payments of each year, starting with this one. The canton pays credits at once, and
// so advances the installments that come later.
pub fn Phasing.schedule(self, totals: Ledger, residents: Amounts) -> List<Ledger> {
  claim result.size <= @max_years

  // Phasing changes when a party pays, and never how much.
  claim every name: Text { result.sum(year => year.amount(name)) == totals.amount(name) }
  claim result.sum(year => year.canton) == totals.canton

  var schedule = List<Ledger>()
  for name, total in totals.municipalities {
    invariant schedule.sum(year => year.canton) - _rest.entry_list().sum(entry => entry.value)
      == totals.canton

    limit = @yearly_limit.francs(amount_of(residents, name))
    book_yearly(edit schedule, name, installments(total, limit, @max_years))
  }

  schedule
}
