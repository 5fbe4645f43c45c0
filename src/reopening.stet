// Compares a year's rerun with what was paid, and decides whether the year is reopened.

pub module

import json { Json }
import ./formula { Year, max_francs }
import ./history { History }
import ./ledger { Amounts, Ledger, Name, amount_of, surplus }
import ./problem { Problem }

pub type Transfer = Int where -max_francs <= it <= max_francs

// What was first paid for a year, without the differences that settlements have added.
pub data PastTransfers { year: Year, canton: Transfer, municipalities: Map<Name, Transfer> }

pub PastTransfers is Json

// Whether a ledger has just these transfers.
pub spec fn PastTransfers.matches(self, amounts: Ledger) -> Bool {
  amounts.canton == @canton
    and every name: Text { amounts.amount(name) == (@municipalities.get(name) else 0) }
}

fn PastTransfers.amounts(self) -> Amounts {
  claim every name: Text {
    amount_of(result, name) == (@municipalities.get(name) else 0)
  }

  var amounts = Amounts()
  for name, amount in @municipalities {
    invariant every other: Text {
      amount_of(amounts, other)
        == if _rest.has(other) { 0 } else { @municipalities.get(other) else 0 }
    }

    amounts[name] = amount
  }

  amounts
}

fn PastTransfers.ledger(self, history: History) -> Ledger {
  claim if succeeds {
    @matches(result) and history.covers(result.municipalities, @year)
  }

  amounts = @amounts()
  unknown = history.first_unknown(amounts, @year)

  // Of an unknown name and too large a sum, the one that comes first is reported.
  var volume = Int(@canton).abs()
  for name, amount in amounts {
    if unknown == name { fail Problem.does_not_exist(name, @year, :transfers) }

    // Each franc is counted twice, as it's paid in and as it's paid out.
    volume += amount.abs()
    if volume > 2 * max_francs { fail Problem.too_large(@year, :transfers) }
  }

  excess = surplus(amounts, @canton)
  Ledger.of(amounts, @canton) else fail Problem.unbalanced(@year, excess)
}

// Validates the past transfers, and returns them by year.
pub fn paid_by_year(transfers: [PastTransfers], history: History) -> Map<Int, Ledger>
    fails Problem {
  claim if succeeds {
    every year, amounts in result { history.covers(amounts.municipalities, year) }
  }

  claim if succeeds {
    every year: Int {
      result.has(year) == any past in transfers { past.year == year }
    }
  }

  claim if succeeds {
    every past in transfers {
      result.get(past.year) is some(amounts) and past.matches(amounts)
    }
  }

  var paid = Map<Int, Ledger>()
  for past in transfers {
    if paid.has(past.year) { fail Problem.year_given_twice(past.year, :transfers) }
    paid[past.year] = past.ledger(history)
  }

  paid
}

// How the size of a year's differences is measured. The canton counts as a party in both.
pub type Measure = largest_difference | total_moved

pub spec fn Measure.gives(self, size: Int, difference: Ledger) -> Bool {
  opaque

  amounts = difference.municipalities.values()
  canton = difference.canton.abs()
  match self {
    :largest_difference => size >= canton
      and (every amount in amounts { size >= amount.abs() })
      and (size == canton or any amount in amounts { size == amount.abs() })
    :total_moved => 2 * size == canton + amounts.sum(amount => amount.abs())
  }
}

pub fn Measure.of(self, difference: Ledger) -> Int {
  claim @gives(result, difference)

  match self {
    :largest_difference => largest(difference)
    :total_moved => moved(difference)
  }
}

fn largest(difference: Ledger) -> Int {
  spec amounts = difference.municipalities.values()
  claim result >= difference.canton.abs() and every amount in amounts { result >= amount.abs() }
  claim result == difference.canton.abs() or any amount in amounts { result == amount.abs() }

  var size = difference.canton.abs()
  for amount in difference.municipalities.values() { size = max(size, amount.abs()) }
  size
}

// What's received, which is also what's paid.
fn moved(difference: Ledger) -> Int {
  claim 2 * result
    == difference.canton.abs() + difference.municipalities.values().sum(amount => amount.abs())

  amounts = difference.municipalities.values()
  var received = max(difference.canton, 0)
  for i, amount in amounts {
    invariant 2 * (received - max(difference.canton, 0))
      == amounts[..i].sum(each => each.abs()) + amounts[..i].sum()

    received += max(amount, 0)
  }

  received
}

pub type Francs = Int where it >= 0

pub data Threshold { measure: Measure, francs: Francs }

pub Threshold is Json

// A year's rerun beside what was paid, both under the names of that year.
pub data Comparison {
  paid: Ledger,
  rerun: Ledger,
  difference: Ledger,
  size: Int,  // The difference, by the threshold's measure.
  is_reopened: Bool,
}

pub Comparison is Json

// Whether the differences are the rerun less what was paid, and the threshold decides on them.
pub spec fn Comparison.goes_by(self, threshold: Threshold) -> Bool {
  @difference.is_difference_of(@rerun, @paid)
    and threshold.measure.gives(@size, @difference)
    and @is_reopened == (@size >= threshold.francs)
}

pub fn compare(paid: Ledger, rerun: Ledger, threshold: Threshold) -> Comparison {
  claim identical(result.paid, paid) and identical(result.rerun, rerun)
  claim result.goes_by(threshold)
  claim every name, _ in result.difference.municipalities {
    rerun.municipalities.has(name) or paid.municipalities.has(name)
  }

  // Once it's settled, everyone has what the rerun gives, or everyone keeps what was paid.
  spec final = if result.is_reopened { rerun } else { paid }
  claim paid.canton + result.to_settle().canton == final.canton
  claim every name: Text {
    paid.amount(name) + result.to_settle().amount(name) == final.amount(name)
  }

  difference = rerun.minus(paid)
  size = threshold.measure.of(difference)
  Comparison { paid, rerun, difference, size, is_reopened: size >= threshold.francs }
}

pub fn Comparison.to_settle(self) -> Ledger {
  if @is_reopened { @difference } else { Ledger.empty() }
}
