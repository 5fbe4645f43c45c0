// The record of what a run decided, which later cases carry so that it isn't charged again. This
// file has its form, and the parts in settlement/ have what's done with it.

pub module

import json { Json }
import ./figures { Correction }
import ./formula { Year, last_year }
import ./history { History }
import ./ledger { Amounts, Ledger, amount_of, nonzero, surplus }
import ./phasing { longest_term }
import ./problem { Entries, Fault, Problem }
import ./schedule { add_in, due }

part settlement/refusals, settlement/repeats, settlement/payments

// A repayment that starts in the last year runs on beyond it.
pub type EntryYear = Int where 1 <= it < last_year + longest_term

// One year's differences or installments. Either can be larger than any transfer.
pub data Entry { year: EntryYear, canton: Int, municipalities: Amounts }

pub data Settlement {
  year: Year,
  corrections: List<Correction>,
  reopened: List<Entry>,  // Each under the names of its own year.
  unpaid_years: List<Int>,
  installments: List<Entry>,  // All under the names of the settlement's year.
}

Entry is Json
pub Settlement is Json

pub fn Entry.new(year: EntryYear, amounts: Ledger) -> Entry {
  Entry { year, canton: amounts.canton, municipalities: amounts.municipalities }
}

fn Entry.ledger(self) -> Ledger {
  claim identical(result.municipalities, @municipalities) and result.canton == @canton

  Ledger.of(@municipalities, @canton) else panic("`validate` has found that it balances")
}

// A municipality's part of an entry, once that's passed on from one year's names to another's.
spec fn Entry.passed_on(self, name: Str, from_year: Int, to_year: Int, history: History) -> Int {
  amount_of(history.pass_on(@municipalities, from_year, to_year), name)
}

fn Entry.tidied(self) -> Entry {
  Entry { ..self, municipalities: Map.of_pairs(nonzero(@municipalities).into_list().sorted()) }
}

fn tidied(entries: [Entry]) -> List<Entry> {
  entries.map(entry => entry.tidied()).sorted_by(entry => entry.year)
}

// Puts the lists in order of year and then name, and leaves out municipalities with 0 and years
// with no installment.
pub fn Settlement.tidied(self) -> Settlement {
  Settlement {
    year: @year,
    corrections: @corrections.sorted_by(each => (each.year, each.municipality[..])),
    reopened: tidied(@reopened),
    unpaid_years: @unpaid_years.sorted(),
    installments: tidied(@installments).filter(entry => not entry.municipalities.is_empty()),
  }
}
