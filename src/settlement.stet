// The record of what a run decided, which later cases carry so that it isn't charged again.

pub module

import json { Json }
import ./figures { Correction }
import ./formula { Year, last_year }
import ./history { History }
import ./ledger { Amounts, Ledger, amount_of }
import ./phasing { longest_term }
import ./problem { Entries, Fault, Problem }
import ./schedule { add_in, due }

// This keeps every sum within an Int. A first record has at most about a tenth of it.
const max_volume = 1_000_000_000_000_000_000

// A repayment that starts in the last year runs on beyond it.
pub type EntryYear = Int where 1 <= it < last_year + longest_term

// One year's differences or installments. Either can be larger than any transfer.
pub data Entry { year: EntryYear, canton: Int, municipalities: Amounts }

pub data Settlement {
  year: Year,
  corrections: List<Correction>,
  reopened: List<Entry>,  // Each under the names of its own year.
  unpaid_years: List<Int>,
  installments: List<Entry>,  // All under the names of the settlement's year.
}

Entry is Json
pub Settlement is Json

pub fn Entry.new(year: EntryYear, amounts: Ledger) -> Entry {
  Entry { year, canton: amounts.canton, municipalities: amounts.municipalities }
}

fn Entry.tidied(self) -> Entry {
  names = @municipalities.keys().filter(name => @municipalities[name] != 0).sorted()
  Entry {
    year: @year,
    canton: @canton,
    municipalities: Map.of(names, name => (name, @municipalities[name])),
  }
}

fn tidied(entries: [Entry]) -> List<Entry> {
  entries.map(entry => entry.tidied()).sorted_by(entry => entry.year)
}

// Puts the lists in order of year and then name, and leaves out municipalities with 0 and years
// with no installment.
pub fn Settlement.tidied(self) -> Settlement {
  Settlement {
    year: @year,
    corrections: @corrections.sorted_by(each => (each.year, each.municipality[..])),
    reopened: tidied(@reopened),
    unpaid_years: @unpaid_years.sorted(),
    installments: tidied(@installments).filter(entry => not entry.municipalities.is_empty()),
  }
}

fn Entry.volume(self) -> i128 {
  i128(@canton).abs() + @municipalities.values().sum(amount => i128(amount).abs())
}

fn Settlement.volume(self) -> i128 {
  @reopened.sum(entry => entry.volume()) + @installments.sum(entry => entry.volume())
}

fn Entry.validate_names(self, year: Int, history: History, kind: Entries) {
  claim succeeds == history.covers(@municipalities, year)

  roster = history.municipalities_in(year)
  for name, _ in @municipalities {
    if not roster.has(name) { fail Fault.does_not_exist(name, year, kind) }
  }
}

// Refuses an entry that doesn't balance, or repeats a year.
fn validate_entries(entries: [Entry], kind: Entries) {
  claim if succeeds { entries.all_distinct(entry => entry.year) }

  var years = Set<Int>()
  for entry in entries {
    if not years.add(entry.year) { fail Fault.year_given_twice(entry.year, kind) }
    surplus = entry.municipalities.values().sum() + entry.canton
    if surplus != 0 { fail Fault.unbalanced(entry.year, surplus, kind) }
  }
}

fn Entry.ledger(self) -> Ledger {
  claim identical(result.municipalities, @municipalities) and result.canton == @canton

  Ledger.of(@municipalities, @canton) else panic("`validate` has found that it balances")
}

// A municipality's part of an entry, once that's passed on from one year's names to another's.
spec fn Entry.passed_on(self, name: Str, from_year: Int, to_year: Int, history: History) -> Int {
  amount_of(history.pass_on(@municipalities, from_year, to_year), name)
}

// Whether each municipality's installments add up to its differences, each passed on by itself.
pub spec fn Settlement.adds_up(self, history: History) -> Bool {
  opaque

  every name: Text {
    @installments.sum(entry => amount_of(entry.municipalities, name))
      == @reopened.sum(entry => entry.passed_on(name, entry.year, @year, history))
  }
}

fn Settlement.validate_totals(self, history: History) {
  claim succeeds == @adds_up(history)

  var differences = Ledger.empty(), installments = Ledger.empty()
  for at, entry in @reopened {
    invariant every name: Text {
      differences.amount(name)
        == @reopened[..at].sum(each => each.passed_on(name, each.year, @year, history))
    }

    differences = differences.plus(history.pass_on_ledger(entry.ledger(), entry.year, @year))
  }

  for at, entry in @installments {
    invariant every name: Text {
      installments.amount(name)
        == @installments[..at].sum(each => amount_of(each.municipalities, name))
    }

    installments = installments.plus(entry.ledger())
  }

  gaps = installments.minus(differences).without_zeros()
  prove every name: Text {
    gaps.municipalities.has(name) == (installments.amount(name) != differences.amount(name))
  }

  if gaps.municipalities.keys().min() is some(name) {
    fail Fault.does_not_add_up(name, installments.amount(name), differences.amount(name))
  }
}

// Whether a settlement has only the years and names that it can have, and settles just its
// differences.
pub spec fn Settlement.fits(self, current_year: Int, history: History) -> Bool {
  @year <= current_year
    and @reopened.all_distinct(entry => entry.year)
    and @installments.all_distinct(entry => entry.year)
    and (every entry in @reopened {
      entry.year <= @year and history.covers(entry.municipalities, entry.year)
    })
    and (every entry in @installments {
      entry.year >= @year and history.covers(entry.municipalities, @year)
    })
    and @adds_up(history)
}

fn Settlement.validate(self, current_year: Year, paid: Map<Int, Ledger>, history: History) {
  claim if succeeds { @fits(current_year, history) }

  if @year > current_year { fail Fault.in_the_future }

  for entry in @reopened {
    if entry.year > @year { fail Fault.reopens_later(entry.year) }
    if not paid.has(entry.year) { fail Fault.reopens_unpaid(entry.year) }
    entry.validate_names(entry.year, history, :differences)
  }

  for entry in @installments {
    if entry.year < @year { fail Fault.due_earlier(entry.year) }
    entry.validate_names(@year, history, :installments)
  }

  validate_entries(@reopened, :differences)
  validate_entries(@installments, :installments)
  @validate_totals(history)
}

// A tidied settlement's corrections and differences, as text. A repeat has the same.
fn Settlement.substance(self) -> Text {
  differences = @reopened.filter(entry => not entry.municipalities.is_empty())
  json.encode(@corrections) + json.encode(differences)
}

// The latest revenue that settlements give, and the position from which they all give it.
data Given { revenue: Int, since: Int }

// The position of the latest settlement so far to have had each substance, and the revenue for each
// municipality and tax year.
type Latest { positions: Map<Text, Int> = Map(), revenues: Map<(Text, Int), Given> = Map() }

// Refuses a repeat, unless one of its revenues was changed in between. Its latest twin decides,
// since what comes after that comes after the others too.
fn Latest.add(edit self, settlement: Settlement, at: Int) {
  var last_change = 0
  for each in settlement.corrections {
    new = Given { revenue: each.revenue, since: at }
    edit given = @revenues.get_or_insert((Text(each.municipality), Int(each.year)), new)
    if given.revenue != new.revenue { given = new }
    last_change = max(last_change, given.since)
  }

  tidy = settlement.tidied()
  substance = tidy.substance()

  // Two runs that charge nothing may well print the same record.
  is_charged = not tidy.installments.is_empty()
  if is_charged and @positions.get(substance) is some(twin) and last_change <= twin {
    fail if twin == at - 1 { Fault.repeated } else { Fault.repeats_earlier }
  }

  @positions[substance] = at
}

// Validates everything in the settlements but their corrections. `paid` has the transfers by year.
pub fn validate(
  settlements: [Settlement],
  current_year: Year,
  paid: Map<Int, Ledger>,
  history: History,
) fails Problem {
  claim if succeeds {
    every settlement in settlements { settlement.fits(current_year, history) }
  }

  var volume = i128(0), latest = Latest {}
  for at, settlement in settlements {
    volume += settlement.volume()
    {
      if volume > max_volume { fail Fault.too_large }
      settlement.validate(current_year, paid, history)
      if at > 0 and settlement.year < settlements[at - 1].year {
        fail Fault.out_of_order(settlements[at - 1].year)
      }

      latest.add(settlement, at)
    } catch fault {
      fail Problem.in_settlement(settlement.year, fault)
    }
  }
}

// What a settlement added to a municipality's transfer for a year.
pub spec fn Settlement.difference(self, year: Int, name: Str) -> Int {
  @reopened.sum(entry => if entry.year == year { amount_of(entry.municipalities, name) } else { 0 })
}

pub spec fn Settlement.canton_difference(self, year: Int) -> Int {
  @reopened.sum(entry => if entry.year == year { entry.canton } else { 0 })
}

// Whether `paid` is a year's transfers plus its settled differences.
pub spec fn is_paid(paid: Ledger, transfers: Ledger, settlements: [Settlement], year: Int) -> Bool {
  paid.canton
      == transfers.canton + settlements.sum(settlement => settlement.canton_difference(year))
    and every name: Text {
      paid.amount(name)
        == transfers.amount(name) + settlements.sum(settlement => settlement.difference(year, name))
    }
}

// Adds a year's settled differences to its transfers. The settlements have to have been validated.
pub fn paid_for(year: Int, transfers: Ledger, settlements: [Settlement]) -> Ledger {
  claim is_paid(result, transfers, settlements, year)
  claim every name, _ in result.municipalities {
    transfers.municipalities.has(name) or any settlement in settlements {
      any entry in settlement.reopened { entry.year == year and entry.municipalities.has(name) }
    }
  }

  var paid = copy transfers
  for settlement in settlements {
    for entry in settlement.reopened {
      if entry.year == year { paid = paid.plus(entry.ledger()) }
    }
  }

  paid
}

// Whether it reopened a year, or listed it as not paid yet.
pub fn Settlement.lists(self, year: Int) -> Bool {
  @reopened.any(entry => entry.year == year) or @unpaid_years.has(year)
}

// Whether what was paid for a year goes by the figures as corrected up to this settlement.
fn Settlement.is_reflected_in(self, year: Int) -> Bool { @lists(year) or @year < year }

// Whether the first `count` settlements end with the last that reopened the year, lists it as
// unpaid or is from an earlier year. It's 0 if there's none.
pub spec fn are_reflected(count: Int, year: Int, settlements: [Settlement]) -> Bool {
  0 <= count <= settlements.size and every i, settlement in settlements {
    counts = (any entry in settlement.reopened { entry.year == year })
      or settlement.unpaid_years.has(year)
      or settlement.year < year
    i < count - 1 or counts == (i == count - 1)
  }
}

// Returns how many of the settlements, from the oldest, are reflected in what was paid for a year.
pub fn count_reflected(year: Int, settlements: [Settlement]) -> Int {
  claim are_reflected(result, year, settlements)

  last = settlements.find_last_where(settlement => settlement.is_reflected_in(year)) else return 0
  last + 1
}

// What a settlement has a municipality of today receive or pay in a year.
spec fn Settlement.due(self, year: Int, name: Str, today: Int, history: History) -> Int {
  @installments.sum(entry => if entry.year == year {
    entry.passed_on(name, @year, today, history)
  } else {
    0
  })
}

// Whether a schedule has just the settlements' installments from today on, each in its own year and
// passed on by itself.
pub spec fn is_still_due(
  schedule: [Ledger],
  settlements: [Settlement],
  today: Int,
  history: History,
) -> Bool {
  every delay: Int {
    every name: Text {
      delay < 0
        or due(schedule, delay, name)
          == settlements.sum(settlement => settlement.due(today + delay, name, today, history))
    }
  }
}

fn Settlement.add_still_due(self, edit schedule: List<Ledger>, today: Year, history: History) {
  proved require @fits(today, history)
  proved require every year in schedule { history.covers(year.municipalities, today) }
  claim every year in schedule { history.covers(year.municipalities, today) }
  claim every delay: Int {
    every name: Text {
      delay < 0
        or due(schedule, delay, name)
          == due(old schedule, delay, name) + @due(today + delay, name, today, history)
    }
  }

  for at, entry in @installments {
    invariant every year in schedule { history.covers(year.municipalities, today) }
    invariant every later: Int {
      every name: Text {
        later < 0
          or due(schedule, later, name)
            == due(old schedule, later, name)
              + @installments[..at].sum(each => if each.year == today + later {
                each.passed_on(name, @year, today, history)
              } else {
                0
              })
      }
    }

    delay = entry.year - today
    if delay < 0 { continue }
    add_in(edit schedule, delay, history.pass_on_ledger(entry.ledger(), @year, today))
  }
}

// Returns the installments that are still due in each year, starting with the current one, under
// today's names. The settlements have to have been validated.
pub fn still_due(settlements: [Settlement], current_year: Year, history: History) -> List<Ledger> {
  proved require every settlement in settlements { settlement.fits(current_year, history) }
  claim is_still_due(result, settlements, current_year, history)
  claim if settlements.is_empty() { result.is_empty() }
  claim every year in result { history.covers(year.municipalities, current_year) }

  var schedule = List<Ledger>()
  for settlement in settlements {
    settlement.add_still_due(edit schedule, current_year, history)
  }

  schedule
}
