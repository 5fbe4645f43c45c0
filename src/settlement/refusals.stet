// Refuses a settlement that doesn't fit its case, or doesn't add up.
part of settlement

// This keeps every sum within an Int. A first record has at most about a tenth of it.
const max_volume = 1_000_000_000_000_000_000

fn Entry.volume(self) -> i128 {
  i128(@canton).abs() + @municipalities.values().sum(amount => i128(amount).abs())
}

fn Settlement.volume(self) -> i128 {
  @reopened.sum(entry => entry.volume()) + @installments.sum(entry => entry.volume())
}

fn Entry.validate_names(self, year: Int, history: History, kind: Entries) {
  claim succeeds == history.covers(@municipalities, year)

  if history.first_unknown(@municipalities, year) is some(name) {
    fail Fault.does_not_exist(name, year, kind)
  }
}

// Refuses an entry that doesn't balance, or repeats a year.
fn validate_entries(entries: [Entry], kind: Entries) {
  claim if succeeds { entries.all_distinct(entry => entry.year) }

  var years = Set<Int>()
  for entry in entries {
    if not years.add(entry.year) { fail Fault.year_given_twice(entry.year, kind) }
    excess = surplus(entry.municipalities, entry.canton)
    if excess != 0 { fail Fault.unbalanced(entry.year, excess, kind) }
  }
}

// Whether each municipality's installments add up to its differences, each passed on by itself.
pub spec fn Settlement.adds_up(self, history: History) -> Bool {
  opaque

  every name: Text {
    @installments.sum(entry => amount_of(entry.municipalities, name))
      == @reopened.sum(entry => entry.passed_on(name, entry.year, @year, history))
  }
}

fn Settlement.validate_totals(self, history: History) {
  claim succeeds == @adds_up(history)

  var differences = Ledger.empty(), installments = Ledger.empty()
  for at, entry in @reopened {
    invariant every name: Text {
      differences.amount(name)
        == @reopened[..at].sum(each => each.passed_on(name, each.year, @year, history))
    }

    differences = differences.plus(history.pass_on_ledger(entry.ledger(), entry.year, @year))
  }

  for at, entry in @installments {
    invariant every name: Text {
      installments.amount(name)
        == @installments[..at].sum(each => amount_of(each.municipalities, name))
    }

    installments = installments.plus(entry.ledger())
  }

  gaps = installments.minus(differences).without_zeros()
  if gaps.municipalities.keys().min() is some(name) {
    fail Fault.does_not_add_up(name, installments.amount(name), differences.amount(name))
  }
}

// Whether a settlement has only the years and names that it can have, and settles just its
// differences.
pub spec fn Settlement.fits(self, current_year: Int, history: History) -> Bool {
  @year <= current_year
    and @reopened.all_distinct(entry => entry.year)
    and @installments.all_distinct(entry => entry.year)
    and (every entry in @reopened {
      entry.year <= @year and history.covers(entry.municipalities, entry.year)
    })
    and (every entry in @installments {
      entry.year >= @year and history.covers(entry.municipalities, @year)
    })
    and @adds_up(history)
}

fn Settlement.validate(self, current_year: Year, paid: Map<Int, Ledger>, history: History) {
  claim if succeeds { @fits(current_year, history) }

  if @year > current_year { fail Fault.in_the_future }

  for entry in @reopened {
    if entry.year > @year { fail Fault.reopens_later(entry.year) }
    if not paid.has(entry.year) { fail Fault.reopens_unpaid(entry.year) }
    entry.validate_names(entry.year, history, :differences)
  }

  for entry in @installments {
    if entry.year < @year { fail Fault.due_earlier(entry.year) }
    entry.validate_names(@year, history, :installments)
  }

  validate_entries(@reopened, :differences)
  validate_entries(@installments, :installments)
  @validate_totals(history)
}

// Validates everything in the settlements but their corrections. `paid` has the transfers by year.
pub fn validate(
  settlements: [Settlement],
  current_year: Year,
  paid: Map<Int, Ledger>,
  history: History,
) fails Problem {
  claim if succeeds {
    every settlement in settlements { settlement.fits(current_year, history) }
  }

  var volume = i128(0), repeats = RepeatFinder {}
  for at, settlement in settlements {
    volume += settlement.volume()
    {
      if volume > max_volume { fail Fault.too_large }
      settlement.validate(current_year, paid, history)
      if at > 0 and settlement.year < settlements[at - 1].year {
        fail Fault.out_of_order(settlements[at - 1].year)
      }

      repeats.add(settlement, at)
    } catch fault {
      fail Problem.in_settlement(settlement.year, fault)
    }
  }
}
