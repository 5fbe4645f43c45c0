// What the settlements have paid for a year, and what's still due of them.
part of settlement

// What a settlement added to a municipality's transfer for a year.
pub spec fn Settlement.difference(self, year: Int, name: Str) -> Int {
  @reopened.sum(entry => if entry.year == year { amount_of(entry.municipalities, name) } else { 0 })
}

pub spec fn Settlement.canton_difference(self, year: Int) -> Int {
  @reopened.sum(entry => if entry.year == year { entry.canton } else { 0 })
}

// Whether `paid` is a year's transfers plus its settled differences.
pub spec fn is_paid(paid: Ledger, transfers: Ledger, settlements: [Settlement], year: Int) -> Bool {
  paid.canton
      == transfers.canton + settlements.sum(settlement => settlement.canton_difference(year))
    and every name: Text {
      paid.amount(name)
        == transfers.amount(name) + settlements.sum(settlement => settlement.difference(year, name))
    }
}

// Adds a year's settled differences to its transfers. The settlements have to have been validated.
pub fn paid_for(year: Int, transfers: Ledger, settlements: [Settlement]) -> Ledger {
  claim is_paid(result, transfers, settlements, year)
  claim every name, _ in result.municipalities {
    transfers.municipalities.has(name) or any settlement in settlements {
      any entry in settlement.reopened { entry.year == year and entry.municipalities.has(name) }
    }
  }

  var paid = copy transfers
  for settlement in settlements {
    for entry in settlement.reopened {
      if entry.year == year { paid = paid.plus(entry.ledger()) }
    }
  }

  paid
}

// Whether it reopened a year, or listed it as not paid yet.
pub fn Settlement.lists(self, year: Int) -> Bool {
  @reopened.any(entry => entry.year == year) or @unpaid_years.has(year)
}

// Whether what was paid for a year goes by the figures as corrected up to this settlement.
fn Settlement.is_reflected_in(self, year: Int) -> Bool { @lists(year) or @year < year }

// Whether the first `count` settlements end with the last that reopened the year, lists it as
// unpaid or is from an earlier year. It's 0 if there's none.
pub spec fn are_reflected(count: Int, year: Int, settlements: [Settlement]) -> Bool {
  0 <= count <= settlements.size and every i, settlement in settlements {
    counts = (any entry in settlement.reopened { entry.year == year })
      or settlement.unpaid_years.has(year)
      or settlement.year < year
    i < count - 1 or counts == (i == count - 1)
  }
}

// Returns how many of the settlements, from the oldest, are reflected in what was paid for a year.
pub fn count_reflected(year: Int, settlements: [Settlement]) -> Int {
  claim are_reflected(result, year, settlements)

  last = settlements.find_last_where(settlement => settlement.is_reflected_in(year)) else return 0
  last + 1
}

// What a settlement has a municipality of today receive or pay in a year.
spec fn Settlement.due(self, year: Int, name: Str, today: Int, history: History) -> Int {
  @installments.sum(entry => if entry.year == year {
    entry.passed_on(name, @year, today, history)
  } else {
    0
  })
}

// Whether a schedule has just the settlements' installments from today on, each in its own year and
// passed on by itself.
pub spec fn is_still_due(
  schedule: [Ledger],
  settlements: [Settlement],
  today: Int,
  history: History,
) -> Bool {
  every delay: Int {
    every name: Text {
      delay < 0
        or due(schedule, delay, name)
          == settlements.sum(settlement => settlement.due(today + delay, name, today, history))
    }
  }
}

fn Settlement.add_still_due(self, edit schedule: List<Ledger>, today: Year, history: History) {
  proved require @fits(today, history)
  proved require every year in schedule { history.covers(year.municipalities, today) }
  claim every year in schedule { history.covers(year.municipalities, today) }
  claim every delay: Int {
    every name: Text {
      delay < 0
        or due(schedule, delay, name)
          == due(old schedule, delay, name) + @due(today + delay, name, today, history)
    }
  }

  for at, entry in @installments {
    invariant every year in schedule { history.covers(year.municipalities, today) }
    invariant every later: Int {
      every name: Text {
        later < 0
          or due(schedule, later, name)
            == due(old schedule, later, name)
              + @installments[..at].sum(each => if each.year == today + later {
                each.passed_on(name, @year, today, history)
              } else {
                0
              })
      }
    }

    delay = entry.year - today
    if delay < 0 { continue }
    add_in(edit schedule, delay, history.pass_on_ledger(entry.ledger(), @year, today))
  }
}

// Returns the installments that are still due in each year, starting with the current one, under
// today's names. The settlements have to have been validated.
pub fn still_due(settlements: [Settlement], current_year: Year, history: History) -> List<Ledger> {
  proved require every settlement in settlements { settlement.fits(current_year, history) }
  claim is_still_due(result, settlements, current_year, history)
  claim if settlements.is_empty() { result.is_empty() }
  claim every year in result { history.covers(year.municipalities, current_year) }

  var schedule = List<Ledger>()
  for settlement in settlements {
    settlement.add_still_due(edit schedule, current_year, history)
  }

  schedule
}
