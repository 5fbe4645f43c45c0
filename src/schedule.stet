// A schedule is a list with a Ledger for each year, starting with the current one. A year's
// position in it is its delay.

pub module

import ./ledger { Ledger }

// What a municipality receives or pays `delay` years from now.
pub spec fn due(schedule: [Ledger], delay: Int, name: Str) -> Int {
  if schedule.get(delay) is some(year) { year.amount(name) } else { 0 }
}

// Books a municipality's installments, one to a year.
pub fn book_yearly(edit schedule: List<Ledger>, name: Str, amounts: [Int]) {
  claim schedule.size == (old schedule).size
    or ((old schedule).size < schedule.size <= amounts.size and amounts[schedule.size - 1] != 0)
  claim schedule.sum(year => year.canton) == (old schedule).sum(year => year.canton) - amounts.sum()
  claim every other: Text {
    schedule.sum(year => year.amount(other))
      == (old schedule).sum(year => year.amount(other))
        + if other == name { amounts.sum() } else { 0 }
  }

  claim every delay: Int {
    every other: Text {
      due(schedule, delay, other)
        == due(old schedule, delay, other)
          + if other == name { amounts.get(delay) else 0 } else { 0 }
    }
  }

  claim every i, year in schedule {
    every other, _ in year.municipalities {
      other == name or ((old schedule).get(i) is some(was) and was.municipalities.has(other))
    }
  }

  for i, amount in amounts {
    if amount == 0 { continue }
    while schedule.size <= i { schedule.push(Ledger.empty()) }
    schedule[i].book(name, amount)
  }
}

// Adds amounts to one year, and lengthens the schedule if it ends before then.
pub fn add_in(edit schedule: List<Ledger>, delay: Size, amounts: Ledger) {
  claim every other: Int {
    every name: Text {
      due(schedule, other, name)
        == due(old schedule, other, name) + if other == delay { amounts.amount(name) } else { 0 }
    }
  }

  claim every i, year in schedule {
    every name, _ in year.municipalities {
      amounts.municipalities.has(name)
        or ((old schedule).get(i) is some(was) and was.municipalities.has(name))
    }
  }

  schedule.grow_to(delay + 1, Ledger.empty())
  schedule[delay] = schedule[delay].plus(amounts)
}

fn without_empty_end(take schedule: List<Ledger>) -> List<Ledger> {
  claim result.size <= (old schedule).size and identical(result, (old schedule)[..result.size])
  claim every delay: Int {
    every name: Text { due(result, delay, name) == due(old schedule, delay, name) }
  }

  claim every name: Text {
    result.sum(year => year.amount(name)) == (old schedule).sum(year => year.amount(name))
  }

  claim result.sum(year => year.canton) == (old schedule).sum(year => year.canton)
  claim if result.last() is some(year) { not year.municipalities.is_empty() }

  while schedule.last() is some(year) and year.municipalities.is_empty() { _ = schedule.pop() }
  schedule
}

// Nets the earlier and the new installments of each year, up to the last in which anything is due.
pub fn together(earlier: [Ledger], new: [Ledger]) -> List<Ledger> {
  claim every delay: Int {
    every name: Text {
      due(result, delay, name) == due(earlier, delay, name) + due(new, delay, name)
    }
  }

  claim every name: Text {
    result.sum(year => year.amount(name))
      == earlier.sum(year => year.amount(name)) + new.sum(year => year.amount(name))
  }

  claim result.sum(year => year.canton)
    == earlier.sum(year => year.canton) + new.sum(year => year.canton)
  claim result.size <= max(earlier.size, new.size)
  claim if result.last() is some(year) { year.has_payment() }

  // A year lists only those who pay or receive in it.
  claim every year in result {
    every name, _ in year.municipalities { year.amount(name) != 0 }
  }

  var schedule = List<Ledger>()
  for delay in 0..max(earlier.size, new.size) {
    invariant schedule.size == delay
    invariant every done, year in schedule {
      every name: Text {
        year.amount(name) == due(earlier, done, name) + due(new, done, name)
      }
    }

    invariant every year in schedule {
      every name, _ in year.municipalities { year.amount(name) != 0 }
    }

    invariant every name: Text {
      schedule.sum(year => year.amount(name))
        == earlier[..min(delay, earlier.size)].sum(year => year.amount(name))
          + new[..min(delay, new.size)].sum(year => year.amount(name))
    }

    invariant schedule.sum(year => year.canton)
      == earlier[..min(delay, earlier.size)].sum(year => year.canton)
        + new[..min(delay, new.size)].sum(year => year.canton)

    both = (earlier.get(delay) else Ledger.empty()).plus(new.get(delay) else Ledger.empty())
    schedule.push(both.without_zeros())
  }

  prove every delay: Int {
    every name: Text {
      due(schedule, delay, name) == due(earlier, delay, name) + due(new, delay, name)
    }
  }

  trimmed = without_empty_end(schedule)
  prove if trimmed.last() is some(year) { year.amount(year.municipalities.keys()[0]) != 0 }
  trimmed
}
