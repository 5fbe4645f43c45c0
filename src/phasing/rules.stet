// The terms of the claims in phasing.stet. None of this is built into the program.
//
// `are_installments` lists the rules, and each has one function below. Their lists have an amount
// for each year, starting with this one: `owed` is what a municipality still owes from before,
// `plan` is its new installments before rounding, and `amounts` is those after it.
part of phasing

// Whether a municipality's new installments follow from its total, what it still owes and its
// limit.
spec fn Phasing.are_installments(
  self,
  amounts: [Int],
  total: Int,
  owed: [Int],
  limit: Int,
) -> Bool {
  opaque

  any plan: List<Int> {
    // This says what the installments are, to the franc.
    follows_rules = plan.sum() == total
      and (if total < 0 {
        repays(plan, -total, owed, limit, @max_years)
      } else {
        cancels(plan, total, owed)
      })
      and @is_rounding(amounts, plan, total, owed, limit)

    // This says what a municipality relies on, and would show a mistake in those rules.
    does_no_harm = amounts.sum() == total
      and keeps_to_limit(plan, total, owed, limit, @max_years)
      and keeps_to_limit(amounts, total, owed, limit, @max_years)
      and adds_no_excess(amounts, plan, owed, limit)
      and ((any each in owed { each > 0 }) or is_even(plan, total, limit, @max_years))

    follows_rules and does_no_harm
  }
}

// What it takes to bring each year's payment up to a level.
spec fn room(owed: [Int], level: Int) -> Int { owed.sum(each => max(level - each, 0)) }

// Whether the first `years` years have room for a whole debt under a limit.
spec fn has_room(debt: Int, owed: [Int], limit: Int, years: Int) -> Bool {
  0 <= years <= owed.size and debt <= room(owed[..years], limit)
}

// Whether a debt is leveled over the fewest years that have room for it, or else the longest term.
// A limit of 0 counts as a franc.
spec fn repays(plan: [Int], debt: Int, owed: [Int], limit: Int, max_years: Int) -> Bool {
  years = plan.size
  1 <= years <= max_years <= owed.size
    and (years == max_years or has_room(debt, owed, max(limit, 1), years))
    and (years == 1 or not has_room(debt, owed, max(limit, 1), years - 1))
    and is_level(plan, owed[..years])
}

// Whether each franc went to the year that paid least so far, and in a tie to the earliest.
spec fn is_level(plan: [Int], owed: [Int]) -> Bool {
  plan.size == owed.size and every i, amount in plan {
    amount <= 0 and every j, other in plan {
      amount == 0 or owed[i] - amount <= owed[j] - other + if i < j { 1 } else { 0 }
    }
  }
}

// Whether a credit cancels what's owed, last year first, and the rest is paid at once.
spec fn cancels(plan: [Int], credit: Int, owed: [Int]) -> Bool {
  plan.size == owed.size and (every amount in plan { amount >= 0 }) and every i in 1..owed.size {
    plan[i] == min(owed[i], max(credit - owed[i + 1..].sum(), 0))
  }
}

// Whether the plan is rounded if it's a repayment that the term has room for, and otherwise stays
// as it is. Rounding to 1 changes nothing.
spec fn Phasing.is_rounding(
  self,
  amounts: [Int],
  plan: [Int],
  total: Int,
  owed: [Int],
  limit: Int,
) -> Bool {
  if total < 0 and has_room(-total, owed, limit, @max_years) {
    @rounds_up(amounts, plan, -total, owed, limit)
      and is_near_plan(amounts, plan, @round_to)
      and (@round_to > 1 or amounts == plan)
  } else {
    amounts == plan
  }
}

// Whether each payment is the planned one, rounded up to no more than is left to repay, or than the
// year has room for.
spec fn Phasing.rounds_up(
  self,
  amounts: [Int],
  plan: [Int],
  debt: Int,
  owed: [Int],
  limit: Int,
) -> Bool {
  amounts.size == plan.size <= owed.size and every i, amount in amounts {
    wanted = min((-plan[i]).ceil_div(@round_to) * @round_to, debt + amounts[..i].sum())
    -amount == min(wanted, max(limit - owed[i], 0))
  }
}

// Whether nothing is paid later than planned, paid back, or raised by a whole step.
spec fn is_near_plan(amounts: [Int], plan: [Int], step: Int) -> Bool {
  amounts.size == plan.size and every i, amount in amounts {
    plan[i] - step < amount <= 0 and amounts[..i].sum() <= plan[..i].sum()
  }
}

// Whether no new payment takes a year over the limit, if the term has room for them all.
spec fn keeps_to_limit(
  amounts: [Int],
  total: Int,
  owed: [Int],
  limit: Int,
  max_years: Int,
) -> Bool {
  max_years <= owed.size and amounts.size <= owed.size and every i, amount in amounts {
    amount >= 0 or owed[i] - amount <= limit or not has_room(-total, owed, limit, max_years)
  }
}

// Whether each year in which more is paid than planned is within the limit, whatever the term.
spec fn adds_no_excess(amounts: [Int], plan: [Int], owed: [Int], limit: Int) -> Bool {
  amounts.size == plan.size <= owed.size
    and every i, amount in amounts { amount >= plan[i] or owed[i] - amount <= limit }
}

// Whether a municipality that owes nothing else settles in equal parts, to within a franc, over as
// few years as the limit and the term allow. So a credit is paid at once. It counts the years by
// itself, as a second opinion on `repays`.
spec fn is_even(plan: [Int], total: Int, limit: Int, max_years: Int) -> Bool {
  opaque

  pace = max(limit, 1)
  any years: Int {
    1 <= years <= max_years
      and (years == max_years or -total <= pace * years)
      and (years == 1 or -total > pace * (years - 1))
      and every delay, amount in plan {
        amount == 0
          or (delay < years
            and amount.sign() == total.sign()
            and is_fair_share(amount, total, 1, years))
      }
  }
}

// Whether `are_installments` holds of one municipality's part of a schedule of new installments.
pub spec fn Phasing.is_kept_for(
  self,
  name: Str,
  new: [Ledger],
  totals: Ledger,
  earlier: [Ledger],
  residents: Amounts,
) -> Bool {
  total = totals.amount(name)
  limit = @limit_for(amount_of(residents, name))
  if total == 0 {
    return every delay: Int { due(new, delay, name) == 0 }
  }

  any owed: List<Int> {
    is_owed(owed, earlier, name, @max_years) and any amounts: List<Int> {
      @are_installments(amounts, total, owed, limit)
        and every delay: Int { due(new, delay, name) == (amounts.get(delay) else 0) }
    }
  }
}

spec fn Phasing.limit_for(self, residents: Int) -> Int {
  match @yearly_limit {
    :per_municipality(francs) => francs
    :per_resident(francs) => francs * residents
  }
}

// Whether `owed` is a municipality's net payment in each year, or 0 where it has a credit. It runs
// for at least `years`.
spec fn is_owed(owed: [Int], earlier: [Ledger], name: Str, years: Int) -> Bool {
  owed.size == max(earlier.size, years)
    and every delay, amount in owed { amount == max(-due(earlier, delay, name), 0) }
}
