// The formula that turns tax bases into one year's transfers.

pub module

import json { Json }
import ./ledger { Ledger, is_fair_share, split }

pub const last_year = 9999
pub type Year = Int where 1 <= it <= last_year

// The bounds in this module are far above any canton's. They keep the arithmetic exact in an i128.
pub const max_francs = 1_000_000_000_000
pub const max_residents = 100_000_000
const max_window_years = 100

pub type Percent = Decimal(2)
pub type Share = Percent where 0 <= it <= 100
pub type Line = Percent where 0 <= it <= 1000
pub type WindowYears = Int where 1 <= it <= max_window_years
pub type LagYears = Int where 0 <= it <= max_window_years

// 100%, in a Percent's units.
const hundred_percent = 10_000

// The two lines are percentages of the canton's average revenue per resident.
pub data Formula {
  from_year: Year,            // It applies until the next formula does.
  window_years: WindowYears,  // How many tax years are averaged.
  lag_years: LagYears,        // The window ends this long before the year of the transfers.
  payout_below: Share,
  payout_rate: Share,  // This much of the shortfall below that line is paid out.
  contribution_above: Line,
  contribution_rate: Share,  // At most this much of the excess above that line is collected.
  canton_share: Share = 0,   // The canton pays at least this much of the payouts.
} where payout_below <= contribution_above, "payout_below is above contribution_above"

pub Formula is Json

// A range of tax years, with both ends included.
pub data Window { first: Int, last: Int }

pub fn Window.has(self, tax_year: Int) -> Bool { @first <= tax_year <= @last }

pub fn Formula.window(self, year: Year) -> Window {
  claim result.last == year - @lag_years and result.last - result.first + 1 == @window_years

  last = year - @lag_years
  Window { first: last - @window_years + 1, last }
}

type WindowRevenue = Int where 0 <= it <= max_francs * max_window_years
type WindowResidents = Int where 0 <= it <= max_residents * max_window_years

// Revenue and population, each added up over the years of a window.
pub data TaxBase { revenue: WindowRevenue, population: WindowResidents }

// Whether a municipality's revenue per resident is under or over a percentage of the canton's.
spec fn is_below(base: TaxBase, line: Percent, whole: TaxBase) -> Bool {
  100_00 * base.revenue * whole.population < line.units * whole.revenue * base.population
}

spec fn is_above(base: TaxBase, line: Percent, whole: TaxBase) -> Bool {
  100_00 * base.revenue * whole.population > line.units * whole.revenue * base.population
}

// Whether an amount is `rate` of the francs by which a municipality's revenue exceeds a line in an
// average year of the window, to the nearest franc. Halves go away from 0.
spec fn Formula.is_share_of_excess(
  self,
  francs: Int,
  rate: Percent,
  base: TaxBase,
  line: Percent,
  whole: TaxBase,
) -> Bool {
  // The exact amount is `scaled / scale`.
  scaled = rate.units
    * (100_00 * base.revenue * whole.population - line.units * whole.revenue * base.population)
  scale = 100_00 * 100_00 * whole.population * @window_years
  error = 2 * (francs * scale - scaled)
  if scaled >= 0 { -scale < error <= scale } else { -scale <= error < scale }
}

// Returns `rate` of the francs by which a municipality's revenue exceeds a line in an average year
// of the window, which is negative if it falls short. Only the result is rounded.
fn Formula.share_of_excess(self, rate: Share, base: TaxBase, line: Line, whole: TaxBase) -> Int {
  require whole.population > 0
  claim @is_share_of_excess(result, rate, base, line, whole)
  claim if result < 0 { is_below(base, line, whole) }
  claim if result > 0 { is_above(base, line, whole) }

  actual = i128(hundred_percent) * base.revenue * whole.population
  at_line = i128(line.units) * whole.revenue * base.population
  scale = i128(hundred_percent * hundred_percent) * whole.population * @window_years
  francs =
    ((actual - at_line) * rate.units).div_round(scale, :half_up) else panic("the scale is positive")
  Int(francs)
}

fn Formula.payout(self, base: TaxBase, whole: TaxBase) -> Int {
  claim if is_below(base, @payout_below, whole) {
    @is_share_of_excess(-result, @payout_rate, base, @payout_below, whole)
  } else {
    result == 0
  }

  max(0, -@share_of_excess(@payout_rate, base, @payout_below, whole))
}

// The most that a municipality can be asked to contribute.
fn Formula.ceiling(self, base: TaxBase, whole: TaxBase) -> Int {
  claim if is_above(base, @contribution_above, whole) {
    @is_share_of_excess(result, @contribution_rate, base, @contribution_above, whole)
  } else {
    result == 0
  }

  max(0, @share_of_excess(@contribution_rate, base, @contribution_above, whole))
}

// Returns what the canton's share leaves of the payouts.
fn Formula.left_to_municipalities(self, payouts: Int) -> Int {
  require payouts >= 0
  claim result >= 0 and (payouts - result) * 100_00 >= payouts * @canton_share.units
  claim (payouts - result - 1) * 100_00 < payouts * @canton_share.units

  payouts.mul_div(hundred_percent - @canton_share.units, hundred_percent, :floor)
    else panic("a share is at most the whole")
}

// Collects the ceilings, all cut in proportion if they come to more than is needed.
fn collect(needed: Int, ceilings: [Int]) -> List<Int> {
  require needed >= 0, ceilings.all(ceiling => ceiling >= 0)
  claim result.size == ceilings.size and result.sum() == min(needed, ceilings.sum())
  claim every i in 0..ceilings.size { 0 <= result[i] <= ceilings[i] }
  claim if needed < ceilings.sum() {
    every i in 0..ceilings.size {
      is_fair_share(result[i], needed, ceilings[i], ceilings.sum())
    }
  }

  if ceilings.sum() <= needed { copy ceilings } else { split(needed, ceilings) }
}

pub fn total(bases: Map<Text, TaxBase>) -> TaxBase {
  claim result.revenue == bases.values().sum(base => base.revenue)
  claim result.population == bases.values().sum(base => base.population)

  TaxBase {
    revenue: bases.values().sum(base => base.revenue),
    population: bases.values().sum(base => base.population),
  }
}

// Whether the weak get their full payout, the strong pay the part `collected / owed` of their
// ceiling to within a franc, and those between the lines have nothing.
spec fn Formula.allows(
  self,
  amount: Int,
  base: TaxBase,
  whole: TaxBase,
  collected: Int,
  owed: Int,
) -> Bool {
  opaque

  if is_below(base, @payout_below, whole) {
    @is_share_of_excess(-amount, @payout_rate, base, @payout_below, whole)
  } else if is_above(base, @contribution_above, whole) {
    any ceiling: Int {
      @is_share_of_excess(ceiling, @contribution_rate, base, @contribution_above, whole)
        and 0 <= -amount <= ceiling
        and if collected == owed {
          -amount == ceiling
        } else {
          is_fair_share(-amount, collected, ceiling, owed)
        }
    }
  } else {
    amount == 0
  }
}

// Whether a year's transfers follow from the formula.
pub spec fn Formula.gives(self, transfers: Ledger, bases: Map<Text, TaxBase>) -> Bool {
  opaque

  // Contributions may be cut only until the canton is down to its least share, rounded up.
  received = bases.entry_list().sum(entry => max(transfers.amount(entry.key), 0))
  pays_share = -transfers.canton * 100_00 >= received * @canton_share.units
  may_be_cut = (-transfers.canton - 1) * 100_00 < received * @canton_share.units

  has_same_names = every name: Text { transfers.municipalities.has(name) == bases.has(name) }
  pays_share and has_same_names and any whole: TaxBase {
    whole.revenue == bases.values().sum(base => base.revenue)
      and whole.population == bases.values().sum(base => base.population)
      and any collected: Int {
        any owed: Int {
          (collected == owed or (may_be_cut and 0 <= collected < owed))
            and every name, base in bases {
              @allows(transfers.amount(name), base, whole, collected, owed)
            }
        }
      }
  }
}

// Returns one year's transfers. A tie for a leftover franc goes to the earlier municipality.
pub fn Formula.equalize(self, bases: Map<Text, TaxBase>) -> Ledger {
  require total(bases).population > 0
  claim @gives(result, bases)

  // These don't rest on the rates or the rounding, and so would show a mistake in `gives`. Only the
  // weak receive, only the strong pay, and the canton never makes money from it.
  claim every name, base in bases {
    if result.amount(name) > 0 { is_below(base, @payout_below, total(bases)) }
  }

  claim every name, base in bases {
    if result.amount(name) < 0 { is_above(base, @contribution_above, total(bases)) }
  }

  claim result.canton <= 0

  whole = total(bases)
  entries = bases.entry_list()
  payouts = entries.map(entry => @payout(entry.value, whole))
  ceilings = entries.map(entry => @ceiling(entry.value, whole))
  contributions = collect(@left_to_municipalities(payouts.sum()), ceilings)

  var transfers = Ledger.empty()
  for i, entry in entries {
    invariant transfers.canton == contributions[..i].sum() - payouts[..i].sum()
    invariant every j in 0..entries.size {
      transfers.amount(entries[j].key) == if j < i { payouts[j] - contributions[j] } else { 0 }
    }

    // Just the municipalities so far have entries.
    invariant every name: Text {
      transfers.municipalities.has(name) == any done in entries[..i] { done.key == name }
    }

    transfers.book(entry.key, payouts[i] - contributions[i])
  }

  // Nobody both receives and contributes, so what's received is the payouts.
  prove every i, entry in entries { max(transfers.amount(entry.key), 0) == payouts[i] }
  prove entries.sum(entry => max(transfers.amount(entry.key), 0)) == payouts.sum()
  spec may_be_cut = (-transfers.canton - 1) * 100_00 < payouts.sum() * @canton_share.units
  spec collected = contributions.sum()
  spec owed = ceilings.sum()
  prove collected == owed or (may_be_cut and 0 <= collected < owed)
  prove collected < owed or every i in 0..entries.size { contributions[i] == ceilings[i] }
  prove every i, entry in entries {
    @allows(payouts[i] - contributions[i], entry.value, whole, collected, owed)
  }

  prove every name, base in bases {
    @allows(transfers.amount(name), base, whole, collected, owed)
  }

  prove -transfers.canton * 100_00 >= payouts.sum() * @canton_share.units
  transfers
}
