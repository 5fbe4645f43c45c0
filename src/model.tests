// A slow, plain version of the whole library, which uses only its input types.
import ./equalization { Case }
import ./figures { Correction }
import ./formula { Formula }
import ./reopening { PastTransfers }
import ./settlement { Entry }

// Amounts by name, where the canton's name is "".
pub type Book = Map<Text, Int>

// Rounds each share down, and hands out the rest a franc at a time.
fn divide(amount: Int, weights: Book) -> Book {
  whole = weights.values().sum()
  var shares = Map.of(weights.keys(), name => (name, amount.abs() * weights[name] / whole))
  while shares.values().sum() < amount.abs() {
    furthest_behind = weights.keys()
      .sorted_by(name => (shares[name] * whole - amount.abs() * weights[name], copy name))[0]
    shares[furthest_behind] += 1
  }

  Map.of(shares.keys(), name => (name, shares[name] * amount.sign()))
}

// A year's mergers take effect together: all give up their amounts before anyone receives.
pub fn carry(case: Case, amounts: Book, from_year: Int, to_year: Int) -> Book {
  var book = copy amounts
  for year in from_year + 1..=to_year {
    mergers = case.mergers.filter(each => each.year == year)
    earlier = copy book
    book.retain((name, _) => not mergers.any(each => each.dissolved.any(gone => gone == name)))
    for merger in mergers {
      pooled = merger.dissolved.sum(name => earlier[name])
      weights = Map.of(merger.successors.keys(), name => (Text(name), Int(merger.successors[name])))
      for name, share in divide(pooled, weights) { book.get_or_insert(name, 0) += share }
    }
  }

  book
}

// Every municipality of a year, with 0.
pub fn zeros(case: Case, year: Int) -> Book {
  carry(case, Map.of(case.municipalities, name => (Text(name), 0)), 1999, year)
}

// The successors, with their years, that only a list of today's municipalities can confirm.
pub fn late_newcomers(case: Case) -> List<(Int, Text)> {
  var newcomers = List<(Int, Text)>()
  for merger in case.mergers {
    if merger.year > case.current_year or case.figures.any(each => each.year >= merger.year) {
      continue
    }

    for name, _ in merger.successors {
      if not zeros(case, merger.year - 1).has(name) { newcomers.push((merger.year, name)) }
    }
  }

  newcomers
}

// The year of each merger that has several dissolved, several successors and some names among both,
// with those names.
pub fn poolings(case: Case) -> List<(Int, List<Text>)> {
  var found = List<(Int, List<Text>)>()
  for merger in case.mergers {
    if merger.dissolved.size == 1 or merger.successors.size == 1 { continue }
    both = Set.of(merger.dissolved).intersection(Set.of(merger.successors.keys()))
    if not both.is_empty() {
      found.push((merger.year, both.keys().map(name => Text(name)).sorted()))
    }
  }

  found.sorted()
}

// Oldest first, so that a later one overwrites an earlier one.
pub fn all_corrections(case: Case) -> List<Correction> {
  case.settlements.flat_map(settled => settled.corrections) + case.corrections
}

// Returns a tax year's revenues and populations, for the municipalities of `year`.
fn figures_of(case: Case, tax_year: Int, year: Int, corrections: [Correction]) -> (Book, Book) {
  var revenues = Book(), populations = Book()
  for name, reported in case.figures.filter(each => each.year == tax_year)[0].municipalities {
    revenues[name] = reported.revenue
    populations[name] = reported.population
  }

  for correction in corrections {
    if correction.year == tax_year { revenues[correction.municipality] = correction.revenue }
  }

  (carry(case, revenues, tax_year, year), carry(case, populations, tax_year, year))
}

fn formula_of(case: Case, year: Int) -> Formula {
  var in_force = case.formulas.sorted_by(each => -each.from_year)
  in_force.retain(each => each.from_year <= year)
  in_force[0]
}

pub fn window_of(case: Case, year: Int) -> List<Int> {
  rules = formula_of(case, year)
  List.filled_by(rules.window_years, back => year - rules.lag_years - back)
}

// The municipalities of a year that have no residents in any year of its window.
fn without_residents(case: Case, year: Int) -> List<Text> {
  populations = window_of(case, year).map(tax_year => figures_of(case, tax_year, year, []).1)
  zeros(case, year).keys().filter(name => populations.all(each => each[name] == 0))
}

// Each year that's rerun, with each municipality that has no residents.
pub fn deserted(case: Case) -> List<(Int, Text)> {
  var found = List<(Int, Text)>()
  for past in case.transfers {
    window = window_of(case, past.year)
    if not case.corrections.any(each => window.has(each.year)) { continue }
    for name in without_residents(case, past.year) { found.push((past.year, name)) }
  }

  found
}

pub fn transfers_of(case: Case, year: Int, corrections: [Correction]) -> Book {
  rules = formula_of(case, year)
  window = window_of(case, year).map(tax_year => figures_of(case, tax_year, year, corrections))
  all_revenue = window.sum(each => each.0.values().sum())
  all_residents = window.sum(each => each.1.values().sum())

  // Revenues are multiplied by `scale` to keep them whole, and adding half of `unit` rounds them.
  scale = 10_000 * all_residents
  unit = i128(scale) * 10_000 * window.size
  var book = Book(), owed = Book()
  for name, _ in zeros(case, year) {
    revenue = i128(window.sum(each => each.0[name])) * scale
    at_average = i128(window.sum(each => each.1[name])) * all_revenue
    shortfall = max(at_average * rules.payout_below.units - revenue, 0)
    excess = max(revenue - at_average * rules.contribution_above.units, 0)
    book[name] = Int((shortfall * rules.payout_rate.units + unit / 2) / unit)
    owed[name] = Int((excess * rules.contribution_rate.units + unit / 2) / unit)
  }

  payouts = book.values().sum()
  needed = payouts - (payouts * rules.canton_share.units).ceil_div(10_000)
  if owed.values().sum() > needed { owed = divide(needed, owed) }
  for name, amount in owed { book[name] -= amount }
  book[""] = owed.values().sum() - payouts
  book
}

// One year's rerun. The first three Books have the names of that year, and the last has today's.
pub data Rerun {
  year: Int,
  tax_years: List<Int>,
  paid: Book,
  transfers: Book,
  differences: Book,
  size: Int,
  is_reopened: Bool,
  unexplained: Int,
  passed_on: Book,
}

// No made-up case has a longer term.
pub const horizon = 10

// Each party's amount in each year up to the horizon, with 0 for a year in which there's none.
pub type Payments = Map<Text, List<Int>>

pub data Expected {
  reruns: List<Rerun>,
  unpaid_years: List<Int>,
  years_without_formula: List<Int>,
  totals: Book,
  earlier: Book,
  new_payments: Payments,
  payments: Payments,
}

// Every municipality of a year and the canton, with 0.
pub fn parties(case: Case, year: Int) -> Book {
  var book = zeros(case, year)
  book[""] = 0
  book
}

fn minus(book: Book, other: Book) -> Book {
  Map.of(book.keys(), name => (name, book[name] - other[name]))
}

fn largest(book: Book) -> Int {
  book.values().map(amount => amount.abs()).max() else panic("the canton is there")
}

fn book_of(case: Case, year: Int, entry: Entry) -> Book {
  var book = zeros(case, year)
  book[""] = entry.canton
  for name, amount in entry.municipalities { book[name] = amount }
  book
}

fn rerun_of(case: Case, past: PastTransfers) -> Rerun {
  year = past.year
  var paid = zeros(case, year)
  paid[""] = past.canton
  for name, amount in past.municipalities { paid[name] = amount }

  var so_far = List<Correction>(), known = List<Correction>()
  for settled in case.settlements {
    so_far.extend(settled.corrections)
    if settled.year < year or settled.unpaid_years.has(year) { known = so_far }
    for entry in settled.reopened.filter(each => each.year == year) {
      for name, amount in book_of(case, year, entry) { paid[name] += amount }
      known = so_far
    }
  }

  transfers = transfers_of(case, year, all_corrections(case))
  differences = minus(transfers, paid)
  size = match case.threshold.measure {
    :largest_difference => largest(differences)
    :total_moved => differences.values().sum(amount => amount.abs()) / 2
  }

  is_reopened = size >= case.threshold.francs
  Rerun {
    year,
    tax_years: window_of(case, year).sorted(),
    paid,
    transfers,
    differences,
    size,
    is_reopened,
    unexplained: largest(minus(transfers_of(case, year, known), paid)),
    passed_on: if is_reopened {
      carry(case, differences, year, case.current_year)
    } else {
      parties(case, case.current_year)
    },
  }
}

// Whether a year's window has figures for each of its tax years, and residents for everyone.
fn can_be_worked_out(case: Case, year: Int) -> Bool {
  window = window_of(case, year)
  window.all(tax_year => case.figures.any(each => each.year == tax_year))
    and without_residents(case, year).is_empty()
}

// Each year that's rerun or checked and has an unexplained amount, with that amount.
pub fn mismatches(case: Case) -> List<(Int, Int)> {
  var found = List<(Int, Int)>()
  for past in case.transfers {
    is_rerun = case.corrections.any(each => window_of(case, past.year).has(each.year))
    is_named = case.settlements.any(settled => {
      settled.unpaid_years.has(past.year) or settled.reopened.any(each => each.year == past.year)
    })

    if (is_rerun or is_named) and can_be_worked_out(case, past.year) {
      found.push((past.year, rerun_of(case, past).unexplained))
    }
  }

  found.filter(each => each.1 != 0).sorted()
}

// The made-up cases have formulas from 2006, and no window reaches from 2030 back to a correction.
pub fn expected(case: Case) -> Expected {
  var reruns = List<Rerun>(), unpaid_years = List<Int>(), totals = parties(case, case.current_year)
  for year in 2006..2030 {
    if not case.corrections.any(each => window_of(case, year).has(each.year)) { continue }
    if case.transfers.first_where(each => each.year == year) is some(past) {
      reruns.push(rerun_of(case, past))
    } else {
      unpaid_years.push(year)
    }
  }

  for rerun in reruns {
    for name, amount in rerun.passed_on { totals[name] += amount }
  }

  earlier = earlier_payments(case)
  new_payments = payments_for(case, totals, earlier)
  Expected {
    reruns,
    unpaid_years,
    years_without_formula: years_without_formula(case),
    earlier: Map.of(earlier.keys(), name => (name, earlier[name].sum())),
    payments: Map.of(
      earlier.keys(),
      name => (name, List.filled_by(horizon, i => earlier[name][i] + new_payments[name][i])),
    ),
    new_payments,
    totals,
  }
}

// Goes forward from each correction to the years that the earliest formula would have averaged it
// in.
fn years_without_formula(case: Case) -> List<Int> {
  earliest = case.formulas.sorted_by(each => each.from_year)[0]
  var years = Set<Int>()
  for correction in case.corrections {
    for later in 0..earliest.window_years {
      year = correction.year + earliest.lag_years + later
      if year < earliest.from_year and year < case.current_year { _ = years.add(year) }
    }
  }

  years.keys().sorted()
}

pub fn no_payments(case: Case) -> Payments {
  Map.of(parties(case, case.current_year).keys(), name => (name, List.filled(horizon, 0)))
}

pub fn earlier_payments(case: Case) -> Payments {
  var payments = no_payments(case)
  for settled in case.settlements {
    for entry in settled.installments.filter(each => each.year >= case.current_year) {
      book = book_of(case, settled.year, entry)
      for name, amount in carry(case, book, settled.year, case.current_year) {
        payments[name][entry.year - case.current_year] += amount
      }
    }
  }

  payments
}

// Raises the years that pay least, together while there's enough for all, and then one by one.
fn pour(debt: Int, owed: [Int]) -> List<Int> {
  var pays = copy owed, left = debt
  while left > 0 {
    least = pays.min() else panic("there's a year")
    lowest = List.filled_by(pays.size, i => i).filter(i => pays[i] == least)
    gap = pays.filter(each => each > least).map(each => each - least).min() else left
    step = max(min(gap, left / lowest.size), 1)
    for i in lowest.first_items(left) {
      pays[i] += step
      left -= step
    }
  }

  List.filled_by(horizon, i => if i < owed.size { owed[i] - pays[i] } else { 0 })
}

// Moves francs from the last years to the earliest, until each has a multiple or its most.
fn round_forward(row: [Int], step: Int, most: [Int]) -> List<Int> {
  var pays = row.map(amount => -amount)
  for i in 0..horizon {
    for later in reverse i + 1..horizon {
      moved = min(min((-pays[i]).floor_mod(step), pays[later]), most[i] - pays[i])
      pays[i] += moved
      pays[later] -= moved
    }
  }

  pays.map(amount => -amount)
}

fn new_payments(total: Int, owed: [Int], limit: Int, term: Int, step: Int) -> List<Int> {
  if total < 0 {
    rooms = owed.map(each => max(max(limit, 1) - each, 0))
    terms = List.filled_by(term, i => i + 1)
    years = terms.first_where(each => rooms[..each].sum() >= -total) else term
    is_in_limit = limit > 0 and rooms[..term].sum() >= -total
    plan = pour(-total, owed[..years])
    return if is_in_limit { round_forward(plan, step, rooms) } else { plan }
  }

  var row = List.filled(horizon, 0)
  for i in reverse 0..horizon { row[i] = min(owed[i], total - row.sum()) }
  row[0] += total - row.sum()
  row
}

pub fn limits(case: Case) -> Book {
  latest = case.figures.map(each => Int(each.year)).max() else panic("there are figures")
  (_, residents) = figures_of(case, latest, case.current_year, [])
  Map.of(
    residents.keys(),
    name => (
      name,
      match case.phasing.yearly_limit {
        :per_municipality(francs) => Int(francs)
        :per_resident(francs) => francs * residents[name]
      },
    ),
  )
}

fn payments_for(case: Case, totals: Book, earlier: Payments) -> Payments {
  var payments = no_payments(case)
  for name, limit in limits(case) {
    owed = earlier[name].map(amount => max(-amount, 0))
    payments[name] =
      new_payments(totals[name], owed, limit, case.phasing.max_years, case.phasing.round_to)
    for i in 0..horizon { payments[""][i] -= payments[name][i] }
  }

  payments
}
