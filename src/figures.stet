// The populations and revenues of each tax year, and their totals over an averaging window.

pub module

import json { Json }
import ./formula { TaxBase, Window, Year, max_francs, max_residents }
import ./history { History, chain_turns }
import ./ledger { Amounts, Name, amount_of }
import ./problem { Problem, Source }

pub type Revenue = Int where 0 <= it <= max_francs
pub type Population = Int where 1 <= it <= max_residents

pub data Figures { population: Population, revenue: Revenue }

// What the municipalities of one tax year reported, under the names that they had then.
pub data TaxYear { year: Year, municipalities: Map<Name, Figures> }

// The revenue that a municipality should have reported for a tax year.
pub data Correction { municipality: Name, year: Year, revenue: Revenue }

pub TaxYear is Json
pub Correction is Json

// Every year that's here has figures for just the municipalities that existed in it.
pub type TaxRecords { years: Years }

// Each settlement has its own version of the figures, which shares the years that it leaves alone.
type Years = Map<Int, Frozen<Totals>>

type Totals { revenues: Amounts, populations: Amounts }

fn Totals.validate_size(self, year: Int, source: Source) {
  if @revenues.values().sum(revenue => i128(revenue)) > max_francs
      or @populations.values().sum() > max_residents {
    fail Problem.too_large(year, source)
  }
}

spec fn Totals.matches(self, tax_year: TaxYear) -> Bool {
  every name: Text {
    if tax_year.municipalities.get(name) is some(reported) {
      @revenues.get(name) == Int(reported.revenue)
        and @populations.get(name) == Int(reported.population)
    } else {
      not @revenues.has(name) and not @populations.has(name)
    }
  }
}

// Whether the records hold just these figures.
pub spec fn TaxRecords.matches(self, tax_years: [TaxYear]) -> Bool {
  opaque

  (every year, _ in @years {
    any tax_year in tax_years { tax_year.year == year }
  })
    and every tax_year in tax_years {
      @years.get(tax_year.year) is some(totals) and totals.matches(tax_year)
    }
}

pub fn TaxRecords.new(tax_years: [TaxYear], history: History) -> TaxRecords fails Problem {
  claim if succeeds { result.matches(tax_years) }

  // Figures are refused unless they cover just the municipalities of their year.
  claim if succeeds {
    every tax_year in tax_years {
      every name: Text {
        tax_year.municipalities.has(name) == history.has(name, tax_year.year)
      }
    }
  }

  var years = Years()
  for at, tax_year in tax_years {
    invariant every done in tax_years[..at] {
      every name: Text {
        done.municipalities.has(name) == history.has(name, done.year)
      }
    }

    year = tax_year.year
    if years.has(year) { fail Problem.year_given_twice(year, :figures) }

    roster = history.municipalities_in(year)
    var totals = Totals { revenues: Map(), populations: Map() }
    for name, reported in tax_year.municipalities {
      invariant every other: Text {
        if tax_year.municipalities.get(other) is some(given) and not _rest.has(other) {
          roster.has(other)
            and totals.revenues.get(other) == Int(given.revenue)
            and totals.populations.get(other) == Int(given.population)
        } else {
          not totals.revenues.has(other) and not totals.populations.has(other)
        }
      }

      if not roster.has(name) { fail Problem.does_not_exist(name, year, :figures) }
      totals.revenues[name] = reported.revenue
      totals.populations[name] = reported.population
    }

    for name in roster {
      if not totals.revenues.has(name) { fail Problem.figures_missing(name, year) }
    }

    totals.validate_size(year, :figures)
    years[year] = Frozen.of(totals)
  }

  TaxRecords { years }
}

spec fn revenue_in(years: Years, year: Int, name: Str) -> Int? {
  totals = try years.get(year)
  totals.revenues.get(name)
}

// Whether each correction has replaced a revenue that was there, and nothing else has changed.
spec fn are_applied(corrections: [Correction], before: Years, after: Years) -> Bool {
  are_replaced = every correction in corrections {
    revenue_in(before, correction.year, correction.municipality) is not none
      and revenue_in(after, correction.year, correction.municipality) == Int(correction.revenue)
  }

  others_stay = every year: Int {
    every name: Text {
      revenue_in(after, year, name) == revenue_in(before, year, name)
        or any correction in corrections {
          correction.year == year and correction.municipality == name
        }
    }
  }

  populations_stay = every year: Int {
    after.has(year) == before.has(year)
      and if before.has(year) { identical(after[year].populations, before[year].populations) }
  }

  are_replaced and others_stay and populations_stay
}

pub spec fn TaxRecords.corrects(self, reported: TaxRecords, corrections: [Correction]) -> Bool {
  opaque

  are_applied(corrections, reported.years, @years)
}

pub fn TaxRecords.corrected(self, corrections: [Correction]) -> TaxRecords fails Problem {
  claim if succeeds { result.corrects(self, corrections) }

  var years = copy @years, done = Set<(Text, Int)>()
  for at, correction in corrections {
    invariant are_applied(corrections[..at], @years, years)
    invariant every earlier in corrections[..at] { done.has((earlier.municipality, earlier.year)) }

    name = correction.municipality
    year = correction.year
    edit totals = years.get(year) else fail Problem.year_missing(year, :figures)
    if not totals.revenues.has(name) { fail Problem.does_not_exist(name, year, :corrections) }
    if not done.add((name, year)) { fail Problem.corrected_twice(name, year) }
    totals.edit_value(changed => changed.revenues[name] = correction.revenue)
  }

  for year, totals in years { totals.validate_size(year, :corrections) }

  TaxRecords { years }
}

spec fn base_of(bases: Map<Text, TaxBase>, name: Str) -> TaxBase {
  bases.get(name) else TaxBase { revenue: 0, population: 0 }
}

// Whether `bases` adds up the tax years from `first` to `last`, each passed on through the mergers
// until `year`.
pub spec fn TaxRecords.add_up_to(
  self,
  bases: Map<Text, TaxBase>,
  first: Int,
  last: Int,
  year: Int,
  history: History,
) -> Bool {
  decreases max(last - first + 1, 0)

  if last < first {
    return every _, base in bases { base.revenue == 0 and base.population == 0 }
  }

  totals = @years.get(last) else return false
  any earlier: Map<Text, TaxBase> {
    @add_up_to(earlier, first, last - 1, year, history)
      and totals.are_added(earlier, bases, last, year, history)
  }
}

spec fn Totals.are_added(
  self,
  before: Map<Text, TaxBase>,
  after: Map<Text, TaxBase>,
  tax_year: Int,
  year: Int,
  history: History,
) -> Bool {
  opaque

  has_revenues = any passed: Amounts {
    chain_turns(history.mergers, tax_year, year, @revenues, passed) and every name: Text {
      base_of(after, name).revenue == base_of(before, name).revenue + amount_of(passed, name)
    }
  }

  has_populations = any passed: Amounts {
    chain_turns(history.mergers, tax_year, year, @populations, passed) and every name: Text {
      base_of(after, name).population == base_of(before, name).population + amount_of(passed, name)
    }
  }

  has_revenues and has_populations
}

fn Totals.add_to(self, edit bases: Map<Text, TaxBase>, tax_year: Int, year: Int, history: History) {
  claim @are_added(old bases, bases, tax_year, year, history)
  claim every name: Text { bases.has(name) == (old bases).has(name) }

  revenues = history.pass_on(@revenues, tax_year, year)
  for name, revenue in revenues {
    invariant every other: Text {
      base_of(bases, other).revenue
        == base_of(old bases, other).revenue
          + if _rest.has(other) { 0 } else { amount_of(revenues, other) }
    }

    invariant every other: Text {
      base_of(bases, other).population == base_of(old bases, other).population
    }

    bases[name].revenue += revenue
  }

  populations = history.pass_on(@populations, tax_year, year)
  for name, population in populations {
    invariant every other: Text {
      base_of(bases, other).revenue
        == base_of(old bases, other).revenue + amount_of(revenues, other)
    }

    invariant every other: Text {
      base_of(bases, other).population
        == base_of(old bases, other).population
          + if _rest.has(other) { 0 } else { amount_of(populations, other) }
    }

    bases[name].population += population
  }
}

// Whether a tax year from `first` to `last` has no figures, or they leave a municipality of `year`
// with no residents.
pub spec fn TaxRecords.fall_short(
  self,
  first: Int,
  last: Int,
  year: Int,
  history: History,
) -> Bool {
  opaque

  (any tax_year: Int { first <= tax_year <= last and not @years.has(tax_year) })
    or any bases: Map<Text, TaxBase> {
      @add_up_to(bases, first, last, year, history)
        and any name, base in bases { history.has(name, year) and base.population == 0 }
    }
}

// Adds up a window's figures for the municipalities of `year`, in order of name. One that's newer
// than a tax year counts its predecessors' figures.
pub fn TaxRecords.tax_bases(self, window: Window, year: Int, history: History) -> Map<Text, TaxBase>
    fails Problem {
  require window.last <= year
  claim if fails { @fall_short(window.first, window.last, year, history) }
  claim if succeeds { @add_up_to(result, window.first, window.last, year, history) }
  claim if succeeds {
    every name: Text { result.has(name) == history.has(name, year) }
  }

  claim if succeeds {
    every _, base in result { base.population > 0 }
  }

  names = history.municipalities_in(year).keys().sorted()
  var bases = Map.of(names, name => (name, TaxBase { revenue: 0, population: 0 }))
  for tax_year in window.first..window.last + 1 {
    invariant @add_up_to(bases, window.first, tax_year - 1, year, history)

    totals = @years.get(tax_year) else fail Problem.year_missing(tax_year, :figures)
    totals.add_to(edit bases, tax_year, year, history)
  }

  // A successor's share can round to nobody, and then it has no revenue per resident to go by.
  for name, base in bases {
    if base.population == 0 { fail Problem.no_residents(name, year) }
  }

  bases
}

// Whether `residents` is the populations of the latest tax year, passed on until `year`.
pub spec fn TaxRecords.have_residents(
  self,
  residents: Amounts,
  year: Int,
  history: History,
) -> Bool {
  opaque

  any latest, totals in @years {
    latest <= year
      and not (any later, _ in @years { latest < later <= year })
      and chain_turns(history.mergers, latest, year, totals.populations, residents)
  }
}

// Returns the latest populations, restated for the municipalities of `year`.
pub fn TaxRecords.residents(self, year: Int, history: History) -> Amounts fails Problem {
  claim if succeeds { @have_residents(result, year, history) }

  latest = @years.keys().filter(tax_year => tax_year <= year).max()
    else fail Problem.year_missing(year, :figures)
  history.pass_on(@years[latest].populations, latest, year)
}
