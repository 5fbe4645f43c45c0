// The populations and revenues of each tax year, and their totals over an averaging window.
import json { Json }
import ./formula { TaxBase, Window, Year, max_francs, max_residents }
import ./history { History }
import ./ledger { Amounts, Name }
import ./problem { Problem, Source }

pub type Revenue = Int where 0 <= it <= max_francs
pub type Population = Int where 1 <= it <= max_residents

pub data Figures { population: Population, revenue: Revenue }

// What the municipalities of one tax year reported, under the names that they had then.
pub data TaxYear { year: Year, municipalities: Map<Name, Figures> }

// The revenue that a municipality should have reported for a tax year.
pub data Correction { municipality: Name, year: Year, revenue: Revenue }

pub TaxYear is Json
pub Correction is Json

// Every year that's here has figures for just the municipalities that existed in it.
pub type TaxRecords { years: Map<Int, Totals> }

type Totals { revenues: Amounts, populations: Amounts }

fn Totals.check_size(self, year: Int, source: Source) {
  if @revenues.values().sum(revenue => i128(revenue)) > max_francs
      or @populations.values().sum() > max_residents {
    fail Problem.too_large(year, source)
  }
}

pub fn TaxRecords.new(tax_years: [TaxYear], history: History) -> TaxRecords {
  var years = Map<Int, Totals>()
  for tax_year in tax_years {
    year = tax_year.year
    if years.has(year) { fail Problem.year_given_twice(year, :figures) }

    roster = history.municipalities_in(year)
    var totals = Totals { revenues: Map(), populations: Map() }
    for name, reported in tax_year.municipalities {
      if not roster.has(name) { fail Problem.does_not_exist(name, year, :figures) }
      totals.revenues[name] = reported.revenue
      totals.populations[name] = reported.population
    }

    for name in roster {
      if not totals.revenues.has(name) { fail Problem.figures_missing(name, year) }
    }

    totals.check_size(year, :figures)
    years[year] = totals
  }

  TaxRecords { years }
}

pub fn TaxRecords.corrected(self, corrections: [Correction]) -> TaxRecords {
  var years = copy @years, done = Set<(Text, Int)>()
  for correction in corrections {
    name = correction.municipality
    year = correction.year
    edit totals = years.get(year) else fail Problem.year_missing(year, :figures)
    if not totals.revenues.has(name) { fail Problem.does_not_exist(name, year, :corrections) }
    if not done.add((name, year)) { fail Problem.corrected_twice(name, year) }
    totals.revenues[name] = correction.revenue
  }

  for year, totals in years { totals.check_size(year, :corrections) }

  TaxRecords { years }
}

// Adds up a window's figures for the municipalities of `year`, in order of name. One that's newer
// than a tax year counts its predecessors' figures.
pub fn TaxRecords.tax_bases(
  self,
  window: Window,
  year: Int,
  history: History,
) -> Map<Text, TaxBase> {
  require window.last <= year
  claim if succeeds {
    every name: Text { result.has(name) == history.has(name, year) }
  }

  names = history.municipalities_in(year).keys().sorted()
  var bases = Map.of(names, name => (name, TaxBase { revenue: 0, population: 0 }))
  for tax_year in window.first..=window.last {
    totals = @years.get(tax_year) else fail Problem.year_missing(tax_year, :figures)
    for name, revenue in history.pass_on(totals.revenues, tax_year, year) {
      bases[name].revenue += revenue
    }

    for name, population in history.pass_on(totals.populations, tax_year, year) {
      bases[name].population += population
    }
  }

  bases
}

// Returns the latest populations, restated for the municipalities of `year`.
pub fn TaxRecords.residents(self, year: Int, history: History) -> Amounts {
  latest = @years.keys().filter(tax_year => tax_year <= year).max()
    else fail Problem.year_missing(year, :figures)
  history.pass_on(@years[latest].populations, latest, year)
}
