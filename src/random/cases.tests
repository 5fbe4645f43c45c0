// Makes up cantons with a busy history of mergers, for the other tests in this folder.
import random { Rng }
import ../equalization { Case }
import ../figures { Correction, Figures, TaxYear }
import ../fixtures { with_record }
import ../formula { Formula, Percent }
import ../history { Merger, Weight }
import ../ledger { Name }
import ../model
import ../phasing { Phasing }
import ../reopening { PastTransfers, Threshold, Transfer }

pub const names: List<Name> = ["A", "B", "C", "D", "E", "F", "G"]

fn some_of(edit rng: Rng, choices: [Name], most: Int) -> List<Name> {
  var chosen = copy choices
  rng.shuffle(edit chosen)
  chosen.truncate(1 + rng.below(most))
  chosen
}

fn random_formula(edit rng: Rng, from_year: Int) -> Formula {
  payout_below = 7000 + rng.below(3001)
  Formula {
    from_year,
    window_years: 1 + rng.below(4),
    lag_years: rng.below(3),
    payout_below: Percent.units(payout_below),
    payout_rate: Percent.units(rng.below(10_001)),
    contribution_above: Percent.units(payout_below + rng.below(2) * rng.below(4000)),
    contribution_rate: Percent.units(rng.below(10_001)),
    canton_share: Percent.units(rng.below(2) * rng.below(10_001)),
  }
}

// Adds up to two mergers a year, which may share a successor. Names are reused, and the last
// mergers are still to come.
fn add_mergers(edit rng: Rng, edit case: Case) {
  for year in 2001..=2014 {
    var untouched = copy names, undissolved = copy names
    existing = model.zeros(case, year - 1)
    for _ in 0..2 {
      candidates = untouched.filter(name => existing.has(name))
      if rng.below(4) > 0 or candidates.is_empty() { continue }
      dissolved = some_of(edit rng, candidates, 2)
      heirs = some_of(edit rng, undissolved, 3)
      var successors = Map<Name, Weight>()
      for name in heirs { successors[name] = 1 + rng.below(3) }
      untouched.retain(name => not dissolved.has(name) and not heirs.has(name))
      undissolved.retain(name => not dissolved.has(name))
      case.mergers.push(Merger { year, dissolved, successors })
    }
  }
}

// Small revenues make ties and leftover francs common. The figures may stop as early as the lag
// allows, so that a merger can come after the latest of them.
fn add_figures(edit rng: Rng, edit case: Case, most_revenue: Int) {
  latest = 2012 - rng.below(case.formulas[0].lag_years + 1)
  for year in 2000..=latest {
    var municipalities = Map<Name, Figures>()
    for name, _ in model.zeros(case, year) {
      municipalities[name] = Figures {
        population: 1 + rng.below(9),
        revenue: rng.below(most_revenue),
      }

      if year != 2004 and rng.below(30) == 0 {
        case.corrections.push(Correction {
          municipality: name,
          year,
          revenue: rng.below(most_revenue),
        })
      }
    }

    case.figures.push(TaxYear { year, municipalities })
  }
}

// Now and then, a year's transfers stray from the formula.
fn add_transfers(edit rng: Rng, edit case: Case) {
  for year in 2006..=2011 + rng.below(2) {
    var municipalities = Map<Name, Transfer>()
    for name, amount in model.transfers_of(case, year, []) {
      if name != "" {
        municipalities[name] = amount + if rng.below(20) == 0 { 3 } else { 0 }
      }
    }

    canton = -municipalities.values().sum(amount => Int(amount))
    case.transfers.push(PastTransfers { year, canton, municipalities })
  }
}

// In any order.
pub fn todays_names(edit rng: Rng, case: Case) -> List<Name> {
  today = model.zeros(case, case.current_year)
  var listed = names.filter(name => today.has(name))
  rng.shuffle(edit listed)
  listed
}

// Now and then, a division leaves a successor with no residents.
pub fn draw_case(edit rng: Rng) -> Case {
  most_revenue = if rng.below(2) == 0 { 40 } else { 10_000_000 }
  limit = rng.below(most_revenue / 40 + 1)
  var case = Case {
    current_year: 2012,
    municipalities: ["A", "B", "C", "D", "E"],
    formulas: [random_formula(edit rng, 2009), random_formula(edit rng, 2006)],
    figures: [],
    transfers: [],
    corrections: [Correction { municipality: "A", year: 2004, revenue: rng.below(most_revenue) }],
    threshold: Threshold {
      measure: if rng.below(2) == 0 { :largest_difference } else { :total_moved },
      francs: rng.below(most_revenue / 10),
    },
    phasing: Phasing {
      yearly_limit: if rng.below(2) == 0 { :per_resident(limit) } else { :per_municipality(limit) },
      max_years: 1 + rng.below(10),
    },
  }

  add_mergers(edit rng, edit case)
  case.corrections[0].municipality = model.zeros(case, 2004).keys()[0]
  add_figures(edit rng, edit case, most_revenue)
  add_transfers(edit rng, edit case)
  if rng.below(2) == 0 or not model.late_newcomers(case).is_empty() {
    case.current_municipalities = todays_names(edit rng, case)
  }

  if rng.below(4) > 0 { case.phasing.round_to = 2 + rng.below(limit + 1) }

  case
}

// Returns a case that the model accepts.
pub fn random_case(seed: u64) -> Case {
  var rng = random.new(seed)
  loop {
    case = draw_case(edit rng)
    if model.deserted(case).is_empty() { return case }
  }
}

// Corrects up to two revenues, from few enough years that they're often corrected again.
fn random_corrections(edit rng: Rng, case: Case) -> List<Correction> {
  var corrections = List<Correction>()
  for tax_year in case.figures.filter(each => each.year >= 2005) {
    if corrections.size == 2 or rng.below(3) > 0 { continue }
    (municipality, reported) = tax_year.municipalities.into_list()[0]
    revenue = rng.below(2 * reported.revenue + 1)
    corrections.push(Correction { municipality, year: tax_year.year, revenue })
  }

  corrections
}

// Pays the current year by the formula, on the figures as corrected so far.
pub fn pay(edit case: Case) {
  var municipalities = Map<Name, Transfer>()
  book = model.transfers_of(case, case.current_year, model.all_corrections(case))
  for name, amount in book {
    if name != "" { municipalities[name] = amount }
  }

  case.transfers.push(PastTransfers { year: case.current_year, canton: book[""], municipalities })
}

// Returns a case that has lived through the years from 2009, with runs before and after each year's
// transfers. The term changes between them.
pub fn settled_case(seed: u64) -> Case {
  var rng = random.new(seed)
  whole = random_case(seed)
  var case = Case { ..whole, transfers: whole.transfers[..3], corrections: [] }
  case.threshold.francs /= 4
  for year in 2009..=2012 {
    case.current_year = year
    case.current_municipalities = todays_names(edit rng, case)
    case.figures = whole.figures.filter(each => each.year <= year)
    for is_paid in [false, true] {
      if is_paid { pay(edit case) }
      run = Case {
        ..case,
        corrections: random_corrections(edit rng, case),
        phasing: Phasing { ..case.phasing, max_years: 1 + rng.below(model.horizon) },
      }

      if rng.below(3) > 0 and not run.corrections.is_empty() and model.deserted(run).is_empty() {
        case = with_record(run)
      }
    }
  }

  if rng.below(8) > 0 { case.corrections = random_corrections(edit rng, case) }
  if case.settlements.is_empty() or not model.deserted(case).is_empty() { whole } else { case }
}

// Returns a case that reopens every year, and whose term has room to round every repayment.
pub fn roomy_case(seed: u64) -> Case {
  var rng = random.new(~seed), case = random_case(seed)
  case.threshold.francs = 0
  var most = 0
  for name, total in model.expected(case).totals {
    if name != "" { most = max(most, -total) }
  }

  limit = 1 + most / (2 + rng.below(model.horizon - 1))
  case.phasing = Phasing {
    yearly_limit: :per_municipality(limit),
    max_years: model.horizon,
    round_to: 2 + rng.below(min(limit, 100_000)),
  }

  case
}

pub fn either_case(seed: u64) -> Case {
  if each(false, true) { settled_case(seed) } else { random_case(seed) }
}

// Returns a settled case in which some years were paid wrongly. It may also have lost its first
// record, or figures that only the check of a year needs.
pub fn muddled_case(seed: u64) -> Case {
  var rng = random.new(~seed), case = settled_case(seed)
  for edit past in case.transfers {
    if rng.below(3) > 0 { continue }
    excess = 1 + rng.below(2) * rng.below(100_000)
    past.municipalities[past.municipalities.keys()[0]] += excess
    past.canton -= excess
  }

  if case.settlements.size > 1 and rng.below(3) == 0 { _ = case.settlements.remove(0) }
  if not case.settlements.is_empty() and rng.below(2) == 0 {
    case.corrections = []
    lost = 2003 + rng.below(6)
    if model.all_corrections(case).all(each => each.year != lost) {
      case.figures.retain(each => each.year != lost)
    }
  }

  case
}

pub fn unrounded(case: Case) -> Case {
  Case { ..case, phasing: Phasing { ..case.phasing, round_to: 1 } }
}

// Gives one successor in each merger nearly everything.
pub fn lopsided(case: Case) -> Case {
  var changed = copy case
  for edit merger in changed.mergers { merger.successors[merger.successors.keys()[0]] = 20 }
  changed
}
