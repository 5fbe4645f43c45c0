// Plants mistakes in valid cases, and expects each to be refused and named.
import random { Rng }
import ../equalization { Case, correct }
import ../figures { Correction, Figures }
import ../fixtures { merger_of }
import ../model
import ../problem { Problem }
import ./cases { draw_case, lopsided, names, random_case, todays_names }

pub type Mistake =
  | repeated_name
  | unknown_dissolved
  | dissolved_twice
  | dependent_mergers
  | repeated_figures
  | figures_left_out
  | unknown_in_figures
  | window_not_covered
  | repeated_correction
  | unknown_corrected
  | repeated_transfers
  | unknown_in_transfers
  | unbalanced_transfers
  | year_not_paid
  | repeated_in_list
  | left_out_of_list
  | unknown_in_list
  | list_not_given

// Makes a mistake somewhere in a case, and returns the problem that should be reported. Returns
// none if the case has no place for it. The names X and Y never exist.
pub fn make_mistake(edit rng: Rng, edit case: Case, mistake: Mistake) -> Problem? {
  year = 2001 + rng.below(15)
  if mistake is :dissolved_twice | :dependent_mergers {
    case.mergers.retain(merger => merger.year < year)
  }

  existing = model.zeros(case, year - 1).keys()
  name = existing[rng.below(existing.size)]
  tax_year = case.figures[rng.below(case.figures.size)]
  correction = case.corrections[rng.below(case.corrections.size)]
  at = rng.below(case.transfers.size)
  past = case.transfers[at]
  today = todays_names(edit rng, case)
  match mistake {
    :repeated_name => {
      case.municipalities.push("B")
      Problem.listed_twice("B")
    }
    :unknown_dissolved => {
      case.mergers.push(merger_of(year, ["X"], [("Y", 1)]))
      Problem.does_not_exist("X", year, :mergers)
    }
    :dissolved_twice => {
      case.mergers.append([
        merger_of(year, [name], [("X", 1)]),
        merger_of(year, [name], [("Y", 1)]),
      ])
      Problem.dissolved_twice(name, year)
    }
    :dependent_mergers => {
      other = try existing.first_where(each => each != name)
      case.mergers.append([
        merger_of(year, [name], [("X", 1)]),
        merger_of(year, [other], [(name, 1)]),
      ])
      Problem.merger_order_unclear(name, year)
    }
    :repeated_figures => {
      case.figures.push(tax_year)
      Problem.year_given_twice(tax_year.year, :figures)
    }
    :figures_left_out => {
      left_out = tax_year.municipalities.keys()[rng.below(tax_year.municipalities.size)]
      _ = case.figures[tax_year.year - 2000].municipalities.swap_remove(left_out)
      Problem.figures_missing(left_out, tax_year.year)
    }
    :unknown_in_figures => {
      case.figures[tax_year.year - 2000].municipalities["X"] = Figures { population: 1, revenue: 0 }
      Problem.does_not_exist("X", tax_year.year, :figures)
    }
    :window_not_covered => {
      needed = model.expected(case).reruns.flat_map(rerun => rerun.tax_years)
      if not needed.has(tax_year.year) { return none }
      case.figures.retain(each => each.year != tax_year.year)
      Problem.year_missing(tax_year.year, :figures)
    }
    :repeated_correction => {
      case.corrections.push(correction)
      Problem.corrected_twice(correction.municipality, correction.year)
    }
    :unknown_corrected => {
      case.corrections.push(Correction { ..correction, municipality: "X" })
      Problem.does_not_exist("X", correction.year, :corrections)
    }
    :repeated_transfers => {
      case.transfers.push(past)
      Problem.year_given_twice(past.year, :transfers)
    }
    :unknown_in_transfers => {
      // It may be the name of one that's gone, or that's still to come.
      absent = try names.first_where(each => not model.zeros(case, past.year).has(each))
      case.transfers[at].municipalities[absent] = 0
      Problem.does_not_exist(absent, past.year, :transfers)
    }
    :unbalanced_transfers => {
      case.transfers[at].canton -= 1
      Problem.unbalanced(past.year, -1)
    }
    :year_not_paid => {
      is_rerun = model.expected(case).reruns.any(rerun => rerun.year == past.year)
      if not is_rerun or past.year == case.current_year { return none }
      _ = case.transfers.remove(at)
      Problem.year_missing(past.year, :transfers)
    }
    :repeated_in_list => {
      case.current_municipalities = today + [today[0]]
      Problem.current_listed_twice(today[0])
    }
    :left_out_of_list => {
      case.current_municipalities = copy today[1..]
      Problem.current_left_out(today[0], case.current_year)
    }
    :unknown_in_list => {
      absent = try names.first_where(each => not today.has(each))
      case.current_municipalities = today + [absent]
      Problem.current_does_not_exist(absent, case.current_year)
    }
    :list_not_given => {
      (merged_in, newcomer) = try model.late_newcomers(case).min()
      case.current_municipalities = none
      Problem.successor_unconfirmed(newcomer, merged_in)
    }
  }
}

pub fn problem_of(case: Case) -> Problem? {
  _ = correct(case) catch problem { return problem }
  none
}

test "a mistake anywhere in the records is refused, and named" (seed: u64) {
  valid = random_case(seed)
  var rng = random.new(~seed)
  for mistake in Mistake.all {
    var case = copy valid
    problem = make_mistake(edit rng, edit case, mistake) else continue
    rng.shuffle(edit case.mergers)
    expect problem_of(case) == problem
  }
}

test "a case is refused just when a rerun has a municipality with no residents" (seed: u64) {
  var rng = random.new(seed)
  drawn = draw_case(edit rng)
  case = each(drawn, lopsided(drawn))
  expect problem_of(case)
    == model.deserted(case).min().map(((year, name)) => Problem.no_residents(name, year))
}
