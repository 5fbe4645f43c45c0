// Refuses a case whose records are missing or contradict each other.
part of equalization

// A case's records, once they're known to agree with each other.
type ValidRecords {
  history: History,
  stages: List<TaxRecords>,  // The figures as first reported, and then after each settlement.
  corrected: TaxRecords,     // With the new corrections too.
  paid: Map<Int, Ledger>,    // Just the transfers.
}

fn Case.validate_years(self) {
  claim if succeeds { @has_distinct_formulas() }
  claim if succeeds {
    every past in @transfers { past.year <= @current_year }
  }

  claim if succeeds {
    every tax_year in @figures { tax_year.year <= @current_year }
  }

  var starts = Set<Int>()
  for formula in @formulas {
    if not starts.add(formula.from_year) { fail Problem.two_formulas(formula.from_year) }
  }

  for tax_year in @figures {
    if tax_year.year > @current_year { fail Problem.in_the_future(tax_year.year, :figures) }
  }

  for past in @transfers {
    if past.year > @current_year { fail Problem.in_the_future(past.year, :transfers) }

    // Without a formula, there's no telling whether the year's window includes the error.
    if @formula_for(past.year) is none { fail Problem.no_formula(past.year) }
  }
}

// Returns the figures as first reported, and then as corrected up to each settlement.
fn Case.stages(self, take reported: TaxRecords) -> List<TaxRecords> {
  claim if succeeds { @are_stages(result) and identical(result[0], old reported) }

  var stages: List<TaxRecords> = [reported]
  for at, settled in @settlements {
    next = stages[at].corrected(settled.corrections) catch problem {
      fail Problem.in_settlement(settled.year, :wrong_corrections(problem))
    }

    stages.push(next)
  }

  stages
}

fn Case.validated(self) -> ValidRecords {
  claim if succeeds { @is_source_of(result) and @has_distinct_formulas() }
  claim if succeeds { @figures_fit(result.history) }
  claim if succeeds {
    every past in @transfers {
      result.paid.get(past.year) is some(paid) and past.matches(paid)
    }
  }

  claim if succeeds {
    every year: Int { result.paid.has(year) == @was_paid(year) }
  }

  claim if succeeds {
    every year, amounts in result.paid {
      year <= @current_year and result.history.covers(amounts.municipalities, year)
    }
  }

  claim if succeeds { @settlements_fit(result.history) }

  if @corrections.is_empty() and @settlements.is_empty() { fail Problem.no_corrections }
  @validate_years()
  history = History.new(@municipalities, @mergers)
  stages = @stages(TaxRecords.new(@figures, history))
  corrected = stages[@settlements.size].corrected(@corrections)
  paid = reopening.paid_by_year(@transfers, history)
  settlement.validate(@settlements, @current_year, paid, history)
  ValidRecords { history, stages, corrected, paid }
}

// Tax figures arrive late, so only the officials' list can confirm the latest mergers.
fn Case.validate_todays_names(self, history: History) {
  proved require @figures_fit(history)
  claim if succeeds and @current_municipalities is some(listed) {
    every name: Text {
      history.has(name, @current_year) == any each in listed { each == name }
    }
  }

  claim if succeeds and @current_municipalities is none {
    every name: Text {
      if history.has(name, @current_year) { @is_in_latest_figures(name) }
    }
  }

  if @current_municipalities is some(listed) {
    history.validate_leads_to(listed, @current_year)
  } else {
    latest = @figures.max_by(tax_year => tax_year.year)
      else fail Problem.year_missing(@current_year, :figures)
    history.validate_no_new_successors(latest.year, @current_year)
  }
}
