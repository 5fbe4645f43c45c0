// Compares the outcome, the report and the warnings with the model.
import csv
import ../equalization { Case, Review, correct }
import ../history { Names }
import ../ledger { Ledger }
import ../model
import ../report
import ./cases { either_case, muddled_case, random_case, roomy_case }

// Returns all of a ledger's entries, even under a name that shouldn't be there, and 0 for each
// municipality of the year that it leaves out.
fn book_of(case: Case, year: Int, amounts: Ledger) -> model.Book {
  var book = model.zeros(case, year)
  for name, amount in amounts.municipalities { book[name] = amount }
  book[""] = amounts.canton
  book
}

fn rerun_of(case: Case, review: Review) -> model.Rerun {
  (year, window, comparison) = (review.year, review.window, review.comparison)
  model.Rerun {
    year,
    tax_years: List.filled_by(window.last - window.first + 1, i => window.first + i),
    paid: book_of(case, year, comparison.paid),
    transfers: book_of(case, year, comparison.rerun),
    differences: book_of(case, year, comparison.difference),
    size: comparison.size,
    is_reopened: comparison.is_reopened,
    unexplained: review.unexplained,
    passed_on: book_of(case, case.current_year, review.passed_on),
  }
}

pub fn payments_of(case: Case, schedule: [Ledger]) -> model.Payments {
  var payments = model.no_payments(case)
  for i, due in schedule {
    for name, amount in book_of(case, case.current_year, due) { payments[name][i] = amount }
  }

  payments
}

test "the library agrees with the model" (seed: u64) {
  case = if each(false, true) { roomy_case(seed) } else { either_case(seed) }
  outcome = correct(case)
  expected = model.expected(case)
  expect outcome.reviews.map(review => rerun_of(case, review)) == expected.reruns
  expect outcome.unpaid_years == expected.unpaid_years
  expect outcome.years_without_formula == expected.years_without_formula
  expect outcome.municipalities == model.zeros(case, case.current_year).keys().sorted()
  expect book_of(case, case.current_year, outcome.totals) == expected.totals
  expect book_of(case, case.current_year, outcome.earlier) == expected.earlier
  expect payments_of(case, outcome.new_installments) == expected.new_payments
  expect payments_of(case, outcome.schedule) == expected.payments
}

test "the printed table has the model's amounts, and each of its columns balances" (seed: u64) {
  case = either_case(seed)
  outcome = correct(case)
  expected = model.expected(case)

  // The table leaves out the last years if nothing is due in them.
  years_due = List
    .filled_by(model.horizon, i => i)
    .count(i => expected.payments.any((_, row) => row[i..].any(due => due != 0)))

  reopened = expected.reruns.filter(rerun => rerun.is_reopened)
  earlier_columns = min(case.settlements.size, 1)
  new_columns = min(earlier_columns, reopened.size)
  heading = ["Municipality"]
    + reopened.map(rerun => "For {rerun.year}")
    + ["Total"]
    + List.filled(earlier_columns, "Earlier")
    + List.filled(new_columns, "New {case.current_year}")
    + List.filled_by(years_due, i => "Due {case.current_year + i}")
  var rows: List<List<Text>> = [heading]
  for name in model.zeros(case, case.current_year).keys().sorted() + [""] {
    amounts = reopened.map(rerun => rerun.passed_on[name])
      + [expected.totals[name]]
      + List.filled(earlier_columns, expected.earlier[name])
      + List.filled(new_columns, expected.new_payments[name][0])
      + expected.payments[name][..years_due]
    label: Text = if name == "" { "(canton)" } else { name }
    rows.push([label] + amounts.map(amount => "{amount}"))
  }

  printed = csv.rows(report.spreadsheet(outcome), ',')
  expect printed == rows
  for column in 1..heading.size {
    expect printed[1..].sum(row => row[column].to_int() else panic("it's an amount")) == 0
  }
}

// Returns the words of each line, without the marks between thousands.
fn words_of(text: Str) -> List<List<Text>> {
  text.lines().map(line => line.replace("'", "").words().map(word => Text(word)))
}

test "the summary has the model's decisions, and the table if it has a use" (seed: u64) {
  case = either_case(seed)
  outcome = correct(case)
  expected = model.expected(case)
  reruns = expected.reruns
  printed = words_of(report.summary(outcome))
  for i, rerun in reruns {
    window = "{rerun.tax_years[0]}-{rerun.tax_years[rerun.tax_years.size - 1]}"
    decision = if rerun.is_reopened { "reopened" } else { "stays closed" }
    expect printed[2 + i].join(" ")
      == "{rerun.year} {window} {rerun.size} {rerun.unexplained} {decision}"
  }

  // The test above compares the spreadsheet with the model.
  is_anything_due = expected.payments.any((_, row) => row.any(due => due != 0))
  ending: List<Text> = if is_anything_due or reruns.any(rerun => rerun.is_reopened) {
    csv.rows(report.spreadsheet(outcome), ',').map(row => row.join(" "))
  } else {
    ["No year is reopened, so nothing is due."]
  }

  expect printed.last_items(ending.size).map(words => words.join(" ")) == ending
}

test "each year that's checked or rerun has one warning, if anything is unexplained" (seed: u64) {
  case = muddled_case(seed)
  warnings = report.warnings(correct(case)).filter(line => line.contains("CHF"))
  numbers = warnings
    .map(line => line.replace(",", "").replace("'", ""))
    .map(line => line.words().filter(word => word.to_int() is not none).join(" "))
  expect numbers == model.mismatches(case).map(((year, francs)) => "{year} {francs}")
  expect warnings.all(line => line.contains("uncorrected") == case.settlements.is_empty())
}

fn merger_warnings(case: Case) -> List<Text> {
  report.warnings(correct(case)).filter(line => line.contains("pooled"))
}

test "a merger has one warning just if it pools survivors with others" (seed: u64) {
  case = either_case(seed)
  named = merger_warnings(case).map(line => {
    line.replace(",", "").words().filter(word => word.size == 1 or word.starts_with("20")).join(" ")
  })

  expect named == model.poolings(case).map(((year, both)) => "{year} {both.join(" ")}")
}

test "if listing a successor as dissolved changes any amount, a warning names it" (seed: u64) {
  case = random_case(seed)
  warnings = merger_warnings(case)
  for at, merger in case.mergers {
    (before, after) = (merger.year - 1, merger.year)
    amounts = Map.of(model.zeros(case, before).keys(), name => (name, 1000 * Int(name[0])))
    for name in merger.dissolved.filter(each => merger.successors.has(each)) {
      others = Names.of(merger.dissolved.filter(each => each != name)) else continue
      var unlisted = copy case
      unlisted.mergers[at].dissolved = others
      if model.carry(unlisted, amounts, before, after)
          != model.carry(case, amounts, before, after) {
        expect warnings.any(line => line.contains("{merger.year}") and line.contains(name))
      }
    }
  }
}
