// Lays out an Outcome for people and for spreadsheets.

pub module

import csv
import unicode { Align }
import ./equalization { Outcome, Review }
import ./ledger { Ledger }
import ./reopening { Threshold }

// The parentheses keep it apart from the municipalities' names.
const canton_label = "(canton)"

data Column { title: Text, amounts: Ledger }

// Returns a heading, a row for each municipality and a row for the canton.
fn rows(names: [Text], columns: [Column], show: fn(Int) -> Text) -> List<List<Text>> {
  var rows: List<List<Text>> = [["Municipality"] + columns.map(column => column.title)]
  for name in names {
    rows.push([name] + columns.map(column => show(column.amounts.amount(name))))
  }

  rows.push([canton_label] + columns.map(column => show(column.amounts.canton)))
  rows
}

fn is_any_reopened(outcome: Outcome) -> Bool {
  outcome.reviews.any(review => review.comparison.is_reopened)
}

fn correction_columns(outcome: Outcome) -> List<Column> {
  var columns = outcome.reviews
    .filter(review => review.comparison.is_reopened)
    .map(review => Column { title: "For {review.year}", amounts: review.passed_on })
  columns.push(Column { title: "Total", amounts: outcome.totals })
  if outcome.has_settlements {
    columns.push(Column { title: "Earlier", amounts: outcome.earlier })
    if is_any_reopened(outcome) {
      amounts = outcome.new_installments.first() else Ledger.empty()
      columns.push(Column { title: "New {outcome.current_year}", amounts })
    }
  }

  for i, amounts in outcome.schedule {
    columns.push(Column { title: "Due {outcome.current_year + i}", amounts })
  }

  columns
}

// Writes an amount the Swiss way, as in -1'250'000.
fn francs(amount: Int) -> Text { amount.with_commas().replace(",", "'") }

fn year_list(years: [Int]) -> Text { years.map(year => "{year}").join(", ") }

fn aligned(names: [Text], columns: [Column]) -> Text {
  alignments = [Align.left] + List.filled(columns.size, Align.right)
  unicode.format_table(rows(names, columns, francs), alignments)
}

fn decisions(reviews: [Review], threshold: Threshold) -> Text {
  measure = match threshold.measure {
    :largest_difference => "Largest difference"
    :total_moved => "Total moved"
  }

  var rows: List<List<Text>> = [["Year", "Tax years", measure, "Unexplained", "Decision"]]
  for review in reviews {
    rows.push([
      "{review.year}",
      "{review.window.first}-{review.window.last}",
      francs(review.comparison.size),
      francs(review.unexplained),
      if review.comparison.is_reopened { "reopened" } else { "stays closed" },
    ])
  }

  "Threshold: CHF {francs(threshold.francs)}\n"
    + unicode.format_table(rows, [:left, :left, :right, :right])
}

// Returns the decision on each year, and then the correction table.
pub fn summary(outcome: Outcome) -> Text {
  var text = if not outcome.has_corrections {
    "There are no new corrections.\n"
  } else if outcome.reviews.is_empty() {
    "No year that has been paid averages the corrected figures.\n"
  } else {
    decisions(outcome.reviews, outcome.threshold)
  }

  if not outcome.unpaid_years.is_empty() {
    text.add("Not paid yet, so use the corrected figures for: {year_list(outcome.unpaid_years)}\n")
  }

  if is_any_reopened(outcome) or not outcome.schedule.is_empty() {
    text.add(
      "\nCorrections in francs. A positive amount is received, and a negative one is paid.\n"
    )
    text.add(aligned(outcome.municipalities, correction_columns(outcome)))
  } else {
    text.add("\nNo year is reopened, so nothing is due.\n")
  }

  text
}

// Returns each rerun beside what was paid, under the names of its year.
pub fn details(outcome: Outcome) -> Text {
  var text = ""
  for review in outcome.reviews {
    comparison = review.comparison
    columns = [
      Column { title: "Paid", amounts: comparison.paid },
      Column { title: "Rerun", amounts: comparison.rerun },
      Column { title: "Difference", amounts: comparison.difference },
    ]
    text.add("\nRerun of {review.year}\n")
    text.add(aligned(comparison.rerun.municipalities.keys(), columns))
  }

  text
}

// Returns the correction table as CSV. The byte-order mark makes Excel read it as UTF-8.
pub fn spreadsheet(outcome: Outcome) -> Text {
  var writer = csv.Writer.for_people(',', [:words])
  for row in rows(outcome.municipalities, correction_columns(outcome), amount => "{amount}") {
    writer.write_row(row)
  }

  "\u{feff}{writer.take_text()}"
}

fn mismatch(year: Int, unexplained: Int, has_settlements: Bool) -> Text {
  amount = "by up to CHF {francs(unexplained)}"
  if has_settlements {
    "the transfers of {year}, with any settled differences, differ {amount} from the formula on "
      + "the figures that they should go by"
  } else {
    "the transfers of {year} differ from the formula on the uncorrected figures {amount}"
  }
}

// Returns the warnings on unexplained amounts, from reruns and checks alike, in order of year.
fn mismatches(outcome: Outcome) -> List<Text> {
  included = ", which is included in that year's differences"
  remedies = "; take out a wrong settlement, or supply the correction again to rerun the year"
  years = outcome.reviews.map(review => (review.year, review.unexplained, included))
    + outcome.year_checks.map(check => (check.year, check.unexplained, remedies))
  years
    .filter(((_, unexplained, _)) => unexplained > 0)
    .sorted()
    .map(
      ((year, unexplained, ending)) => mismatch(year, unexplained, outcome.has_settlements) + ending
    )
}

// Returns a line for each year that has an unexplained amount, one for all the years that no
// formula covers, and one for each merger that pools its survivors' amounts.
pub fn warnings(outcome: Outcome) -> List<Text> {
  // No unexplained amount passes in silence, and none is warned of twice.
  claim result.size
    == outcome.reviews.count(review => review.unexplained > 0)
      + outcome.year_checks.count(check => check.unexplained > 0)
      + min(outcome.years_without_formula.size, 1)
      + outcome.poolings.size

  var lines = mismatches(outcome)
  if not outcome.years_without_formula.is_empty() {
    lines.push(
      "these years weren't rerun because no formula covers them, though the earliest formula's "
        + "window would have included a corrected tax year: "
        + year_list(outcome.years_without_formula)
    )
  }

  for pooling in outcome.poolings {
    lines.push(
      "the merger of {pooling.year} lists these successors as dissolved, so their own amounts are "
        + "pooled too: {pooling.survivors.join(", ")}"
    )
  }

  lines
}
