// The example's transfers and differences were worked out separately, with exact fractions.
import ./equalization { correct }
import ./figures
import ./fixtures { example_case, record_of }

test "the summary has each decision and the correction table" {
  expect summary(correct(example_case())) == """
    Threshold: CHF 10'000
    Year  Tax years  Largest difference  Unexplained  Decision
    2023  2019-2021             138'913            0  reopened
    2024  2020-2022             136'451            0  reopened
    2025  2021-2023             136'454            0  reopened

    Corrections in francs. A positive amount is received, and a negative one is paid.
    Municipality  For 2023  For 2024  For 2025     Total  Due 2027  Due 2028  Due 2029
    Aarwil          35'780    35'782    35'783   107'345   107'345         0         0
    Goldküste        9'607     9'606     9'605    28'818    28'818         0         0
    Ried          -136'448  -136'451  -136'454  -409'353  -136'451  -136'451  -136'451
    Seedorf          1'193     1'193     1'193     3'579     3'579         0         0
    (canton)        89'868    89'870    89'873   269'611    -3'291   136'451   136'451

    """
}

test "the details use the names of each year" {
  expect details(correct(example_case())).starts_with("""

    Rerun of 2023
    Municipality        Paid       Rerun  Difference
    Aarwil         2'169'766   2'203'161      33'395
    Goldküste     -2'275'749  -2'266'142       9'607
    Hinterried       439'104     441'569       2'465
    Oberried         770'423     631'510    -138'913
    Seedorf                0           0           0
    Tobel            490'295     493'873       3'578
    (canton)      -1'593'839  -1'503'971      89'868

    Rerun of 2024
    """)
}

test "a closed year has no column" {
  var case = example_case()
  case.threshold.francs = 138_000
  sheet = spreadsheet(correct(case))
  expect sheet.starts_with("\u{feff}")
  expect csv.rows(sheet, ',') == [
    ["Municipality", "For 2023", "Total", "Due 2027"],
    ["Aarwil", "35780", "35780", "35780"],
    ["Goldküste", "9607", "9607", "9607"],
    ["Ried", "-136448", "-136448", "-136448"],
    ["Seedorf", "1193", "1193", "1193"],
    ["(canton)", "89868", "89868", "89868"],
  ]
}

test "the summary says when nothing is due, and which years are still to come" {
  var case = example_case()
  case.corrections = [figures.Correction { municipality: "Tobel", year: 2024, revenue: 949_800 }]
  case.threshold.measure = :total_moved
  expect summary(correct(case)) == """
    Threshold: CHF 10'000
    Year  Tax years  Total moved  Unexplained  Decision
    2026  2022-2024            0            0  stays closed
    Not paid yet, so use the corrected figures for: 2027, 2028

    No year is reopened, so nothing is due.

    """

  case.current_year = 2026
  case.transfers.truncate(3)
  expect summary(correct(case)).starts_with("No year that has been paid averages")
}

test "transfers that strayed from the formula get a warning" {
  var case = example_case()
  expect warnings(correct(case)).is_empty()

  case.transfers[1].municipalities["Ried"] += 1500
  case.transfers[1].canton -= 1500
  expect warnings(correct(case)) == [
    "the transfers of 2024 differ from the formula on the uncorrected figures by up to "
      + "CHF 1'500, which is included in that year's differences",
  ]
}

test "a single franc is warned of, even in a year that stays closed" {
  var case = example_case()
  case.threshold.francs = 1_000_000
  case.transfers[0].municipalities["Tobel"] += 1
  case.transfers[0].canton -= 1
  expect warnings(correct(case)).size == 1
}

test "a reopened year brings the column of new installments, even if there are none" {
  var case = example_case()
  case.settlements = [record_of(case)]
  case.current_year = 2030
  expect csv.rows(spreadsheet(correct(case)), ',')[0] == ["Municipality", "Total", "Earlier"]

  case.threshold.francs = 0
  printed = csv.rows(spreadsheet(correct(case)), ',')
  expect printed[0].last_items(2).join(",") == "Earlier,New 2030"
  expect printed[1..].all(row => row.last() == "0")
}

test "a municipality without a difference still has its row" {
  var case = example_case()
  case.mergers[1].successors["Aarwil"] = 1_000_000
  case.mergers[1].successors["Neu"] = 1
  case.current_municipalities = ["Aarwil", "Goldküste", "Neu", "Ried", "Seedorf"]
  expect summary(correct(case))
    .lines()
    .any(line => line.words().list().join(" ") == "Neu 0 0 0 0 0 0 0")
}

test "a name can't run as a spreadsheet formula" {
  var case = example_case()
  case.mergers[1].successors["=1+1"] = 1
  case.current_municipalities = ["=1+1", "Aarwil", "Goldküste", "Ried", "Seedorf"]
  expect spreadsheet(correct(case)).contains("'=1+1")
}
