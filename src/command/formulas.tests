// Formulas that don't give the past transfers, or don't cover every year.
import json
import server/scenarios { CommandResult, run_command }
import ../fixtures { example_case, example_text }
import ../main { run_edited, with_tool }

test "a formula that doesn't give the past transfers is warned of" with scenarios {
  with_tool(() => {
    result = run_edited(`"payout_rate": 80`, `"payout_rate": 79`)
    expect result.exit_code == 0 and result.stderr.lines().size == 3
    expect result.stderr.starts_with("equalize: warning: the transfers of 2023 differ")
  })
}

fn passed_over(years: Str) -> Text {
  "equalize: warning: these years weren't rerun because no formula covers them, though the "
    + "earliest formula's window would have included a corrected tax year: {years}\n"
}

test "with only the newest law, every format warns of the years before it" with scenarios {
  var case = example_case()
  case.formulas[0].from_year = 2026
  case.transfers.retain(past => past.year == 2026)
  input = json.encode(case)
  stderr = passed_over("2023, 2024, 2025")
  with_tool(() => {
    expect run_command("", input: input) == CommandResult {
      stdout: "No year that has been paid averages the corrected figures.\n\n"
        + "No year is reopened, so nothing is due.\n",
      stderr,
    }

    for format in ["details", "csv", "json"] {
      result = run_command("-f {format}", input: input)
      expect result.exit_code == 0 and result.stderr == stderr
    }
  })
}

test "the years before the first formula are warned of, and the others are rerun" with scenarios {
  with_tool(() => {
    expect run_edited(`2021, "revenue": 1742000`, `2019, "revenue": 1671200`) == CommandResult {
      stdout: """
        Threshold: CHF 10'000
        Year  Tax years  Largest difference  Unexplained  Decision
        2023  2019-2021             138'913            0  reopened

        Corrections in francs. A positive amount is received, and a negative one is paid.
        Municipality  For 2023     Total  Due 2027
        Aarwil          35'780    35'780    35'780
        Goldküste        9'607     9'607     9'607
        Ried          -136'448  -136'448  -136'448
        Seedorf          1'193     1'193     1'193
        (canton)        89'868    89'868    89'868

        """,
      stderr: passed_over("2021, 2022"),
    }
  })
}

test "the JSON has the years without a formula, even if there are none" with scenarios {
  early = example_text().replace(`2021, "revenue": 1742000`, `2019, "revenue": 1671200`)
  with_tool(() => {
    expect run_command("-f json", input: early).stdout
      .words()
      .list()
      .join("")
      .contains(`"years_without_formula":[2021,2022]`)
    expect run_command("case.json -f json").stdout.contains(`"years_without_formula": []`)
  })
}
