// Formulas that change, don't give the past transfers, or don't cover every year.
import json
import server/scenarios { CommandResult, run_command }
import ../fixtures { example_case, example_text }
import ../formula { Formula }
import ../main { run_case, run_edited, with_tool }

test "a formula that doesn't give the past transfers is warned of" with scenarios {
  with_tool(() => {
    result = run_edited(`"payout_rate": 80`, `"payout_rate": 79`)
    expect result.exit_code == 0 and result.stderr.lines().size == 3
    expect result.stderr.starts_with("equalize: warning: the transfers of 2023 differ")
  })
}

fn passed_over(years: Str) -> Text {
  "equalize: warning: these years weren't rerun because no formula covers them, though the "
    + "earliest formula's window would have included a corrected tax year: {years}\n"
}

test "with only the newest law, every format warns of the years before it" with scenarios {
  var case = example_case()
  case.formulas[0].from_year = 2026
  case.transfers.retain(past => past.year == 2026)
  input = json.encode(case)
  stderr = passed_over("2023, 2024, 2025")
  with_tool(() => {
    expect run_command("", input: input) == CommandResult {
      stdout: "No year that has been paid averages the corrected figures.\n\n"
        + "No year is reopened, so nothing is due.\n",
      stderr,
    }

    for format in ["details", "csv", "json"] {
      result = run_command("-f {format}", input: input)
      expect result.exit_code == 0 and result.stderr == stderr
    }
  })
}

test "the years before the first formula are warned of, and the others are rerun" with scenarios {
  with_tool(() => {
    expect run_edited(`2021, "revenue": 1742000`, `2019, "revenue": 1671200`) == CommandResult {
      stdout: """
        Threshold: CHF 10'000
        Year  Tax years  Largest difference  Unexplained  Decision
        2023  2019-2021             138'913            0  reopened

        Corrections in francs. A positive amount is received, and a negative one is paid.
        Municipality  For 2023     Total  Due 2027
        Aarwil          35'780    35'780    35'780
        Goldküste        9'607     9'607     9'607
        Ried          -136'448  -136'448  -136'448
        Seedorf          1'193     1'193     1'193
        (canton)        89'868    89'868    89'868

        """,
      stderr: passed_over("2021, 2022"),
    }
  })
}

test "the JSON has the years without a formula, even if there are none" with scenarios {
  early = example_text().replace(`2021, "revenue": 1742000`, `2019, "revenue": 1671200`)
  with_tool(() => {
    expect run_command("-f json", input: early).stdout
      .words()
      .list()
      .join("")
      .contains(`"years_without_formula":[2021,2022]`)
    expect run_command("case.json -f json").stdout.contains(`"years_without_formula": []`)
  })
}

test "after a change in the law, each year is rerun by its own formula" with scenarios {
  var case = example_case()
  case.formulas.push(Formula {
    from_year: 2025,
    window_years: 4,
    lag_years: 2,
    payout_below: 86.5,
    payout_rate: 75,
    contribution_above: 105,
    contribution_rate: 60,
    canton_share: 33.33,
  })

  paid = [
    (-1_064_550, [1_673_839, -2_129_417, 1_088_037, 432_091]),
    (-1_086_525, [1_708_551, -2_173_375, 1_110_229, 441_120]),
  ]
  for i, (canton, amounts) in paid {
    edit past = case.transfers[2 + i]
    past.canton = canton
    for j, name in ["Aarwil", "Goldküste", "Ried", "Tobel"] {
      past.municipalities[name] = amounts[j]
    }
  }

  with_tool(() => {
    expect run_case(case) == CommandResult {
      stdout: """
        Threshold: CHF 10'000
        Year  Tax years  Largest difference  Unexplained  Decision
        2023  2019-2021             138'913            0  reopened
        2024  2020-2022             136'451            0  reopened
        2025  2020-2023              96'150            0  reopened
        2026  2021-2024              96'151            0  reopened

        Corrections in francs. A positive amount is received, and a negative one is paid.
        Municipality  For 2023  For 2024  For 2025  For 2026     Total  Due 2027  Due 2028  Due 2029  Due 2030
        Aarwil          35'780    35'782    24'181    24'182   119'925   119'925         0         0         0
        Goldküste        9'607     9'606    47'444    47'445   114'102   114'102         0         0         0
        Ried          -136'448  -136'451   -96'150   -96'151  -465'200  -116'300  -116'300  -116'300  -116'300
        Seedorf          1'193     1'193       806       806     3'998     3'998         0         0         0
        (canton)        89'868    89'870    23'719    23'718   227'175  -121'725   116'300   116'300   116'300

        """,
    }
  })
}
