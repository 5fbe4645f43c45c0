// These tests run the real main on a simulated machine.
import server/scenarios { CommandResult, run_command }

const example_bytes: [u8] = embed "../examples/canton.json"

fn example() -> Text { example_bytes.utf8_lossy() }

fn with_tool(scene: fn()) {
  scenarios.run(main, autostart: false, files: [("case.json", example())], scene)
}

fn run_edited(before: Str, after: Str) -> CommandResult {
  run_command("", input: example().replace(before, after))
}

fn refusal(message: Str) -> CommandResult {
  CommandResult { exit_code: 1, stderr: "equalize: {message}\n" }
}

test "each format is printed, from a file or from standard input" with scenarios {
  outcome = equalization.correct(json.decode<Case>(example()))
  summary = report.summary(outcome)
  with_tool(() => {
    expect run_command("case.json") == CommandResult { stdout: summary }
    expect run_command("", input: example()) == CommandResult { stdout: summary }
    expect run_command("case.json -f details").stdout == summary + report.details(outcome)
    expect run_command("case.json --format csv").stdout == report.spreadsheet(outcome)
    expect json.decode<Outcome>(run_command("case.json -f json").stdout) == outcome
  })
}

test "a mistake in the case is named, and no table is printed" with scenarios {
  with_tool(() => {
    expect run_edited("canton_share", "canton_shar") == refusal(
      `"formulas[0]": line 13: canton_shar isn't allowed here. Did you mean canton_share?`
    )
    expect run_edited(`"contribution_above": 100`, `"contribution_above": 80`)
      == refusal(`"formulas[0]": payout_below is above contribution_above`)
    expect run_edited(`"Aarwil": 2,`, `"Seedorf": 2,`)
      == refusal(`"mergers[1].successors.*, line 6": appears twice`)
    expect run_edited(`"Oberried", "year"`, `"Ried", "year"`)
      == refusal("the corrections of 2021 name Ried, which didn't exist then")
    expect run_edited("-1593839", "-1593838")
      == refusal("the transfers of 2023 add up to 1 and not 0; what's paid in is negative")
    expect run_edited(`{"municipality": "Oberried", "year": 2021, "revenue": 1742000}`, "")
      == refusal(`"corrections": can't be empty`)
    expect run_edited(`"window_years": 3`, `"window_years": 4`)
      == refusal("the figures of 2018 are needed, but missing")
  })
}

const tobel_divided =
  `{"year": 2027, "dissolved": ["Tobel"], "successors": {"Aarwil": 2, "Seedorf": 1}}`

fn run_listing(names: [Str], case: Str) -> CommandResult {
  listed = `"current_municipalities": ` + json.encode(names)
  run_command("", input: case.replace(`"mergers"`, listed + `, "mergers"`))
}

test "a new successor after the latest figures needs today's municipalities" with scenarios {
  name = each("Aarwill", "Oberried")
  with_tool(() => {
    expect run_edited(`"Aarwil": 2,`, "\"{name}\": 2,") == refusal(
      "{name} is a new successor in 2027, after the latest figures, so list today's "
        + "municipalities in current_municipalities"
    )
  })
}

test "the mergers have to lead to just the municipalities that are listed" with scenarios {
  today = ["Seedorf", "Aarwil", "Ried", "Goldküste"]
  with_tool(() => {
    expect run_listing(today, example()) == run_command("case.json")
    expect run_listing(today, example().replace(`"Aarwil": 2,`, `"Oberried": 2,`)) == refusal(
      "by the mergers, Oberried exists in 2027, but current_municipalities leaves it out"
    )
    expect run_listing(today, example().replace(",\n    {tobel_divided}", ""))
      == refusal("by the mergers, Tobel exists in 2027, but current_municipalities leaves it out")
    expect run_listing([], example())
      == refusal("by the mergers, Aarwil exists in 2027, but current_municipalities leaves it out")
    expect run_listing(today + ["Tobel"], example())
      == refusal("current_municipalities has Tobel, but by the mergers it doesn't exist in 2027")
    expect run_listing(today + ["Ried"], example())
      == refusal("Ried is listed twice in current_municipalities")
  })
}

test "a name from long ago may come back if it's listed" with scenarios {
  ried_divided =
    `{"year": 2027, "dissolved": ["Ried"], "successors": {"Oberried": 2, "Hinterried": 1}}`
  case = example().replace(tobel_divided, "{tobel_divided}, {ried_divided}")
  with_tool(() => {
    result = run_listing(["Seedorf", "Oberried", "Aarwil", "Hinterried", "Goldküste"], case)
    expect result.exit_code == 0 and result.stderr == ""
    expect result.stdout.ends_with("""
      Municipality  For 2023  For 2024  For 2025     Total  Due 2027  Due 2028  Due 2029
      Aarwil          35'780    35'782    35'783   107'345   107'345         0         0
      Goldküste        9'607     9'606     9'605    28'818    28'818         0         0
      Hinterried     -45'483   -45'484   -45'485  -136'452   -45'484   -45'484   -45'484
      Oberried       -90'965   -90'967   -90'969  -272'901   -90'967   -90'967   -90'967
      Seedorf          1'193     1'193     1'193     3'579     3'579         0         0
      (canton)        89'868    89'870    89'873   269'611    -3'291   136'451   136'451

      """)
  })
}

test "a new successor after the current year needs no list" with scenarios {
  to_come = `{"year": 2028, "dissolved": ["Ried", "Seedorf"], "successors": {"Seeried": 1}}`
  with_tool(() => {
    expect run_edited(tobel_divided, "{tobel_divided}, {to_come}") == run_command("case.json")
  })
}

test "a formula that doesn't give the past transfers is warned of" with scenarios {
  with_tool(() => {
    result = run_edited(`"payout_rate": 80`, `"payout_rate": 79`)
    expect result.exit_code == 0 and result.stderr.lines().size == 3
    expect result.stderr.starts_with("equalize: warning: the transfers of 2023 differ")
  })
}

fn passed_over(years: Str) -> Text {
  "equalize: warning: these years weren't rerun because no formula covers them, though the "
    + "earliest formula's window would have included a corrected tax year: {years}\n"
}

test "with only the newest law, every format warns of the years before it" with scenarios {
  var case = json.decode<Case>(example())
  case.formulas[0].from_year = 2026
  case.transfers.retain(past => past.year == 2026)
  input = json.encode(case)
  stderr = passed_over("2023, 2024, 2025")
  with_tool(() => {
    expect run_command("", input: input) == CommandResult {
      stdout: "No year that has been paid averages the corrected figures.\n\n"
        + "No year is reopened, so nothing is due.\n",
      stderr,
    }

    for format in ["details", "csv", "json"] {
      result = run_command("-f {format}", input: input)
      expect result.exit_code == 0 and result.stderr == stderr
    }
  })
}

test "the years before the first formula are warned of, and the others are rerun" with scenarios {
  with_tool(() => {
    expect run_edited(`2021, "revenue": 1742000`, `2019, "revenue": 1671200`) == CommandResult {
      stdout: """
        Threshold: CHF 10'000
        Year  Tax years  Largest difference  Unexplained  Decision
        2023  2019-2021             138'913            0  reopened

        Corrections in francs. A positive amount is received, and a negative one is paid.
        Municipality  For 2023     Total  Due 2027
        Aarwil          35'780    35'780    35'780
        Goldküste        9'607     9'607     9'607
        Ried          -136'448  -136'448  -136'448
        Seedorf          1'193     1'193     1'193
        (canton)        89'868    89'868    89'868

        """,
      stderr: passed_over("2021, 2022"),
    }
  })
}

test "the JSON has the years without a formula, even if there are none" with scenarios {
  early = example().replace(`2021, "revenue": 1742000`, `2019, "revenue": 1671200`)
  with_tool(() => {
    expect run_command("-f json", input: early).stdout
      .words()
      .list()
      .join("")
      .contains(`"years_without_formula":[2021,2022]`)
    expect run_command("case.json -f json").stdout.contains(`"years_without_formula": []`)
  })
}

const dorf_divided: [u8] = embed "../test/dorf.json"

test "a municipality with no residents in a year that's rerun is refused" with scenarios {
  with_tool(() => {
    expect run_command("", input: dorf_divided.utf8_lossy())
      == refusal("West has no residents in the window for 2026, so check the mergers' weights")
  })
}

test "a file that can't be read, or a wrong option, exits with 2" with scenarios {
  with_tool(() => {
    expect run_command("x")
      == CommandResult { exit_code: 2, stderr: "equalize: \"x\": no such file or folder\n" }
    expect run_command("case.json -f pdf").exit_code == 2
  })
}

test "a mistyped number gives a table or a refusal, and never a crash" (position: u16, typed: u8)
    with scenarios {
  var input = copy example_bytes
  digits = List.filled_by(input.size, at => at).filter(at => input[at].is_digit())
  input[digits[Int(position) % digits.size]] = "0123456789-.e "[Int(typed) % 14]
  with_tool(() => {
    result = run_command("", input: input.utf8_lossy())
    expect result.exit_code == if result.stdout.is_empty() { 1 } else { 0 }
  })
}

const first_record: [u8] = embed "../examples/settlement.json"

test "the record has what the run decided" with scenarios {
  with_tool(() => {
    expect run_command("case.json --format settlement")
      == CommandResult { stdout: first_record.utf8_lossy() }
  })
}
