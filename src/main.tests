// These tests run the real main on a simulated machine. Those in command/ do too, a topic to a
// file, with the helpers that are here.
import server/scenarios { CommandResult, run_command }
import ./fixtures { example_case, example_text }

// The machine has the example as case.json.
pub fn with_tool(scene: fn()) {
  scenarios.run(main, autostart: false, files: [("case.json", example_text())], scene)
}

pub fn formats() -> List<Text> { Format.all.map(format => Text(format.name)) }

pub fn run_case(case: Case, options: Str = "") -> CommandResult {
  run_command(options, input: json.encode(case))
}

// Runs the example with some of its text replaced.
pub fn run_edited(before: Str, after: Str) -> CommandResult {
  run_command("", input: example_text().replace(before, after))
}

pub fn refusal(message: Str) -> CommandResult {
  CommandResult { exit_code: 1, stderr: "equalize: {message}\n" }
}

test "each format is printed, from a file or from standard input" with scenarios {
  outcome = equalization.correct(example_case())
  summary = report.summary(outcome)
  with_tool(() => {
    expect run_command("case.json") == CommandResult { stdout: summary }
    expect run_command("", input: example_text()) == CommandResult { stdout: summary }
    expect run_command("case.json -f details").stdout == summary + report.details(outcome)
    expect run_command("case.json --format csv").stdout == report.spreadsheet(outcome)
    expect json.decode<Outcome>(run_command("case.json -f json").stdout) == outcome
  })
}

test "a year that just reaches the threshold is reopened, beside one that doesn't" with scenarios {
  with_tool(() => {
    expect run_edited(`"largest_difference", "francs": 10000`, `"total_moved", "francs": 136454`)
      == CommandResult {
        stdout: """
          Threshold: CHF 136'454
          Year  Tax years  Total moved  Unexplained  Decision
          2023  2019-2021      138'913            0  reopened
          2024  2020-2022      136'451            0  stays closed
          2025  2021-2023      136'454            0  reopened

          Corrections in francs. A positive amount is received, and a negative one is paid.
          Municipality  For 2023  For 2025     Total  Due 2027  Due 2028
          Aarwil          35'780    35'783    71'563    71'563         0
          Goldküste        9'607     9'605    19'212    19'212         0
          Ried          -136'448  -136'454  -272'902  -136'451  -136'451
          Seedorf          1'193     1'193     2'386     2'386         0
          (canton)        89'868    89'873   179'741    43'290   136'451

          """,
      }
  })
}

test "a mistake in the case is named, and no table is printed" with scenarios {
  with_tool(() => {
    expect run_edited("canton_share", "canton_shar") == refusal(
      `"formulas[0]": line 13: canton_shar isn't allowed here. Did you mean canton_share?`
    )
    expect run_edited(`"contribution_above": 100`, `"contribution_above": 80`)
      == refusal(`"formulas[0]": payout_below is above contribution_above`)
    expect run_edited(`"Aarwil": 2,`, `"Seedorf": 2,`)
      == refusal(`"mergers[1].successors.*, line 6": appears twice`)
    expect run_edited(`"Oberried", "year"`, `"Ried", "year"`)
      == refusal("the corrections of 2021 name Ried, which didn't exist then")
    expect run_edited("-1593839", "-1593838")
      == refusal("the transfers of 2023 add up to 1 and not 0; what's paid in is negative")
    expect run_edited(`{"municipality": "Oberried", "year": 2021, "revenue": 1742000}`, "")
      == refusal(`"corrections": can't be empty`)
    expect run_edited(`"window_years": 3`, `"window_years": 4`)
      == refusal("the figures of 2018 are needed, but missing")
  })
}

test "a file that can't be read, or a wrong option, exits with 2" with scenarios {
  with_tool(() => {
    expect run_command("x")
      == CommandResult { exit_code: 2, stderr: "equalize: \"x\": no such file or folder\n" }
    expect run_command("case.json -f pdf").exit_code == 2
  })
}

test "a mistyped number gives a table or a refusal, and never a crash" (position: u16, typed: u8)
    with scenarios {
  var input = example_text().into_bytes()
  digits = List.filled_by(input.size, at => at).filter(at => input[at].is_digit())
  input[digits[Int(position) % digits.size]] = "0123456789-.e "[Int(typed) % 14]
  with_tool(() => {
    result = run_command("", input: input.utf8_lossy())
    expect result.exit_code == if result.stdout.is_empty() { 1 } else { 0 }
  })
}
