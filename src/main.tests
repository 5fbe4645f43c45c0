// These tests run the real main on a simulated machine.
import server/scenarios { CommandResult, run_command }

const example_bytes: [u8] = embed "../examples/canton.json"

fn example() -> Text { example_bytes.utf8_lossy() }

fn with_tool(scene: fn()) {
  scenarios.run(main, autostart: false, files: [("case.json", example())], scene)
}

fn run_edited(before: Str, after: Str) -> CommandResult {
  run_command("", input: example().replace(before, after))
}

fn refusal(message: Str) -> CommandResult {
  CommandResult { exit_code: 1, stderr: "equalize: {message}\n" }
}

test "each format is printed, from a file or from standard input" with scenarios {
  outcome = equalization.correct(json.decode<Case>(example()))
  summary = report.summary(outcome)
  with_tool(() => {
    expect run_command("case.json") == CommandResult { stdout: summary }
    expect run_command("", input: example()) == CommandResult { stdout: summary }
    expect run_command("case.json -f details").stdout == summary + report.details(outcome)
    expect run_command("case.json --format csv").stdout == report.spreadsheet(outcome)
    expect json.decode<Outcome>(run_command("case.json -f json").stdout) == outcome
  })
}

test "a mistake in the case is named, and no table is printed" with scenarios {
  with_tool(() => {
    expect run_edited("canton_share", "canton_shar") == refusal(
      `"formulas[0]": line 13: canton_shar isn't allowed here. Did you mean canton_share?`
    )
    expect run_edited(`"contribution_above": 100`, `"contribution_above": 80`)
      == refusal(`"formulas[0]": payout_below is above contribution_above`)
    expect run_edited(`"Aarwil": 2,`, `"Seedorf": 2,`)
      == refusal(`"mergers[1].successors.*, line 6": appears twice`)
    expect run_edited(`"Oberried", "year"`, `"Ried", "year"`)
      == refusal("the corrections of 2021 name Ried, which didn't exist then")
    expect run_edited("-1593839", "-1593838")
      == refusal("the transfers of 2023 add up to 1 and not 0; what's paid in is negative")
    expect run_edited(`"window_years": 3`, `"window_years": 4`)
      == refusal("the figures of 2018 are needed, but missing")
  })
}

test "a formula that doesn't give the past transfers is warned of" with scenarios {
  with_tool(() => {
    result = run_edited(`"payout_rate": 80`, `"payout_rate": 79`)
    expect result.exit_code == 0 and result.stderr.lines().size == 3
    expect result.stderr.starts_with("equalize: warning: the transfers of 2023 differ")
  })
}

test "a file that can't be read, or a wrong option, exits with 2" with scenarios {
  with_tool(() => {
    expect run_command("x")
      == CommandResult { exit_code: 2, stderr: "equalize: \"x\": no such file or folder\n" }
    expect run_command("case.json -f pdf").exit_code == 2
  })
}

test "a mistyped number gives a table or a refusal, and never a crash" (position: u16, typed: u8)
    with scenarios {
  var input = copy example_bytes
  digits = List.filled_by(input.size, at => at).filter(at => input[at].is_digit())
  input[digits[Int(position) % digits.size]] = "0123456789-.e "[Int(typed) % 14]
  with_tool(() => {
    result = run_command("", input: input.utf8_lossy())
    expect result.exit_code == if result.stdout.is_empty() { 1 } else { 0 }
  })
}
