// Mergers, and the list of today's municipalities.
import json
import server/scenarios { CommandResult, run_command }
import ../fixtures { dorf_divided, example_text }
import ../main { formats, refusal, run_edited, with_tool }

const tobel_divided =
  `{"year": 2027, "dissolved": ["Tobel"], "successors": {"Aarwil": 2, "Seedorf": 1}}`

fn run_listing(names: [Str], case: Str) -> CommandResult {
  listed = `"current_municipalities": ` + json.encode(names)
  run_command("", input: case.replace(`"mergers"`, listed + `, "mergers"`))
}

test "a new successor after the latest figures needs today's municipalities" with scenarios {
  name = each("Aarwill", "Oberried")
  with_tool(() => {
    expect run_edited(`"Aarwil": 2,`, "\"{name}\": 2,") == refusal(
      "{name} is a new successor in 2027, after the latest figures, so list today's "
        + "municipalities in current_municipalities"
    )
  })
}

test "the mergers have to lead to just the municipalities that are listed" with scenarios {
  today = ["Seedorf", "Aarwil", "Ried", "Goldküste"]
  with_tool(() => {
    expect run_listing(today, example_text()) == run_command("case.json")
    expect run_listing(today, example_text().replace(`"Aarwil": 2,`, `"Oberried": 2,`)) == refusal(
      "by the mergers, Oberried exists in 2027, but current_municipalities leaves it out"
    )
    expect run_listing(today, example_text().replace(",\n    {tobel_divided}", ""))
      == refusal("by the mergers, Tobel exists in 2027, but current_municipalities leaves it out")
    expect run_listing([], example_text())
      == refusal("by the mergers, Aarwil exists in 2027, but current_municipalities leaves it out")
    expect run_listing(today + ["Tobel"], example_text())
      == refusal("current_municipalities has Tobel, but by the mergers it doesn't exist in 2027")
    expect run_listing(today + ["Ried"], example_text())
      == refusal("Ried is listed twice in current_municipalities")
  })
}

test "a name from long ago may come back if it's listed" with scenarios {
  ried_divided =
    `{"year": 2027, "dissolved": ["Ried"], "successors": {"Oberried": 2, "Hinterried": 1}}`
  case = example_text().replace(tobel_divided, "{tobel_divided}, {ried_divided}")
  with_tool(() => {
    result = run_listing(["Seedorf", "Oberried", "Aarwil", "Hinterried", "Goldküste"], case)
    expect result.exit_code == 0 and result.stderr == ""
    expect result.stdout.ends_with("""
      Municipality  For 2023  For 2024  For 2025     Total  Due 2027  Due 2028  Due 2029
      Aarwil          35'780    35'782    35'783   107'345   107'345         0         0
      Goldküste        9'607     9'606     9'605    28'818    28'818         0         0
      Hinterried     -45'483   -45'484   -45'485  -136'452   -45'484   -45'484   -45'484
      Oberried       -90'965   -90'967   -90'969  -272'901   -90'967   -90'967   -90'967
      Seedorf          1'193     1'193     1'193     3'579     3'579         0         0
      (canton)        89'868    89'870    89'873   269'611    -3'291   136'451   136'451

      """)
  })
}

test "a new successor after the current year needs no list" with scenarios {
  to_come = `{"year": 2028, "dissolved": ["Ried", "Seedorf"], "successors": {"Seeried": 1}}`
  with_tool(() => {
    expect run_edited(tobel_divided, "{tobel_divided}, {to_come}") == run_command("case.json")
  })
}

test "transfers have to use the names of their own year" with scenarios {
  with_tool(() => {
    expect run_edited(`"Ried": 1252864, "Tobel": 509381`, `"Tobel": 509381, "Oberried": 1252864`)
      == refusal("the transfers of 2024 name Oberried, which didn't exist then")
  })
}

test "every format warns of a merger that pools its survivors' own amounts" with scenarios {
  input = example_text().replace(`["Tobel"]`, `["Tobel", "Aarwil", "Seedorf"]`)
  stderr = "equalize: warning: the merger of 2027 lists these successors as dissolved, so their "
    + "own amounts are pooled too: Aarwil, Seedorf\n"
  with_tool(() => {
    expect run_command("", input: input).stdout.ends_with("""
      Municipality  For 2023  For 2024  For 2025     Total  Due 2027  Due 2028  Due 2029
      Aarwil          24'649    24'650    24'651    73'950    73'950         0         0
      Goldküste        9'607     9'606     9'605    28'818    28'818         0         0
      Ried          -136'448  -136'451  -136'454  -409'353  -136'451  -136'451  -136'451
      Seedorf         12'324    12'325    12'325    36'974    36'974         0         0
      (canton)        89'868    89'870    89'873   269'611    -3'291   136'451   136'451

      """)
    for format in formats() {
      result = run_command("-f {format}", input: input)
      expect result.exit_code == 0 and result.stderr == stderr
    }
  })
}

test "a municipality with no residents in a year that's rerun is refused" with scenarios {
  with_tool(() => {
    expect run_command("", input: dorf_divided.utf8_lossy())
      == refusal("West has no residents in the window for 2026, so check the mergers' weights")
  })
}
