// These tests run the real main on a simulated machine.
import server/scenarios { CommandResult, run_command }
import ./figures { Correction }
import ./fixtures { example_case, example_text, merger_of, record_of, with_record }
import ./phasing { Phasing }
import ./settlement { Settlement }
import ./reopening

fn with_tool(scene: fn()) {
  scenarios.run(main, autostart: false, files: [("case.json", example_text())], scene)
}

fn run_edited(before: Str, after: Str) -> CommandResult {
  run_command("", input: example_text().replace(before, after))
}

fn refusal(message: Str) -> CommandResult {
  CommandResult { exit_code: 1, stderr: "equalize: {message}\n" }
}

test "each format is printed, from a file or from standard input" with scenarios {
  outcome = equalization.correct(example_case())
  summary = report.summary(outcome)
  with_tool(() => {
    expect run_command("case.json") == CommandResult { stdout: summary }
    expect run_command("", input: example_text()) == CommandResult { stdout: summary }
    expect run_command("case.json -f details").stdout == summary + report.details(outcome)
    expect run_command("case.json --format csv").stdout == report.spreadsheet(outcome)
    expect json.decode<Outcome>(run_command("case.json -f json").stdout) == outcome
  })
}

test "a mistake in the case is named, and no table is printed" with scenarios {
  with_tool(() => {
    expect run_edited("canton_share", "canton_shar") == refusal(
      `"formulas[0]": line 13: canton_shar isn't allowed here. Did you mean canton_share?`
    )
    expect run_edited(`"contribution_above": 100`, `"contribution_above": 80`)
      == refusal(`"formulas[0]": payout_below is above contribution_above`)
    expect run_edited(`"Aarwil": 2,`, `"Seedorf": 2,`)
      == refusal(`"mergers[1].successors.*, line 6": appears twice`)
    expect run_edited(`"Oberried", "year"`, `"Ried", "year"`)
      == refusal("the corrections of 2021 name Ried, which didn't exist then")
    expect run_edited("-1593839", "-1593838")
      == refusal("the transfers of 2023 add up to 1 and not 0; what's paid in is negative")
    expect run_edited(`{"municipality": "Oberried", "year": 2021, "revenue": 1742000}`, "")
      == refusal(`"corrections": can't be empty`)
    expect run_edited(`"window_years": 3`, `"window_years": 4`)
      == refusal("the figures of 2018 are needed, but missing")
  })
}

const tobel_divided =
  `{"year": 2027, "dissolved": ["Tobel"], "successors": {"Aarwil": 2, "Seedorf": 1}}`

fn run_listing(names: [Str], case: Str) -> CommandResult {
  listed = `"current_municipalities": ` + json.encode(names)
  run_command("", input: case.replace(`"mergers"`, listed + `, "mergers"`))
}

test "a new successor after the latest figures needs today's municipalities" with scenarios {
  name = each("Aarwill", "Oberried")
  with_tool(() => {
    expect run_edited(`"Aarwil": 2,`, "\"{name}\": 2,") == refusal(
      "{name} is a new successor in 2027, after the latest figures, so list today's "
        + "municipalities in current_municipalities"
    )
  })
}

test "the mergers have to lead to just the municipalities that are listed" with scenarios {
  today = ["Seedorf", "Aarwil", "Ried", "Goldküste"]
  with_tool(() => {
    expect run_listing(today, example_text()) == run_command("case.json")
    expect run_listing(today, example_text().replace(`"Aarwil": 2,`, `"Oberried": 2,`)) == refusal(
      "by the mergers, Oberried exists in 2027, but current_municipalities leaves it out"
    )
    expect run_listing(today, example_text().replace(",\n    {tobel_divided}", ""))
      == refusal("by the mergers, Tobel exists in 2027, but current_municipalities leaves it out")
    expect run_listing([], example_text())
      == refusal("by the mergers, Aarwil exists in 2027, but current_municipalities leaves it out")
    expect run_listing(today + ["Tobel"], example_text())
      == refusal("current_municipalities has Tobel, but by the mergers it doesn't exist in 2027")
    expect run_listing(today + ["Ried"], example_text())
      == refusal("Ried is listed twice in current_municipalities")
  })
}

test "a name from long ago may come back if it's listed" with scenarios {
  ried_divided =
    `{"year": 2027, "dissolved": ["Ried"], "successors": {"Oberried": 2, "Hinterried": 1}}`
  case = example_text().replace(tobel_divided, "{tobel_divided}, {ried_divided}")
  with_tool(() => {
    result = run_listing(["Seedorf", "Oberried", "Aarwil", "Hinterried", "Goldküste"], case)
    expect result.exit_code == 0 and result.stderr == ""
    expect result.stdout.ends_with("""
      Municipality  For 2023  For 2024  For 2025     Total  Due 2027  Due 2028  Due 2029
      Aarwil          35'780    35'782    35'783   107'345   107'345         0         0
      Goldküste        9'607     9'606     9'605    28'818    28'818         0         0
      Hinterried     -45'483   -45'484   -45'485  -136'452   -45'484   -45'484   -45'484
      Oberried       -90'965   -90'967   -90'969  -272'901   -90'967   -90'967   -90'967
      Seedorf          1'193     1'193     1'193     3'579     3'579         0         0
      (canton)        89'868    89'870    89'873   269'611    -3'291   136'451   136'451

      """)
  })
}

test "a new successor after the current year needs no list" with scenarios {
  to_come = `{"year": 2028, "dissolved": ["Ried", "Seedorf"], "successors": {"Seeried": 1}}`
  with_tool(() => {
    expect run_edited(tobel_divided, "{tobel_divided}, {to_come}") == run_command("case.json")
  })
}

test "every format warns of a merger that pools its survivors' own amounts" with scenarios {
  input = example_text().replace(`["Tobel"]`, `["Tobel", "Aarwil", "Seedorf"]`)
  stderr = "equalize: warning: the merger of 2027 lists these successors as dissolved, so their "
    + "own amounts are pooled too: Aarwil, Seedorf\n"
  with_tool(() => {
    expect run_command("", input: input).stdout.ends_with("""
      Municipality  For 2023  For 2024  For 2025     Total  Due 2027  Due 2028  Due 2029
      Aarwil          24'649    24'650    24'651    73'950    73'950         0         0
      Goldküste        9'607     9'606     9'605    28'818    28'818         0         0
      Ried          -136'448  -136'451  -136'454  -409'353  -136'451  -136'451  -136'451
      Seedorf         12'324    12'325    12'325    36'974    36'974         0         0
      (canton)        89'868    89'870    89'873   269'611    -3'291   136'451   136'451

      """)
    for format in Format.all {
      result = run_command("-f {format}", input: input)
      expect result.exit_code == 0 and result.stderr == stderr
    }
  })
}

test "a formula that doesn't give the past transfers is warned of" with scenarios {
  with_tool(() => {
    result = run_edited(`"payout_rate": 80`, `"payout_rate": 79`)
    expect result.exit_code == 0 and result.stderr.lines().size == 3
    expect result.stderr.starts_with("equalize: warning: the transfers of 2023 differ")
  })
}

fn passed_over(years: Str) -> Text {
  "equalize: warning: these years weren't rerun because no formula covers them, though the "
    + "earliest formula's window would have included a corrected tax year: {years}\n"
}

test "with only the newest law, every format warns of the years before it" with scenarios {
  var case = example_case()
  case.formulas[0].from_year = 2026
  case.transfers.retain(past => past.year == 2026)
  input = json.encode(case)
  stderr = passed_over("2023, 2024, 2025")
  with_tool(() => {
    expect run_command("", input: input) == CommandResult {
      stdout: "No year that has been paid averages the corrected figures.\n\n"
        + "No year is reopened, so nothing is due.\n",
      stderr,
    }

    for format in ["details", "csv", "json"] {
      result = run_command("-f {format}", input: input)
      expect result.exit_code == 0 and result.stderr == stderr
    }
  })
}

test "the years before the first formula are warned of, and the others are rerun" with scenarios {
  with_tool(() => {
    expect run_edited(`2021, "revenue": 1742000`, `2019, "revenue": 1671200`) == CommandResult {
      stdout: """
        Threshold: CHF 10'000
        Year  Tax years  Largest difference  Unexplained  Decision
        2023  2019-2021             138'913            0  reopened

        Corrections in francs. A positive amount is received, and a negative one is paid.
        Municipality  For 2023     Total  Due 2027
        Aarwil          35'780    35'780    35'780
        Goldküste        9'607     9'607     9'607
        Ried          -136'448  -136'448  -136'448
        Seedorf          1'193     1'193     1'193
        (canton)        89'868    89'868    89'868

        """,
      stderr: passed_over("2021, 2022"),
    }
  })
}

test "the JSON has the years without a formula, even if there are none" with scenarios {
  early = example_text().replace(`2021, "revenue": 1742000`, `2019, "revenue": 1671200`)
  with_tool(() => {
    expect run_command("-f json", input: early).stdout
      .words()
      .list()
      .join("")
      .contains(`"years_without_formula":[2021,2022]`)
    expect run_command("case.json -f json").stdout.contains(`"years_without_formula": []`)
  })
}

const dorf_divided: [u8] = embed "../test/dorf.json"

test "a municipality with no residents in a year that's rerun is refused" with scenarios {
  with_tool(() => {
    expect run_command("", input: dorf_divided.utf8_lossy())
      == refusal("West has no residents in the window for 2026, so check the mergers' weights")
  })
}

test "a file that can't be read, or a wrong option, exits with 2" with scenarios {
  with_tool(() => {
    expect run_command("x")
      == CommandResult { exit_code: 2, stderr: "equalize: \"x\": no such file or folder\n" }
    expect run_command("case.json -f pdf").exit_code == 2
  })
}

test "a mistyped number gives a table or a refusal, and never a crash" (position: u16, typed: u8)
    with scenarios {
  var input = example_text().into_bytes()
  digits = List.filled_by(input.size, at => at).filter(at => input[at].is_digit())
  input[digits[Int(position) % digits.size]] = "0123456789-.e "[Int(typed) % 14]
  with_tool(() => {
    result = run_command("", input: input.utf8_lossy())
    expect result.exit_code == if result.stdout.is_empty() { 1 } else { 0 }
  })
}

const first_record: [u8] = embed "../examples/settlement.json"

test "the record has what the run decided" with scenarios {
  with_tool(() => {
    expect run_command("case.json --format settlement")
      == CommandResult { stdout: first_record.utf8_lossy() }
  })
}

// Returns the example a year later, with its record and no new corrections.
fn next_year() -> Case {
  Case {
    ..example_case(),
    current_year: 2028,
    settlements: [json.decode_strict<Settlement>(first_record)],
    corrections: [],
  }
}

fn run_case(case: Case, options: Str = "") -> CommandResult {
  run_command(options, input: json.encode(case))
}

const hinterried_corrected = Correction { municipality: "Hinterried", year: 2022, revenue: 700_100 }

test "a later correction starts from what was settled, and is phased around it" with scenarios {
  case = Case { ..next_year(), corrections: [hinterried_corrected] }
  with_tool(() => {
    expect run_case(case, "--format details") == CommandResult {
      stdout: """
        Threshold: CHF 10'000
        Year  Tax years  Largest difference  Unexplained  Decision
        2024  2020-2022              50'537            0  reopened
        2025  2021-2023              50'538            0  reopened
        2026  2022-2024              50'539            0  reopened

        Corrections in francs. A positive amount is received, and a negative one is paid.
        Municipality  For 2024  For 2025  For 2026     Total   Earlier  New 2028  Due 2028  Due 2029  Due 2030
        Aarwil          13'252    13'253    13'254    39'759         0    39'759    39'759         0         0
        Goldküste        3'557     3'557     3'557    10'671         0    10'671    10'671         0         0
        Ried           -50'537   -50'538   -50'539  -151'614  -272'902    -5'055  -141'506  -141'505  -141'505
        Seedorf            442       442       442     1'326         0     1'326     1'326         0         0
        (canton)        33'286    33'286    33'286    99'858   272'902   -46'701    89'750   141'505   141'505

        Rerun of 2024
        Municipality        Paid       Rerun  Difference
        Aarwil         2'220'248   2'232'617      12'369
        Goldküste     -2'279'712  -2'276'155       3'557
        Ried           1'116'413   1'065'876     -50'537
        Seedorf                0           0           0
        Tobel            512'959     514'284       1'325
        (canton)      -1'569'908  -1'536'622      33'286

        Rerun of 2025
        Municipality        Paid       Rerun  Difference
        Aarwil         2'306'390   2'318'759      12'369
        Goldküste     -2'379'480  -2'375'923       3'557
        Ried           1'148'635   1'098'097     -50'538
        Seedorf                0           0           0
        Tobel            517'610     518'936       1'326
        (canton)      -1'593'155  -1'559'869      33'286

        Rerun of 2026
        Municipality        Paid       Rerun  Difference
        Aarwil         2'313'731   2'326'102      12'371
        Goldküste     -2'429'973  -2'426'416       3'557
        Ried           1'302'200   1'251'661     -50'539
        Seedorf                0           0           0
        Tobel            523'245     524'570       1'325
        (canton)      -1'709'203  -1'675'917      33'286

        """,
    }
  })
}

test "with no new corrections, the table has what's still due after mergers" with scenarios {
  var case = next_year()
  case.mergers.push(merger_of(2028, ["Ried"], [("Aarwil", 2), ("Seedorf", 1)]))
  with_tool(() => {
    expect run_case(case) == CommandResult {
      stdout: """
        There are no new corrections.

        Corrections in francs. A positive amount is received, and a negative one is paid.
        Municipality  Total   Earlier  Due 2028  Due 2029
        Aarwil            0  -181'934   -90'967   -90'967
        Goldküste         0         0         0         0
        Seedorf           0   -90'968   -45'484   -45'484
        (canton)          0   272'902   136'451   136'451

        """,
    }

    expect run_case(case, "-f csv").stdout.contains("Municipality,Total,Earlier,Due 2028,Due 2029")
    printed = json.parse(run_case(case, "-f json").stdout)
    expect printed.at("earlier").at("municipalities").at("Seedorf").int() == -90_968
    expect run_case(Case { ..case, current_year: 2030 }).stdout
      == "There are no new corrections.\n\nNo year is reopened, so nothing is due.\n"
  })
}

test "a credit cancels the last installments first" with scenarios {
  corrections = [Correction { municipality: "Oberried", year: 2021, revenue: 1_472_000 }]
  with_tool(() => {
    expect run_case(Case { ..next_year(), corrections }) == CommandResult {
      stdout: """
        Threshold: CHF 10'000
        Year  Tax years  Largest difference  Unexplained  Decision
        2023  2019-2021              69'457            0  reopened
        2024  2020-2022              68'226            0  reopened
        2025  2021-2023              68'227            0  reopened

        Corrections in francs. A positive amount is received, and a negative one is paid.
        Municipality  For 2023  For 2024  For 2025     Total   Earlier  New 2028  Due 2028
        Aarwil         -17'890   -17'891   -17'892   -53'673         0   -53'673   -53'673
        Goldküste       -4'803    -4'803    -4'803   -14'409         0   -14'409   -14'409
        Ried            68'224    68'226    68'227   204'677  -272'902    68'226   -68'225
        Seedorf           -596      -596      -596    -1'788         0    -1'788    -1'788
        (canton)       -44'935   -44'936   -44'936  -134'807   272'902     1'644   138'095

        """,
    }
  })
}

test "two small corrections reopen a year together, and nothing is unexplained" with scenarios {
  var case = example_case()
  case.corrections = [Correction { ..hinterried_corrected, revenue: 525_100 }]
  case.settlements = [
    Settlement {
      year: 2026,
      corrections: [Correction { municipality: "Oberried", year: 2022, revenue: 1_217_300 }],
      reopened: [],
      unpaid_years: [2026],
      installments: [],
    },
  ]
  case.transfers[3] = json.decode<reopening.PastTransfers>(
    `{"year": 2026, "canton": -1705042, "municipalities": `
      + `{"Aarwil": 2315278, "Goldküste": -2429529, "Ried": 1295883, "Tobel": 523410}}`
  )
  with_tool(() => {
    expect run_case(case) == CommandResult {
      stdout: """
        Threshold: CHF 10'000
        Year  Tax years  Largest difference  Unexplained  Decision
        2024  2020-2022              12'634            0  reopened
        2025  2021-2023              12'635            0  reopened
        2026  2022-2024               6'317            0  stays closed

        Corrections in francs. A positive amount is received, and a negative one is paid.
        Municipality  For 2024  For 2025    Total  Earlier  New 2027  Due 2027
        Aarwil           3'314     3'313    6'627        0     6'627     6'627
        Goldküste          889       889    1'778        0     1'778     1'778
        Ried           -12'634   -12'635  -25'269        0   -25'269   -25'269
        Seedorf            110       110      220        0       220       220
        (canton)         8'321     8'323   16'644        0    16'644    16'644

        """,
    }
  })
}

test "the record has only the new installments, and no year without any" with scenarios {
  var case = Case { ..next_year(), corrections: [hinterried_corrected] }
  case.phasing.yearly_limit = :per_resident(130)
  record = `{"year":2028,`
    + `"corrections":[{"municipality":"Hinterried","year":2022,"revenue":700100}],`
    + `"reopened":[{"year":2024,"canton":33286,"municipalities":`
    + `{"Aarwil":12369,"Goldküste":3557,"Ried":-50537,"Tobel":1325}},`
    + `{"year":2025,"canton":33286,"municipalities":`
    + `{"Aarwil":12369,"Goldküste":3557,"Ried":-50538,"Tobel":1326}},`
    + `{"year":2026,"canton":33286,"municipalities":`
    + `{"Aarwil":12371,"Goldküste":3557,"Ried":-50539,"Tobel":1325}}],`
    + `"unpaid_years":[],`
    + `"installments":[{"year":2028,"canton":-51756,"municipalities":`
    + `{"Aarwil":39759,"Goldküste":10671,"Seedorf":1326}},`
    + `{"year":2030,"canton":75807,"municipalities":{"Ried":-75807}},`
    + `{"year":2031,"canton":75807,"municipalities":{"Ried":-75807}}]}`
  with_tool(() => {
    expect run_case(case, "-f settlement") == CommandResult { stdout: json.pretty(record) + "\n" }
  })
}

test "a settlement that's cut short or pasted twice is refused" with scenarios {
  var cut = next_year(), doubled = next_year()
  cut.settlements[0].installments.truncate(2)
  doubled.settlements.push(doubled.settlements[0])
  with_tool(() => {
    expect run_case(cut) == refusal(
      "the settlement of 2027 gives Ried installments that add up to -272902, but differences of "
        + "-409353"
    )
    expect run_case(doubled) == refusal("the settlement of 2027 repeats the one before it")
  })
}

const oberried_corrected = Correction { municipality: "Oberried", year: 2021, revenue: 1_742_000 }

test "a record that's pasted again after another is refused" with scenarios {
  tobel_corrected = Correction { municipality: "Tobel", year: 2020, revenue: 973_600 }
  var case = with_record(with_record(example_case(), next: [tobel_corrected]))
  case.settlements.push(case.settlements[0])
  with_tool(() => {
    expect run_case(case) == refusal(
      "the settlement of 2027 repeats an earlier one, and none between them gives a different "
        + "revenue for a municipality and tax year that they correct"
    )
  })
}

test "a second version of a record is refused, rounded or from a later year" with scenarios {
  var reprinted = example_case()
  (year, round_to) = each((2027, 1000), (2028, 1))
  reprinted.current_year = year
  reprinted.phasing.round_to = round_to
  var case = Case { ..next_year(), current_year: year }
  case.settlements.push(record_of(reprinted))
  with_tool(() => {
    expect run_case(case) == refusal("the settlement of {year} repeats the one before it")
  })
}

test "a repeat is refused after a settlement that only restated its revenue" with scenarios {
  seedorf_corrected = Correction { municipality: "Seedorf", year: 2024, revenue: 30_607_801 }
  restating = with_record(example_case(), next: [oberried_corrected, seedorf_corrected])
  var case = with_record(restating)
  case.settlements.push(case.settlements[0])
  with_tool(() => {
    expect run_case(case) == refusal(
      "the settlement of 2027 repeats an earlier one, and none between them gives a different "
        + "revenue for a municipality and tax year that they correct"
    )
  })
}

test "a correction can be undone and then made again" with scenarios {
  undone = Correction { ..oberried_corrected, revenue: 1_202_000 }
  undoing = with_record(example_case(), next: [undone])
  case = with_record(with_record(undoing, next: [oberried_corrected]))
  expect case.settlements[2] == case.settlements[0]
  with_tool(() => {
    expect run_case(case) == CommandResult {
      stdout: """
        There are no new corrections.

        Corrections in francs. A positive amount is received, and a negative one is paid.
        Municipality  Total   Earlier  Due 2027  Due 2028  Due 2029
        Aarwil            0   107'345   107'345         0         0
        Goldküste         0    28'818    28'818         0         0
        Ried              0  -409'353  -136'451  -136'451  -136'451
        Seedorf           0     3'579     3'579         0         0
        (canton)          0   269'611    -3'291   136'451   136'451

        """,
    }
  })
}

test "a record that would be refused as a repeat isn't printed" with scenarios {
  var case = example_case()
  case.phasing.max_years = 1
  case.settlements = [record_of(case)]

  // With these transfers, the same differences come out again.
  for i, entry in case.settlements[0].reopened {
    case.transfers[i].canton -= entry.canton
    for name, amount in entry.municipalities { case.transfers[i].municipalities[name] -= amount }
  }

  with_tool(() => {
    expect run_case(case).exit_code == 0
    expect run_case(case, "-f settlement") == refusal(
      "this run's record couldn't be added to the case: the settlement of 2027 repeats the one "
        + "before it"
    )
  })
}

test "a second run in a year shows what's new beside what's due" with scenarios {
  corrections = [Correction { municipality: "Ried", year: 2024, revenue: 1_895_100 }]
  with_tool(() => {
    expect run_case(with_record(example_case(), next: corrections)) == CommandResult {
      stdout: """
        Threshold: CHF 10'000
        Year  Tax years  Largest difference  Unexplained  Decision
        2026  2022-2024              25'269            0  reopened
        Not paid yet, so use the corrected figures for: 2027, 2028

        Corrections in francs. A positive amount is received, and a negative one is paid.
        Municipality  For 2026    Total   Earlier  New 2027  Due 2027  Due 2028  Due 2029
        Aarwil           6'626    6'626   107'345     6'626   113'971         0         0
        Goldküste        1'778    1'778    28'818     1'778    30'596         0         0
        Ried           -25'269  -25'269  -409'353    -8'423  -144'874  -144'874  -144'874
        Seedorf            221      221     3'579       221     3'800         0         0
        (canton)        16'644   16'644   269'611      -202    -3'493   144'874   144'874

        """,
    }
  })
}

fn mismatch(year: Int, francs: Str, ending: Str) -> Text {
  "equalize: warning: the transfers of {year}, with any settled differences, differ by up to "
    + "CHF {francs} from the formula on the figures that they should go by{ending}\n"
}

const remedies = "; take out a wrong settlement, or supply the correction again to rerun the year"

const aarwil_corrected = Correction { municipality: "Aarwil", year: 2021, revenue: 11_718_900 }

// Two runs start from the same case, and both charge what its first settlement left closed.
fn side_by_side() -> Case {
  left_closed = Correction { ..oberried_corrected, revenue: 1_237_000 }
  tobel_corrected = Correction { municipality: "Tobel", year: 2021, revenue: 1_001_100 }
  start = Case { ..example_case(), corrections: [left_closed] }
  var case = with_record(with_record(start, next: [tobel_corrected]))
  case.settlements.push(record_of(with_record(start, next: [aarwil_corrected])))
  case
}

const charged_twice = [(2023, "9'003"), (2024, "8'844"), (2025, "8'844")]

test "every format warns of what two runs side by side both charged" with scenarios {
  case = side_by_side()
  stderr = charged_twice.map(((year, francs)) => mismatch(year, francs, remedies)).join("")
  with_tool(() => {
    expect run_case(case) == CommandResult {
      stdout: """
        There are no new corrections.

        Corrections in francs. A positive amount is received, and a negative one is paid.
        Municipality  Total  Earlier  Due 2027
        Aarwil            0  -79'660   -79'660
        Goldküste         0   14'408    14'408
        Ried              0  -44'676   -44'676
        Seedorf           0  -24'879   -24'879
        (canton)          0  134'807   134'807

        """,
      stderr,
    }

    for format in Format.all {
      result = run_case(case, "-f {format}")
      expect result.exit_code == 0 and result.stderr == stderr
    }
  })
}

test "a year that's rerun too has one warning, and its figures aren't uncorrected" with scenarios {
  case = Case { ..side_by_side(), corrections: [aarwil_corrected] }
  included = ", which is included in that year's differences"
  with_tool(() => {
    expect run_case(case).stderr
      == charged_twice.map(((year, francs)) => mismatch(year, francs, included)).join("")
  })
}

test "either remedy ends the warnings, though a rerun has to reach the threshold" with scenarios {
  var taken_out = side_by_side(), rerun = side_by_side()
  taken_out.settlements.truncate(2)
  rerun.threshold.francs = 1
  with_tool(() => {
    expect run_case(taken_out).stderr == ""
    for start in [taken_out, rerun] {
      case = with_record(Case { ..start, corrections: [aarwil_corrected] })
      expect run_case(case).stderr == ""
      expect equalization.correct(case).earlier.amount("Ried") == -18_144
    }
  })
}

// In 2026, before that year's transfers, Ried's revenue is corrected. They go by the old one.
fn paid_on_old_figures() -> Case {
  var run = Case { ..example_case(), current_year: 2026 }
  run.corrections = [Correction { municipality: "Ried", year: 2024, revenue: 2_795_100 }]
  run.transfers.truncate(3)
  Case { ..example_case(), settlements: [record_of(run)], corrections: [] }
}

test "a year that was listed as not paid yet is checked once it's paid" with scenarios {
  with_tool(() => {
    expect run_case(paid_on_old_figures()) == CommandResult {
      stdout: "There are no new corrections.\n\nNo year is reopened, so nothing is due.\n",
      stderr: mismatch(2026, "252'695", remedies),
    }
  })
}

// Returns the example with a `round_to`, which is written as given.
fn with_round_to(value: Str, limit: Str = `"per_resident": 150`) -> Text {
  example_text()
    .replace(`"max_years": 5`, `"max_years": 5, "round_to": ` + value)
    .replace(`"per_resident": 150`, limit)
}

test "a repayment is rounded, and the canton's row follows" with scenarios {
  with_tool(() => {
    expect run_command("", input: with_round_to("1000")) == CommandResult {
      stdout: """
        Threshold: CHF 10'000
        Year  Tax years  Largest difference  Unexplained  Decision
        2023  2019-2021             138'913            0  reopened
        2024  2020-2022             136'451            0  reopened
        2025  2021-2023             136'454            0  reopened

        Corrections in francs. A positive amount is received, and a negative one is paid.
        Municipality  For 2023  For 2024  For 2025     Total  Due 2027  Due 2028  Due 2029
        Aarwil          35'780    35'782    35'783   107'345   107'345         0         0
        Goldküste        9'607     9'606     9'605    28'818    28'818         0         0
        Ried          -136'448  -136'451  -136'454  -409'353  -137'000  -137'000  -135'353
        Seedorf          1'193     1'193     1'193     3'579     3'579         0         0
        (canton)        89'868    89'870    89'873   269'611    -2'742   137'000   135'353

        """,
    }
  })
}

test "a multiple stays as it is, and so does a repayment in one year" with scenarios {
  with_tool(() => {
    expect run_command("", input: with_round_to("2", `"per_municipality": 110000`)).stdout
      .ends_with("""
        Municipality  For 2023  For 2024  For 2025     Total  Due 2027  Due 2028  Due 2029  Due 2030
        Aarwil          35'780    35'782    35'783   107'345   107'345         0         0         0
        Goldküste        9'607     9'606     9'605    28'818    28'818         0         0         0
        Ried          -136'448  -136'451  -136'454  -409'353  -102'340  -102'338  -102'338  -102'337
        Seedorf          1'193     1'193     1'193     3'579     3'579         0         0         0
        (canton)        89'868    89'870    89'873   269'611   -37'402   102'338   102'338   102'337

        """)
    expect run_command("", input: with_round_to("1000", `"per_municipality": 500000`)).stdout
      .ends_with("""
        Municipality  For 2023  For 2024  For 2025     Total  Due 2027
        Aarwil          35'780    35'782    35'783   107'345   107'345
        Goldküste        9'607     9'606     9'605    28'818    28'818
        Ried          -136'448  -136'451  -136'454  -409'353  -409'353
        Seedorf          1'193     1'193     1'193     3'579     3'579
        (canton)        89'868    89'870    89'873   269'611   269'611

        """)
  })
}

test "rounding doesn't take Ried over its limit of 147'000" with scenarios {
  input = with_round_to(each("50000", "1000000"))
  with_tool(() => {
    expect run_command("", input: input).stdout
      .lines()
      .has("Ried          -136'448  -136'451  -136'454  -409'353  -147'000  -147'000  -115'353")
  })
}

test "a repayment isn't rounded if the term has too little room for it" with scenarios {
  input = with_round_to("250000", each(`"per_municipality": 81870`, `"per_municipality": 0`))
  with_tool(() => {
    expect run_command("", input: input).stdout.ends_with("""
      Municipality  For 2023  For 2024  For 2025     Total  Due 2027  Due 2028  Due 2029  Due 2030  Due 2031
      Aarwil          35'780    35'782    35'783   107'345   107'345         0         0         0         0
      Goldküste        9'607     9'606     9'605    28'818    28'818         0         0         0         0
      Ried          -136'448  -136'451  -136'454  -409'353   -81'871   -81'871   -81'871   -81'870   -81'870
      Seedorf          1'193     1'193     1'193     3'579     3'579         0         0         0         0
      (canton)        89'868    89'870    89'873   269'611   -57'871    81'871    81'871    81'870    81'870

      """)
  })
}

test "the record has the rounded installments" with scenarios {
  var record = json.decode<Settlement>(first_record)
  for i, (ried, canton) in [(-140_000, 258), (-140_000, 140_000), (-129_353, 129_353)] {
    record.installments[i].municipalities["Ried"] = ried
    record.installments[i].canton = canton
  }

  with_tool(() => {
    expect run_command("-f settlement", input: with_round_to("10000"))
      == CommandResult { stdout: json.pretty(json.encode(record)) + "\n" }
  })
}

test "earlier installments aren't rounded" with scenarios {
  case = Case {
    ..next_year(),
    corrections: [Correction { ..hinterried_corrected, revenue: 790_100 }],
    phasing: Phasing { yearly_limit: :per_resident(200), max_years: 5, round_to: 500 },
  }

  with_tool(() => {
    expect run_case(case) == CommandResult {
      stdout: """
        Threshold: CHF 10'000
        Year  Tax years  Largest difference  Unexplained  Decision
        2024  2020-2022              73'279            0  reopened
        2025  2021-2023              73'281            0  reopened
        2026  2022-2024              73'281            0  reopened

        Corrections in francs. A positive amount is received, and a negative one is paid.
        Municipality  For 2024  For 2025  For 2026     Total   Earlier  New 2028  Due 2028  Due 2029  Due 2030
        Aarwil          19'216    19'216    19'218    57'650         0    57'650    57'650         0         0
        Goldküste        5'158     5'158     5'158    15'474         0    15'474    15'474         0         0
        Ried           -73'279   -73'281   -73'281  -219'841  -272'902   -28'000  -164'451  -164'451  -163'841
        Seedorf            641       641       640     1'922         0     1'922     1'922         0         0
        (canton)        48'264    48'266    48'265   144'795   272'902   -47'046    89'405   164'451   163'841

        """,
    }
  })
}

test "round_to is whole francs up to a million, and 1 changes nothing" with scenarios {
  with_tool(() => {
    for format in Format.all {
      expect run_command("-f {format}", input: with_round_to("1"))
        == run_command("case.json -f {format}")
    }

    for value in ["0", "-1000", "1000001"] {
      expect run_command("", input: with_round_to(value))
        == refusal(`"phasing.round_to": must be 1 to 1000000`)
    }

    for value in ["0.5", `"1000"`, "null", "99999999999999999999"] {
      result = run_command("", input: with_round_to(value))
      expect result.exit_code == 1 and result.stdout == ""
      expect result.stderr.starts_with(`equalize: "phasing.round_to": `)
    }
  })
}
