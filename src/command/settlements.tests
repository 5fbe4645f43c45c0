// Printing a record, and running a case that has some.
import json
import server/scenarios { CommandResult, run_command }
import ../equalization { Case }
import ../figures { Correction }
import ../fixtures {
  example_case, example_record, hinterried_corrected, merger_of, next_year, with_record,
}
import ../main { run_case, with_tool }
import ../reopening { PastTransfers }
import ../settlement { Settlement }

test "the record has what the run decided" with scenarios {
  with_tool(() => {
    expect run_command("case.json --format settlement")
      == CommandResult { stdout: example_record.utf8_lossy() }
  })
}

test "a later correction starts from what was settled, and is phased around it" with scenarios {
  case = Case { ..next_year(), corrections: [hinterried_corrected] }
  with_tool(() => {
    expect run_case(case, "--format details") == CommandResult {
      stdout: """
        Threshold: CHF 10'000
        Year  Tax years  Largest difference  Unexplained  Decision
        2024  2020-2022              50'537            0  reopened
        2025  2021-2023              50'538            0  reopened
        2026  2022-2024              50'539            0  reopened

        Corrections in francs. A positive amount is received, and a negative one is paid.
        Municipality  For 2024  For 2025  For 2026     Total   Earlier  New 2028  Due 2028  Due 2029  Due 2030
        Aarwil          13'252    13'253    13'254    39'759         0    39'759    39'759         0         0
        Goldküste        3'557     3'557     3'557    10'671         0    10'671    10'671         0         0
        Ried           -50'537   -50'538   -50'539  -151'614  -272'902    -5'055  -141'506  -141'505  -141'505
        Seedorf            442       442       442     1'326         0     1'326     1'326         0         0
        (canton)        33'286    33'286    33'286    99'858   272'902   -46'701    89'750   141'505   141'505

        Rerun of 2024
        Municipality        Paid       Rerun  Difference
        Aarwil         2'220'248   2'232'617      12'369
        Goldküste     -2'279'712  -2'276'155       3'557
        Ried           1'116'413   1'065'876     -50'537
        Seedorf                0           0           0
        Tobel            512'959     514'284       1'325
        (canton)      -1'569'908  -1'536'622      33'286

        Rerun of 2025
        Municipality        Paid       Rerun  Difference
        Aarwil         2'306'390   2'318'759      12'369
        Goldküste     -2'379'480  -2'375'923       3'557
        Ried           1'148'635   1'098'097     -50'538
        Seedorf                0           0           0
        Tobel            517'610     518'936       1'326
        (canton)      -1'593'155  -1'559'869      33'286

        Rerun of 2026
        Municipality        Paid       Rerun  Difference
        Aarwil         2'313'731   2'326'102      12'371
        Goldküste     -2'429'973  -2'426'416       3'557
        Ried           1'302'200   1'251'661     -50'539
        Seedorf                0           0           0
        Tobel            523'245     524'570       1'325
        (canton)      -1'709'203  -1'675'917      33'286

        """,
    }
  })
}

test "with no new corrections, the table has what's still due after mergers" with scenarios {
  var case = next_year()
  case.mergers.push(merger_of(2028, ["Ried"], [("Aarwil", 2), ("Seedorf", 1)]))
  with_tool(() => {
    expect run_case(case) == CommandResult {
      stdout: """
        There are no new corrections.

        Corrections in francs. A positive amount is received, and a negative one is paid.
        Municipality  Total   Earlier  Due 2028  Due 2029
        Aarwil            0  -181'934   -90'967   -90'967
        Goldküste         0         0         0         0
        Seedorf           0   -90'968   -45'484   -45'484
        (canton)          0   272'902   136'451   136'451

        """,
    }

    expect run_case(case, "-f csv").stdout.contains("Municipality,Total,Earlier,Due 2028,Due 2029")
    printed = json.parse(run_case(case, "-f json").stdout)
    expect printed.at("earlier").at("municipalities").at("Seedorf").int() == -90_968
    expect run_case(Case { ..case, current_year: 2030 }).stdout
      == "There are no new corrections.\n\nNo year is reopened, so nothing is due.\n"
  })
}

test "a credit cancels the last installments first" with scenarios {
  corrections = [Correction { municipality: "Oberried", year: 2021, revenue: 1_472_000 }]
  with_tool(() => {
    expect run_case(Case { ..next_year(), corrections }) == CommandResult {
      stdout: """
        Threshold: CHF 10'000
        Year  Tax years  Largest difference  Unexplained  Decision
        2023  2019-2021              69'457            0  reopened
        2024  2020-2022              68'226            0  reopened
        2025  2021-2023              68'227            0  reopened

        Corrections in francs. A positive amount is received, and a negative one is paid.
        Municipality  For 2023  For 2024  For 2025     Total   Earlier  New 2028  Due 2028
        Aarwil         -17'890   -17'891   -17'892   -53'673         0   -53'673   -53'673
        Goldküste       -4'803    -4'803    -4'803   -14'409         0   -14'409   -14'409
        Ried            68'224    68'226    68'227   204'677  -272'902    68'226   -68'225
        Seedorf           -596      -596      -596    -1'788         0    -1'788    -1'788
        (canton)       -44'935   -44'936   -44'936  -134'807   272'902     1'644   138'095

        """,
    }
  })
}

test "two small corrections reopen a year together, and nothing is unexplained" with scenarios {
  var case = example_case()
  case.corrections = [Correction { ..hinterried_corrected, revenue: 525_100 }]
  case.settlements = [
    Settlement {
      year: 2026,
      corrections: [Correction { municipality: "Oberried", year: 2022, revenue: 1_217_300 }],
      reopened: [],
      unpaid_years: [2026],
      installments: [],
    },
  ]
  case.transfers[3] = json.decode<PastTransfers>(
    `{"year": 2026, "canton": -1705042, "municipalities": `
      + `{"Aarwil": 2315278, "Goldküste": -2429529, "Ried": 1295883, "Tobel": 523410}}`
  )
  with_tool(() => {
    expect run_case(case) == CommandResult {
      stdout: """
        Threshold: CHF 10'000
        Year  Tax years  Largest difference  Unexplained  Decision
        2024  2020-2022              12'634            0  reopened
        2025  2021-2023              12'635            0  reopened
        2026  2022-2024               6'317            0  stays closed

        Corrections in francs. A positive amount is received, and a negative one is paid.
        Municipality  For 2024  For 2025    Total  Earlier  New 2027  Due 2027
        Aarwil           3'314     3'313    6'627        0     6'627     6'627
        Goldküste          889       889    1'778        0     1'778     1'778
        Ried           -12'634   -12'635  -25'269        0   -25'269   -25'269
        Seedorf            110       110      220        0       220       220
        (canton)         8'321     8'323   16'644        0    16'644    16'644

        """,
    }
  })
}

test "the record has only the new installments, and no year without any" with scenarios {
  var case = Case { ..next_year(), corrections: [hinterried_corrected] }
  case.phasing.yearly_limit = :per_resident(130)
  record = `{"year":2028,`
    + `"corrections":[{"municipality":"Hinterried","year":2022,"revenue":700100}],`
    + `"reopened":[{"year":2024,"canton":33286,"municipalities":`
    + `{"Aarwil":12369,"Goldküste":3557,"Ried":-50537,"Tobel":1325}},`
    + `{"year":2025,"canton":33286,"municipalities":`
    + `{"Aarwil":12369,"Goldküste":3557,"Ried":-50538,"Tobel":1326}},`
    + `{"year":2026,"canton":33286,"municipalities":`
    + `{"Aarwil":12371,"Goldküste":3557,"Ried":-50539,"Tobel":1325}}],`
    + `"unpaid_years":[],`
    + `"installments":[{"year":2028,"canton":-51756,"municipalities":`
    + `{"Aarwil":39759,"Goldküste":10671,"Seedorf":1326}},`
    + `{"year":2030,"canton":75807,"municipalities":{"Ried":-75807}},`
    + `{"year":2031,"canton":75807,"municipalities":{"Ried":-75807}}]}`
  with_tool(() => {
    expect run_case(case, "-f settlement") == CommandResult { stdout: json.pretty(record) + "\n" }
  })
}

test "a second run in a year shows what's new beside what's due" with scenarios {
  corrections = [Correction { municipality: "Ried", year: 2024, revenue: 1_895_100 }]
  with_tool(() => {
    expect run_case(with_record(example_case(), next: corrections)) == CommandResult {
      stdout: """
        Threshold: CHF 10'000
        Year  Tax years  Largest difference  Unexplained  Decision
        2026  2022-2024              25'269            0  reopened
        Not paid yet, so use the corrected figures for: 2027, 2028

        Corrections in francs. A positive amount is received, and a negative one is paid.
        Municipality  For 2026    Total   Earlier  New 2027  Due 2027  Due 2028  Due 2029
        Aarwil           6'626    6'626   107'345     6'626   113'971         0         0
        Goldküste        1'778    1'778    28'818     1'778    30'596         0         0
        Ried           -25'269  -25'269  -409'353    -8'423  -144'874  -144'874  -144'874
        Seedorf            221      221     3'579       221     3'800         0         0
        (canton)        16'644   16'644   269'611      -202    -3'493   144'874   144'874

        """,
    }
  })
}

test "the CSV has what's new too, but doesn't name the years that aren't paid yet" with scenarios {
  corrections = [Correction { municipality: "Ried", year: 2024, revenue: 1_895_100 }]
  lines = [
    "\u{feff}Municipality,For 2026,Total,Earlier,New 2027,Due 2027,Due 2028,Due 2029",
    "Aarwil,6626,6626,107345,6626,113971,0,0",
    "Goldküste,1778,1778,28818,1778,30596,0,0",
    `"Ried","-25269","-25269","-409353","-8423","-144874","-144874","-144874"`,
    "Seedorf,221,221,3579,221,3800,0,0",
    `"(canton)","16644","16644","269611","-202","-3493","144874","144874"`,
  ]
  with_tool(() => {
    expect run_case(with_record(example_case(), next: corrections), "--format csv")
      == CommandResult { stdout: lines.join("\r\n") + "\r\n" }
  })
}

// Its settlement reopened 2025, and its new correction reopens 2026.
const two_towns: [u8] = embed "../../test/two_towns.json"
const two_towns_outcome: [u8] = embed "../../test/two_towns_outcome.json"

test "the JSON has every field of a run that follows a settlement" with scenarios {
  with_tool(() => {
    expect run_command("--format json", input: two_towns)
      == CommandResult { stdout: two_towns_outcome.utf8_lossy() }
  })
}
