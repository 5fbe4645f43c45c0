// Round installments.
import json
import server/scenarios { CommandResult, run_command }
import ../equalization { Case }
import ../figures { Correction }
import ../fixtures { example_record, example_text, hinterried_corrected, next_year }
import ../main { formats, refusal, run_case, with_tool }
import ../phasing { Phasing }
import ../settlement { Settlement }

// Returns the example with a `round_to`, which is written as given.
fn with_round_to(value: Str, limit: Str = `"per_resident": 150`) -> Text {
  example_text()
    .replace(`"max_years": 5`, `"max_years": 5, "round_to": ` + value)
    .replace(`"per_resident": 150`, limit)
}

test "a repayment is rounded, and the canton's row follows" with scenarios {
  with_tool(() => {
    expect run_command("", input: with_round_to("1000")) == CommandResult {
      stdout: """
        Threshold: CHF 10'000
        Year  Tax years  Largest difference  Unexplained  Decision
        2023  2019-2021             138'913            0  reopened
        2024  2020-2022             136'451            0  reopened
        2025  2021-2023             136'454            0  reopened

        Corrections in francs. A positive amount is received, and a negative one is paid.
        Municipality  For 2023  For 2024  For 2025     Total  Due 2027  Due 2028  Due 2029
        Aarwil          35'780    35'782    35'783   107'345   107'345         0         0
        Goldküste        9'607     9'606     9'605    28'818    28'818         0         0
        Ried          -136'448  -136'451  -136'454  -409'353  -137'000  -137'000  -135'353
        Seedorf          1'193     1'193     1'193     3'579     3'579         0         0
        (canton)        89'868    89'870    89'873   269'611    -2'742   137'000   135'353

        """,
    }
  })
}

test "a multiple stays as it is, and so does a repayment in one year" with scenarios {
  with_tool(() => {
    expect run_command("", input: with_round_to("2", `"per_municipality": 110000`)).stdout
      .ends_with("""
        Municipality  For 2023  For 2024  For 2025     Total  Due 2027  Due 2028  Due 2029  Due 2030
        Aarwil          35'780    35'782    35'783   107'345   107'345         0         0         0
        Goldküste        9'607     9'606     9'605    28'818    28'818         0         0         0
        Ried          -136'448  -136'451  -136'454  -409'353  -102'340  -102'338  -102'338  -102'337
        Seedorf          1'193     1'193     1'193     3'579     3'579         0         0         0
        (canton)        89'868    89'870    89'873   269'611   -37'402   102'338   102'338   102'337

        """)
    expect run_command("", input: with_round_to("1000", `"per_municipality": 500000`)).stdout
      .ends_with("""
        Municipality  For 2023  For 2024  For 2025     Total  Due 2027
        Aarwil          35'780    35'782    35'783   107'345   107'345
        Goldküste        9'607     9'606     9'605    28'818    28'818
        Ried          -136'448  -136'451  -136'454  -409'353  -409'353
        Seedorf          1'193     1'193     1'193     3'579     3'579
        (canton)        89'868    89'870    89'873   269'611   269'611

        """)
  })
}

test "rounding doesn't take Ried over its limit of 147'000" with scenarios {
  input = with_round_to(each("50000", "1000000"))
  with_tool(() => {
    expect run_command("", input: input).stdout
      .lines()
      .has("Ried          -136'448  -136'451  -136'454  -409'353  -147'000  -147'000  -115'353")
  })
}

test "a repayment isn't rounded if the term has too little room for it" with scenarios {
  input = with_round_to("250000", each(`"per_municipality": 81870`, `"per_municipality": 0`))
  with_tool(() => {
    expect run_command("", input: input).stdout.ends_with("""
      Municipality  For 2023  For 2024  For 2025     Total  Due 2027  Due 2028  Due 2029  Due 2030  Due 2031
      Aarwil          35'780    35'782    35'783   107'345   107'345         0         0         0         0
      Goldküste        9'607     9'606     9'605    28'818    28'818         0         0         0         0
      Ried          -136'448  -136'451  -136'454  -409'353   -81'871   -81'871   -81'871   -81'870   -81'870
      Seedorf          1'193     1'193     1'193     3'579     3'579         0         0         0         0
      (canton)        89'868    89'870    89'873   269'611   -57'871    81'871    81'871    81'870    81'870

      """)
  })
}

test "the record has the rounded installments" with scenarios {
  var record = json.decode<Settlement>(example_record)
  for i, (ried, canton) in [(-140_000, 258), (-140_000, 140_000), (-129_353, 129_353)] {
    record.installments[i].municipalities["Ried"] = ried
    record.installments[i].canton = canton
  }

  with_tool(() => {
    expect run_command("-f settlement", input: with_round_to("10000"))
      == CommandResult { stdout: json.pretty(json.encode(record)) + "\n" }
  })
}

test "earlier installments aren't rounded" with scenarios {
  case = Case {
    ..next_year(),
    corrections: [Correction { ..hinterried_corrected, revenue: 790_100 }],
    phasing: Phasing { yearly_limit: :per_resident(200), max_years: 5, round_to: 500 },
  }

  with_tool(() => {
    expect run_case(case) == CommandResult {
      stdout: """
        Threshold: CHF 10'000
        Year  Tax years  Largest difference  Unexplained  Decision
        2024  2020-2022              73'279            0  reopened
        2025  2021-2023              73'281            0  reopened
        2026  2022-2024              73'281            0  reopened

        Corrections in francs. A positive amount is received, and a negative one is paid.
        Municipality  For 2024  For 2025  For 2026     Total   Earlier  New 2028  Due 2028  Due 2029  Due 2030
        Aarwil          19'216    19'216    19'218    57'650         0    57'650    57'650         0         0
        Goldküste        5'158     5'158     5'158    15'474         0    15'474    15'474         0         0
        Ried           -73'279   -73'281   -73'281  -219'841  -272'902   -28'000  -164'451  -164'451  -163'841
        Seedorf            641       641       640     1'922         0     1'922     1'922         0         0
        (canton)        48'264    48'266    48'265   144'795   272'902   -47'046    89'405   164'451   163'841

        """,
    }
  })
}

test "round_to is whole francs up to a million, and 1 changes nothing" with scenarios {
  with_tool(() => {
    for format in formats() {
      expect run_command("-f {format}", input: with_round_to("1"))
        == run_command("case.json -f {format}")
    }

    for value in ["0", "-1000", "1000001"] {
      expect run_command("", input: with_round_to(value))
        == refusal(`"phasing.round_to": must be 1 to 1000000`)
    }

    for value in ["0.5", `"1000"`, "null", "99999999999999999999"] {
      result = run_command("", input: with_round_to(value))
      expect result.exit_code == 1 and result.stdout == ""
      expect result.stderr.starts_with(`equalize: "phasing.round_to": `)
    }
  })
}
