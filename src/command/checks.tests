// The warnings on years that a settlement reopened or listed as not paid yet.
import json
import server/scenarios { CommandResult }
import ../equalization { Case, correct }
import ../figures { Correction }
import ../fixtures {
  dorf_divided, example_case, next_year, oberried_corrected, record_of, with_record,
}
import ../main { formats, run_case, with_tool }
import ../settlement { Settlement }

fn mismatch(year: Int, francs: Str, ending: Str) -> Text {
  "equalize: warning: the transfers of {year}, with any settled differences, differ by up to "
    + "CHF {francs} from the formula on the figures that they should go by{ending}\n"
}

const remedies = "; take out a wrong settlement, or supply the correction again to rerun the year"

const aarwil_corrected = Correction { municipality: "Aarwil", year: 2021, revenue: 11_718_900 }

// Two runs start from the same case, and both charge what its first settlement left closed.
fn side_by_side() -> Case {
  left_closed = Correction { ..oberried_corrected, revenue: 1_237_000 }
  tobel_corrected = Correction { municipality: "Tobel", year: 2021, revenue: 1_001_100 }
  start = Case { ..example_case(), corrections: [left_closed] }
  var case = with_record(with_record(start, next: [tobel_corrected]))
  case.settlements.push(record_of(with_record(start, next: [aarwil_corrected])))
  case
}

const charged_twice = [(2023, "9'003"), (2024, "8'844"), (2025, "8'844")]

test "every format warns of what two runs side by side both charged" with scenarios {
  case = side_by_side()
  stderr = charged_twice.map(((year, francs)) => mismatch(year, francs, remedies)).join("")
  with_tool(() => {
    expect run_case(case) == CommandResult {
      stdout: """
        There are no new corrections.

        Corrections in francs. A positive amount is received, and a negative one is paid.
        Municipality  Total  Earlier  Due 2027
        Aarwil            0  -79'660   -79'660
        Goldküste         0   14'408    14'408
        Ried              0  -44'676   -44'676
        Seedorf           0  -24'879   -24'879
        (canton)          0  134'807   134'807

        """,
      stderr,
    }

    for format in formats() {
      result = run_case(case, "-f {format}")
      expect result.exit_code == 0 and result.stderr == stderr
    }
  })
}

test "a year that's rerun too has one warning, and its figures aren't uncorrected" with scenarios {
  case = Case { ..side_by_side(), corrections: [aarwil_corrected] }
  included = ", which is included in that year's differences"
  with_tool(() => {
    expect run_case(case).stderr
      == charged_twice.map(((year, francs)) => mismatch(year, francs, included)).join("")
  })
}

test "either remedy ends the warnings, though a rerun has to reach the threshold" with scenarios {
  var taken_out = side_by_side(), rerun = side_by_side()
  taken_out.settlements.truncate(2)
  rerun.threshold.francs = 1
  with_tool(() => {
    expect run_case(taken_out).stderr == ""
    for start in [taken_out, rerun] {
      case = with_record(Case { ..start, corrections: [aarwil_corrected] })
      expect run_case(case).stderr == ""
      expect correct(case).earlier.amount("Ried") == -18_144
    }
  })
}

// In 2026, before that year's transfers, Ried's revenue is corrected. They go by the old one.
fn paid_on_old_figures() -> Case {
  var run = Case { ..example_case(), current_year: 2026 }
  run.corrections = [Correction { municipality: "Ried", year: 2024, revenue: 2_795_100 }]
  run.transfers.truncate(3)
  Case { ..example_case(), settlements: [record_of(run)], corrections: [] }
}

test "a year that was listed as not paid yet is checked once it's paid" with scenarios {
  with_tool(() => {
    expect run_case(paid_on_old_figures()) == CommandResult {
      stdout: "There are no new corrections.\n\nNo year is reopened, so nothing is due.\n",
      stderr: mismatch(2026, "252'695", remedies),
    }
  })
}

test "a year that lacks figures gets no warning, and the others still do" with scenarios {
  var case = next_year()
  case.figures.retain(each => each.year != 2019)
  for i, excess in [700, 1500] {
    case.transfers[i].municipalities["Tobel"] += excess
    case.transfers[i].canton -= excess
  }

  with_tool(() => {
    expect run_case(case) == CommandResult {
      stdout: """
        There are no new corrections.

        Corrections in francs. A positive amount is received, and a negative one is paid.
        Municipality  Total   Earlier  Due 2028  Due 2029
        Aarwil            0         0         0         0
        Goldküste         0         0         0         0
        Ried              0  -272'902  -136'451  -136'451
        Seedorf           0         0         0         0
        (canton)          0   272'902   136'451   136'451

        """,
      stderr: mismatch(2024, "1'500", remedies),
    }
  })
}

test "a year in which a municipality has no residents gets no warning" with scenarios {
  case = json.decode_strict<Case>(dorf_divided)
  record = Settlement {
    year: 2026,
    corrections: case.corrections,
    reopened: [],
    unpaid_years: [2026],
    installments: [],
  }

  with_tool(() => {
    expect run_case(Case { ..case, settlements: [record], corrections: [] }) == CommandResult {
      stdout: "There are no new corrections.\n\nNo year is reopened, so nothing is due.\n",
    }
  })
}
