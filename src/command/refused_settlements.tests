// Records that are damaged or repeated.
import server/scenarios { CommandResult }
import ../equalization { Case }
import ../figures { Correction }
import ../fixtures {
  example_case, hinterried_corrected, next_year, oberried_corrected, record_of, with_record,
}
import ../main { refusal, run_case, with_tool }

test "a settlement that's cut short or pasted twice is refused" with scenarios {
  var cut = next_year(), doubled = next_year()
  cut.settlements[0].installments.truncate(2)
  doubled.settlements.push(doubled.settlements[0])
  with_tool(() => {
    expect run_case(cut) == refusal(
      "the settlement of 2027 gives Ried installments that add up to -272902, but differences of "
        + "-409353"
    )
    expect run_case(doubled) == refusal("the settlement of 2027 repeats the one before it")
  })
}

test "a record that's pasted again after another is refused" with scenarios {
  tobel_corrected = Correction { municipality: "Tobel", year: 2020, revenue: 973_600 }
  var case = with_record(with_record(example_case(), next: [tobel_corrected]))
  case.settlements.push(case.settlements[0])
  with_tool(() => {
    expect run_case(case) == refusal(
      "the settlement of 2027 repeats an earlier one, and none between them gives a different "
        + "revenue for a municipality and tax year that they correct"
    )
  })
}

test "a second version of a record is refused, rounded or from a later year" with scenarios {
  var reprinted = example_case()
  (year, round_to) = each((2027, 1000), (2028, 1))
  reprinted.current_year = year
  reprinted.phasing.round_to = round_to
  var case = Case { ..next_year(), current_year: year }
  case.settlements.push(record_of(reprinted))
  with_tool(() => {
    expect run_case(case) == refusal("the settlement of {year} repeats the one before it")
  })
}

test "a repeat is refused after a settlement that only restated its revenue" with scenarios {
  seedorf_corrected = Correction { municipality: "Seedorf", year: 2024, revenue: 30_607_801 }
  restating = with_record(example_case(), next: [oberried_corrected, seedorf_corrected])
  var case = with_record(restating)
  case.settlements.push(case.settlements[0])
  with_tool(() => {
    expect run_case(case) == refusal(
      "the settlement of 2027 repeats an earlier one, and none between them gives a different "
        + "revenue for a municipality and tax year that they correct"
    )
  })
}

test "a correction can be undone and then made again" with scenarios {
  undone = Correction { ..oberried_corrected, revenue: 1_202_000 }
  undoing = with_record(example_case(), next: [undone])
  case = with_record(with_record(undoing, next: [oberried_corrected]))
  expect case.settlements[2] == case.settlements[0]
  with_tool(() => {
    expect run_case(case) == CommandResult {
      stdout: """
        There are no new corrections.

        Corrections in francs. A positive amount is received, and a negative one is paid.
        Municipality  Total   Earlier  Due 2027  Due 2028  Due 2029
        Aarwil            0   107'345   107'345         0         0
        Goldküste         0    28'818    28'818         0         0
        Ried              0  -409'353  -136'451  -136'451  -136'451
        Seedorf           0     3'579     3'579         0         0
        (canton)          0   269'611    -3'291   136'451   136'451

        """,
    }
  })
}

test "a record that would be refused as a repeat isn't printed" with scenarios {
  var case = example_case()
  case.phasing.max_years = 1
  case.settlements = [record_of(case)]

  // With these transfers, the same differences come out again.
  for i, entry in case.settlements[0].reopened {
    case.transfers[i].canton -= entry.canton
    for name, amount in entry.municipalities { case.transfers[i].municipalities[name] -= amount }
  }

  with_tool(() => {
    expect run_case(case).exit_code == 0
    expect run_case(case, "-f settlement") == refusal(
      "this run's record couldn't be added to the case: the settlement of 2027 repeats the one "
        + "before it"
    )
  })
}

test "a settlement whose differences don't balance is refused" with scenarios {
  var case = next_year()
  case.settlements[0].reopened[1].canton += 37
  with_tool(() => {
    expect run_case(case)
      == refusal("the settlement of 2027 has differences for 2024 that add up to 37 and not 0")
  })
}

test "once a merger is put right, the records since then have to be made again" with scenarios {
  var mistaken = example_case()
  mistaken.mergers.truncate(1)
  second_run = Case { ..with_record(mistaken, next: [hinterried_corrected]), current_year: 2028 }
  put_right = Case { ..with_record(second_run), mergers: example_case().mergers }

  // Both records are taken out, and each one's corrections are run in its own year.
  var redone = Case { ..put_right, settlements: [] }
  for settled in put_right.settlements {
    redone.current_year = settled.year
    redone = with_record(Case { ..redone, corrections: settled.corrections })
  }

  with_tool(() => {
    expect run_case(put_right)
      == refusal("the settlement of 2027 has installments for Tobel, which didn't exist in 2027")
    expect run_case(redone).exit_code == 0
    expect redone == with_record(Case { ..next_year(), corrections: [hinterried_corrected] })
  })
}
