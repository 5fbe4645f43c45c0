// What the tests of several modules build their cases from.
import json
import ./equalization { Case, correct }
import ./figures { Correction }
import ./formula { Year }
import ./history { Merger, Weight }
import ./ledger { Name }
import ./settlement { Settlement }

const example_bytes: [u8] = embed "../examples/canton.json"

// The example of README.md.
pub fn example_text() -> Text { example_bytes.utf8_lossy() }

pub fn example_case() -> Case { json.decode_strict<Case>(example_text()) }

// The record that the example prints.
pub const example_record: [u8] = embed "../examples/settlement.json"

// Returns the example a year later, with its record and no new corrections.
pub fn next_year() -> Case {
  Case {
    ..example_case(),
    current_year: 2028,
    settlements: [json.decode_strict<Settlement>(example_record)],
    corrections: [],
  }
}

// The example's own correction, and another that's often made after it.
pub const oberried_corrected = Correction {
  municipality: "Oberried",
  year: 2021,
  revenue: 1_742_000,
}

pub const hinterried_corrected = Correction {
  municipality: "Hinterried",
  year: 2022,
  revenue: 700_100,
}

// A case in which a division leaves West with no residents.
pub const dorf_divided: [u8] = embed "../test/dorf.json"

pub fn merger_of(year: Year, dissolved: List<Name>, successors: List<(Name, Weight)>) -> Merger {
  Merger { year, dissolved, successors: Map.of_pairs(successors) }
}

// Runs a case and returns its record, as it's printed and read back.
pub fn record_of(case: Case) -> Settlement {
  json.decode_strict<Settlement>(json.encode(case.record(correct(case))))
}

// Runs a case, adds its record to it, and gives it the corrections for the next run.
pub fn with_record(case: Case, next: List<Correction> = []) -> Case {
  Case { ..case, settlements: case.settlements + [record_of(case)], corrections: next }
}
