#!/bin/sh
# Adds the library to a new project, as README.md says to, and calls it from there.
set -eu

project=$(cd "$(dirname "$0")/.." && pwd)
stet new caller tool empty
cd caller
stet add "$project/src" canton/equalization
cp "$project/examples/canton.json" src/

cat > src/caller.stet <<'END'
import json
import canton/equalization { Case, correct }
import canton/equalization/figures { Correction }
import canton/equalization/report

const example: [u8] = embed "canton.json"

test "a case can be read from JSON" {
  outcome = correct(json.decode_strict<Case>(example))
  expect outcome.schedule[0].amount("Ried") == -136_451
}

test "a caller can keep a run's record" {
  var case = json.decode_strict<Case>(example)
  case.settlements.push(case.record(correct(case)))
  case.corrections = []
  expect correct(case).earlier.amount("Ried") == -409_353
}

test "a caller can build its own records, lay out the outcome and tell refusals apart" {
  var case = json.decode_strict<Case>(example)
  case.corrections = [Correction { municipality: "Tobel", year: 2021, revenue: 901_100 }]
  expect report.summary(correct(case)).contains("nothing is due")

  case.corrections[0].municipality = "Ried"
  expect correct(case) fails :does_not_exist("Ried", 2021, :corrections)
}
END

# Every module but the command is part of the library, including any that's added later.
for file in "$project"/src/*.stet; do
  module=$(basename "$file" .stet)
  case $module in main | equalization) continue ;; esac
  grep -q '^part of ' "$file" || echo "import canton/equalization/$module"
done > src/every_module.stet

stet check src/every_module.stet
stet test src/caller.stet
