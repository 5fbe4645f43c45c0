#!/bin/sh
# Adds the library to a new project, as README.md says to, and calls it from there.
set -eu

project=$(cd "$(dirname "$0")/.." && pwd)
stet new caller tool empty
cd caller
stet add "$project/src" canton/equalization
cp "$project/examples/canton.json" src/

cat > src/caller.stet <<'END'
import json
import canton/equalization { Case, correct }

const example: [u8] = embed "canton.json"

test "a case can be read from JSON" {
  outcome = correct(json.decode_strict<Case>(example))
  expect outcome.schedule[0].amount("Ried") == -136_451
}
END
stet test src/caller.stet
