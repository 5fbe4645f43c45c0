#!/bin/sh
# Runs the built program, $PROGRAM, on a case that's small enough to work out by hand.
set -eu

# A reported nothing and got 100 francs from B, but in fact it had as much as B.
cat > case.json <<'END'
{
  "current_year": 2027,
  "municipalities": ["A", "B"],
  "formulas": [{
    "from_year": 2026, "window_years": 1, "lag_years": 1,
    "payout_below": 100, "payout_rate": 50, "contribution_above": 100, "contribution_rate": 50
  }],
  "figures": [{"year": 2025, "municipalities": {
    "A": {"population": 1, "revenue": 0}, "B": {"population": 1, "revenue": 400}
  }}],
  "transfers": [{"year": 2026, "canton": 0, "municipalities": {"A": 100, "B": -100}}],
  "corrections": [{"municipality": "A", "year": 2025, "revenue": 400}],
  "threshold": {"measure": "total_moved", "francs": 100},
  "phasing": {"yearly_limit": {"per_municipality": 60}, "max_years": 3}
}
END
cat > expected <<'END'
Municipality  For 2026  Total  Due 2027  Due 2028
A                 -100   -100       -50       -50
B                  100    100       100         0
(canton)             0      0       -50        50
END
"$PROGRAM" case.json > out
tail -n 4 out | diff expected -

code=0
echo '{}' | "$PROGRAM" > out 2> err || code=$?
test "$code" = 1
test ! -s out
grep -q current_year err

# A table that couldn't be written mustn't pass for a finished one.
if [ -c /dev/full ]; then
  code=0
  "$PROGRAM" case.json > /dev/full 2> err || code=$?
  test "$code" = 3
  grep -q 'the output is incomplete' err

  # A warning that couldn't be written doesn't change the exit code.
  sed 's/"A": 100, "B": -100/"A": 101, "B": -101/' case.json > overpaid.json
  "$PROGRAM" overpaid.json > expected 2> err
  grep -q 'warning: the transfers of 2026' err
  "$PROGRAM" overpaid.json > out 2> /dev/full
  diff expected out
fi
