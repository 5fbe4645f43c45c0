# Municipal equalization corrections

A library, with a small command, that reruns a canton's past equalization transfers after a
municipality corrects its tax figures. It reruns every paid year whose averaging window includes
the error, reopens those that reach the threshold, passes the differences on to today's
municipalities and phases large repayments.

## The command

    stet build
    tmp/main examples/canton.json

In the example, Oberried underreported its revenue for 2021. It has since merged into Ried, and
Tobel has been divided between Aarwil and Seedorf.

    Threshold: CHF 10'000
    Year  Tax years  Largest difference  Unexplained  Decision
    2023  2019-2021             138'913            0  reopened
    2024  2020-2022             136'451            0  reopened
    2025  2021-2023             136'454            0  reopened

    Corrections in francs. A positive amount is received, and a negative one is paid.
    Municipality  For 2023  For 2024  For 2025     Total  Due 2027  Due 2028  Due 2029
    Aarwil          35'780    35'782    35'783   107'345   107'345         0         0
    Goldküste        9'607     9'606     9'605    28'818    28'818         0         0
    Ried          -136'448  -136'451  -136'454  -409'353  -136'451  -136'451  -136'451
    Seedorf          1'193     1'193     1'193     3'579     3'579         0         0
    (canton)        89'868    89'870    89'873   269'611    -3'291   136'451   136'451

"Unexplained" is the most by which a past transfer differs from the formula on the *uncorrected*
figures. If it isn't 0, there's a warning on standard error: check the formula and the records,
since the mismatch is part of that year's differences.

`--format details` adds each year's rerun under the names of that year, `--format csv` prints the
correction table for a spreadsheet, and `--format json` prints everything. With no file, the case is
read from standard input. The exit code is 1 for a mistake in the case, 2 for a wrong option or an
unreadable file, and 3 if output was lost.

## A case

[examples/canton.json](examples/canton.json) is one to start from. Amounts are whole francs, positive
if received and negative if paid. Each year's records use the names of that year.

| Field | What it holds |
|-|-|
| `current_year` | The year whose municipalities settle, and in which payments start. |
| `municipalities` | The names before the first of the mergers. |
| `mergers` | Each has the `year` on whose January 1 it takes effect, the `dissolved` names, and `successors` with weights. A successor may be new, may exist already or may keep a dissolved name. |
| `current_municipalities` | The names in the current year, each once and in any order. It's usually optional, as below. |
| `formulas` | One for each change in the law, as below. |
| `figures` | For each tax year, every municipality's `population` and `revenue`, as reported. Revenue has to be comparable already, such as at a standard tax rate. |
| `transfers` | For each year, what the `canton` and the `municipalities` paid or received. They have to add up to 0. A municipality that's left out had none. |
| `corrections` | Each has a `municipality`, a tax `year` and the right `revenue`. |
| `threshold` | A year is reopened if its `measure` is at least `francs`. That's `largest_difference`, of any one municipality or the canton, or `total_moved`, all that changes hands. |
| `phasing` | A `yearly_limit`, in francs `per_resident` or `per_municipality`, and `max_years`. A municipality's net repayment is spread evenly over as few years as keep to the limit, but no more than `max_years`. Credits are paid at once, and the canton advances the gap. |

A merger pools all that its `dissolved` have, and divides that by the weights. So if they go
different ways, write a merger for each. Successors have to be the municipalities that are left
after all of that year's mergers. If A is divided between B and D in the year that B and C become
BC, then A's successors are BC and D. One that absorbs another needn't be listed as dissolved.

A division gives each successor whole residents, which can shift its transfer by about one
resident's worth. A case is refused if, in a year that's rerun, a municipality has no residents over
the whole window, since the weights must then be wrong.

Tax figures arrive late, so only `current_municipalities` can confirm the latest mergers. If it's
given, the mergers have to lead to exactly those names. It has to be given if a merger after the
latest figures, and no later than the current year, has a successor that didn't exist in the year
before. It changes no amount, and it's best always to give it: **without the list, a merger that's
left out after the latest figures can go unnoticed.**

A formula applies from its `from_year`. Its percentages may have two decimal places.

1. A year's window is `window_years` tax years, and ends `lag_years` before it. A municipality's
   strength is its revenue over the window divided by its population over the window, counting its
   predecessors'. The canton's average is worked out the same way.
2. A municipality under `payout_below` percent of the average receives `payout_rate` percent of its
   shortfall, for its average population.
3. One over `contribution_above` percent owes `contribution_rate` percent of its excess. Both
   amounts are rounded to the nearest franc, with halves going up.
4. The canton pays the rest, and at least `canton_share` percent of the payouts, rounded up (0 if
   left out). If the municipalities owe more than is then needed, they're all cut in proportion.

**Years before the first formula** aren't rerun. If its window and lag would have included a
corrected tax year in any that are before the current year, every format has a warning on standard
error that lists them, and the outcome has them as `years_without_formula`. If there was
equalization then, supply that law and its transfers. An older law with another window may have
averaged the error in other years too, which the warning can't name.

**For a later correction,** first move the earlier ones from `corrections` into `figures`, and put
each reopened year's rerun in `transfers`, even if installments are still due. The program keeps no
records, so it would otherwise charge the same differences again.

So that the arithmetic stays exact, a year's revenues and its payouts can each total a trillion
francs, and its population 100 million. Windows, lags and terms can be 100 years.

## The library

It's the modules in src/ other than main.stet, and it does no input or output. Build a `Case`, or
read one from JSON, and call `correct`. That returns an `Outcome`, or fails with a `Problem` that
says which record is wrong. src/report.stet lays an Outcome out.

To use it in another Stet project, add this one's src/ folder there:

    stet add PATH/src canton/equalization

Its other modules are then `canton/equalization/report`, `canton/equalization/figures` and so on.

```stet
import json
import canton/equalization { Case, correct }

pub fn due_this_year(case_json: Str, municipality: Str) -> Int {
  outcome = correct(json.decode_strict<Case>(case_json))
  outcome.schedule.first()?.amount(municipality) else 0
}
```

## What's proved, and what's tested

Proved of every outcome that `correct` returns, in terms of the case that it was given. The claims
are in src/equalization.stet, and src/rules.stet defines their terms.

- **Balance.** Contributions, including the canton's, equal payouts in whole francs: in every rerun,
  every year's differences and every year of repayment.
- **Which years.** Every paid year whose window includes a corrected tax year, by the formula in
  force then, is rerun once, and no other year is. Such a year can be unpaid only from the current
  one on. `years_without_formula` has just the years described above, each once and in order.
- **The rerun.** It's on the corrected figures, added up over the window and passed on through the
  mergers. Those under the lower line get the formula's payout, to the nearest franc, and nobody
  else receives. Only those over the upper line pay, and no more than the rate. The canton pays at
  least its share, and contributions are cut only if it pays no more than that. They're then all cut
  in the same proportion, to within a franc. Everyone who has a transfer has residents in the
  window, where a successor's share of them may be rounded either way.
- **Reopening.** The rerun is compared with the case's transfers for that year. If the case's
  threshold is reached, everyone's difference is passed on, and if not, nobody's is. "Unexplained" is
  what's described above.
- **Successors.** Each merger from then until today, in order of year, hands all that the dissolved
  have to its successors, by their weights to within a franc, and changes nobody else's amount. A
  history in which two mergers of one year depend on each other is never accepted.
- **Today's names.** The outcome lists each of today's municipalities once, and nobody else has an
  amount in a year's column, the totals or the schedule. So each of those balances over that list.
  If the case has `current_municipalities`, the outcome lists just those. If not, each one that it
  lists is in the latest figures.
- **Totals.** Each party's total is its differences as passed on, and its installments add up to
  that, within the longest term. Something is due in each year of the schedule.
- **Phasing.** No installment is over the municipality's yearly limit if the term allows that, and
  otherwise none is over an even share, rounded up. A repayment takes as few years as the limit
  allows, and each installment is within a franc of an even share. A credit is paid at once.

The proofs stop there. These are only tested, by examples and on random cantons, where the whole
outcome, the summary and the CSV table are compared with a separately written model:

- that a valid case is accepted, since the claims say nothing of one that's refused
- that other mistakes in the records are refused, and that each refusal names the right record
- who gets a leftover franc, and that the order of the input doesn't matter
- that the summary and the table print the outcome's decisions and amounts

Reading JSON, the details, the warnings and the exit codes are tested by examples, and the built
program is run on 3,000 municipalities over 58 years. Overflow isn't proved impossible: it's checked
at run time, and would stop the program. One test tries the largest amounts, window and term at once.
