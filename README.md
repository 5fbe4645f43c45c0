# Municipal equalization corrections

A Swiss canton moves money each year from municipalities with strong tax bases to those with weak
ones, by a formula that averages several tax years. When one municipality later corrects its tax
figures, the average shifts, and the past transfers turn out to have been wrong for everyone.

This program works out who then owes what, and when. It reruns every paid year that averaged the
wrong figure, and reopens those whose differences reach a threshold. It passes the differences on to
today's municipalities, through any mergers, and spreads large repayments over several years. It's a
[library](#the-library) with a small command, and its
[main rules are proved](#whats-proved-and-whats-tested).

## An example

Officials describe their canton and the correction in one JSON file, which is called a *case*. In
[examples/canton.json](examples/canton.json), Oberried underreported its revenue for 2021. It has
since merged into Ried, and Tobel has been divided between Aarwil and Seedorf. To build the command
and run that case, type this in the project's folder:

    stet build
    tmp/main examples/canton.json

It prints this summary:

    Threshold: CHF 10'000
    Year  Tax years  Largest difference  Unexplained  Decision
    2023  2019-2021             138'913            0  reopened
    2024  2020-2022             136'451            0  reopened
    2025  2021-2023             136'454            0  reopened

    Corrections in francs. A positive amount is received, and a negative one is paid.
    Municipality  For 2023  For 2024  For 2025     Total  Due 2027  Due 2028  Due 2029
    Aarwil          35'780    35'782    35'783   107'345   107'345         0         0
    Goldküste        9'607     9'606     9'605    28'818    28'818         0         0
    Ried          -136'448  -136'451  -136'454  -409'353  -136'451  -136'451  -136'451
    Seedorf          1'193     1'193     1'193     3'579     3'579         0         0
    (canton)        89'868    89'870    89'873   269'611    -3'291   136'451   136'451

The first table has the years that were rerun, each with its *window*, which is the tax years that
it averages. A *difference* is what a municipality or the canton should have got for that year, less
what it did get. A year whose differences reach the threshold is reopened for everyone, and any
other stays closed for everyone.

"Unexplained" is the most by which what was paid for a year differs from the formula on the figures
that it should go by. In a first correction, those are the figures as first reported, and
[later on](#settlements) they include some corrections. If it isn't 0, then the formula or the
records are wrong, the mismatch is part of that year's differences, and there's a
[warning](#warnings).

The second table is the correction table. It has each reopened year's differences under today's
names, their total, and the installments that are due in each year. Ried repays 409'353 francs over
three years. The others are paid at once, so the canton advances the gap.

## The ordinary course of work

1. [Write the case](#writing-a-case), with the right revenues in `corrections`.
2. Run it, and read the summary and any warnings.
3. Pay and collect what's due. `--format csv` prints the correction table for a spreadsheet. **The
   CSV doesn't name the years that aren't paid yet, so read the summary too.** It lists those that
   average the corrected figure, and their transfers have to go by that figure.
4. Once the run is decided, print its record with `--format settlement`. That record is called a
   *settlement*, and it keeps later runs from charging the same again. Add it to the end of the
   case's `settlements`, and take its corrections out of `corrections`. Do that even if no year was
   reopened, and leave `figures` and `transfers` as they were.
5. As the years pass, raise `current_year`, and add the new figures, transfers and mergers. For the
   [next correction](#later-runs), start again at step 2.

`--format details` adds each year's rerun to the summary, under the names of that year, and
`--format json` prints everything. With no file, the case is read from standard input. The exit code
is 1 for a mistake in the case, 2 for a wrong option or an unreadable file, and 3 if output was
lost.

## Writing a case

[examples/canton.json](examples/canton.json) is one to start from. Amounts are whole francs,
positive if received and negative if paid. Each year's records use the names of that year.

| Field | What it holds |
|-|-|
| `current_year` | The year whose municipalities settle, and in which payments start. |
| `municipalities` | The names before the first of the mergers. |
| `mergers` | Each has the `year` on whose January 1 it takes effect, the `dissolved` names, and `successors` with weights. A successor may be new, may exist already or may keep a dissolved name. [Mergers](#mergers) has more. |
| `current_municipalities` | The names in the current year, each once and in any order. It's usually optional, but see below. |
| `formulas` | One for each change in the law, as below. |
| `figures` | For each tax year, every municipality's `population` and `revenue`, as first reported. Revenue has to be comparable already, such as at a standard tax rate. |
| `transfers` | For each year, what the `canton` and the `municipalities` first paid or received. They have to add up to 0. A municipality that's left out had none. |
| `settlements` | The records of earlier runs, oldest first. It's optional. |
| `corrections` | The new ones. Each has a `municipality`, a tax `year` and the right `revenue`. It may be empty only if there's a settlement. |
| `threshold` | A year is reopened if its `measure` is at least `francs`. That's `largest_difference`, of any one municipality or the canton, or `total_moved`, all that changes hands. |
| `phasing` | A `yearly_limit`, in francs `per_resident` or `per_municipality`, and `max_years`. A municipality's net repayment is spread evenly over as few years as keep to the limit, but no more than `max_years`. Credits are paid at once, and the canton advances the gap. [Earlier installments](#phasing) change this, and so does the optional [`round_to`](#rounding). |

It's best always to give `current_municipalities`. Tax figures arrive late, so only this list can
confirm the latest mergers: **without it, a merger that's left out after the latest figures can go
unnoticed.** It changes no amount. For the example, add this line after `current_year`:

    "current_municipalities": ["Aarwil", "Goldküste", "Ried", "Seedorf"],

A formula applies from its `from_year`. Its percentages may have two decimal places.

1. A year's window is `window_years` tax years, and ends `lag_years` before it. A municipality's
   strength is its revenue over the window divided by its population over the window, counting its
   predecessors'. The canton's average is worked out the same way.
2. A municipality under `payout_below` percent of the average receives `payout_rate` percent of its
   shortfall, for its average population.
3. One over `contribution_above` percent owes `contribution_rate` percent of its excess. Both
   amounts are rounded to the nearest franc, with halves going up.
4. The canton pays the rest, and at least `canton_share` percent of the payouts, rounded up (0 if
   left out). If the municipalities owe more than is then needed, they're all cut in proportion.

## Later runs

[examples/settlement.json](examples/settlement.json) is the example's settlement. It has these
fields:

| Field | What it holds |
|-|-|
| `year` | The current year of that run. |
| `corrections` | Its new corrections. |
| `reopened` | Each reopened year's differences, under that year's names. |
| `unpaid_years` | The years that it listed as not paid yet. |
| `installments` | Its new installments by year, under the names of its own year. |

Lists go by year and then name. Municipalities with 0, and years with no installment, are left out.

To see what's still due, leave `corrections` empty. With that settlement added to the example, and
2028 as the current year, the program prints this:

    There are no new corrections.

    Corrections in francs. A positive amount is received, and a negative one is paid.
    Municipality  Total   Earlier  Due 2028  Due 2029
    Aarwil            0         0         0         0
    Goldküste         0         0         0         0
    Ried              0  -272'902  -136'451  -136'451
    Seedorf           0         0         0         0
    (canton)          0   272'902   136'451   136'451

Only a case that has settlements gets the column "Earlier", which is the sum of their installments
that are still due. The "Due" columns have earlier and new installments together. In the JSON, those
are `earlier` and `schedule`, and `new_installments` has just the new ones.

**"Due" includes what may already have been paid this year.** So if such a run reopens a year, a
column such as "New 2027" follows "Earlier", also in the CSV. It has the current year's new
installments, the canton's too, which are what's left to pay if that year's earlier ones have been
paid.

Only the new corrections decide which years are rerun, or listed as not paid yet. A rerun uses all
corrections, and the latest for a municipality and tax year wins. It's compared with the year's
transfers plus its settled differences, so what was left closed counts toward the threshold again.

## Warnings

Warnings go to standard error in every format, and the exit code is still 0. **A warning that can't
be written is lost, and doesn't change the exit code either.** There are three kinds.

**A year has an unexplained amount.** Besides the years that it reruns, every run *checks* each year
that has transfers and that a settlement reopened or listed as not paid yet, even if there are no
new corrections. The JSON has these years as `year_checks`, unless they're rerun. A check reopens
nothing, changes no amount and refuses nothing, since the case can't show which record is wrong. **A
year that can't be checked gets no warning.** That happens if its window lacks figures, or leaves a
municipality with no residents, so keep the old figures in the case.

**Years before the first formula weren't rerun.** The warning lists those that are before the
current year, and in which that formula's window and lag would have included a newly corrected tax
year. The JSON has them as `years_without_formula`. If there was equalization then, supply that law
and its transfers. An older law with another window may have averaged the error in other years too,
which the warning can't name.

**A merger pools its survivors' own amounts.** A municipality that absorbs another needn't be listed
as dissolved. If there are several successors, **listing it changes the amounts,** since its own are
then pooled and divided too. With Aarwil and Seedorf listed beside Tobel, the example's Aarwil gets
73'950, and not 107'345. That could be meant, so it's accepted. The warning is for each merger that
has several dissolved, several successors and some name among both. The JSON has them as `poolings`.

## Putting a mistake right

**If a check warns of a year,** there are two remedies:

- Take out a wrong record, such as one of two that were printed side by side, and run its
  corrections again if they still apply.
- Supply the correction again, to rerun the year. The mismatch is settled only if that reaches the
  threshold, so lower the threshold for that run if need be. Until then, the warning stays.

**If a merger is put right after a record was added,** every later run can fail, since the record's
names and amounts follow the merger as it was. To go on:

1. Take out that record and all the later ones.
2. Run their corrections again in order, each in its own year, and add each new record before the
   next run. For each run, set `current_year` and `current_municipalities` as they were in that year
   by the right mergers, and leave out the figures and transfers that came later.

**The program then knows nothing of what was paid under the records that were taken out,** so
officials have to set that off themselves.

## The rules in detail

[NOTES.md](NOTES.md) has the rules that must always hold, and some finer points.

### Mergers

A merger pools all that its `dissolved` have, and divides that by the weights. So if they go
different ways, write a merger for each. Successors have to be the municipalities that are left
after all of that year's mergers. If A is divided between B and D in the year that B and C become
BC, then A's successors are BC and D.

A division gives each successor whole residents, which can shift its transfer by about one
resident's worth. A case is refused if, in a year that's rerun, a municipality has no residents over
the whole window, since the weights must then be wrong.

If `current_municipalities` is given, the mergers have to lead to exactly those names. It has to be
given if a merger after the latest figures, and no later than the current year, has a successor that
didn't exist in the year before.

### Phasing

Earlier installments before the current year count as paid. The others keep their year, and pass
through the mergers since their settlement as differences do, each settlement's years separately.
What a municipality *still owes* in a year is their net payment, or 0 if that's a credit.

A year's room is the limit, which is at least a franc, less what's still owed then. It's never
negative. A new repayment takes the fewest years whose room covers it, but no more than `max_years`.
Within those, each franc goes to the year in which the municipality pays least so far, and in a tie
to the earliest. Then it's rounded, so only the new part of a "Due" amount is round. A new credit
first cancels what's still owed, last year first, and the rest is paid at once.

### Rounding

`round_to` is whole francs from 1 to 1'000'000, and 1 if it's left out. A new repayment is first
phased without it. Then, from the earliest year on, each installment is rounded up to a multiple of
it, but to no more than is left to repay. With 1000, the example's Ried pays 137'000, 137'000 and
135'353. Credits and earlier installments aren't rounded.

Rounding stops at the yearly limit, less what's still owed in that year, even if that isn't a
multiple. With 50'000, Ried pays its limit of 147'000 twice, and then 115'353. If the term has too
little room for a repayment, as with a limit of 0, that repayment isn't rounded.

### Settlements

The figures that a year should go by are those as corrected up to the last settlement that reopened
the year, lists it as unpaid, or is from an earlier year. If there's none, they're those first
reported.

A settlement is refused, and named by its year, if it:

- is out of order, or after the current year
- has installments and repeats any earlier one, unless a settlement between them gives a different
  revenue for a municipality and tax year that they correct
- reopens a year that has no transfers or is after its own
- has an installment before its own year
- has a wrong name, a repeat or an imbalance that corrections or transfers would be refused for
- gives a municipality installments that don't add up to its differences, as passed on to its year

A repeat has the same corrections and the same differences, whatever its year, unpaid years and
installments. Order and amounts of 0 don't count. The exception is there because a correction can be
undone and then made again. So a record that's pasted again by mistake in that place is accepted,
and its installments count twice.

### Limits

So that the arithmetic stays exact, a year's revenues and its payouts can each total a trillion
francs, and its population 100 million. Windows, lags and terms can be 100 years. All the amounts in
a case's settlements, without their signs, can total 10^18 francs.

## The library

It's the modules in src/ other than main.stet, and it does no input or output. Build a `Case`, or
read one from JSON, and call `correct`. That returns an `Outcome`, or fails with a `Problem` that
says which record is wrong. src/report.stet lays an Outcome out, and `case.record(outcome)` returns
its `Settlement`, given the outcome of that same case. Show your users `report.warnings(outcome)`,
which are the command's warnings.

To use it in another Stet project, add this one's src/ folder there:

    stet add PATH/src canton/equalization

Its other modules are then `canton/equalization/report`, `canton/equalization/figures` and so on.

```stet
import json
import canton/equalization { Case, correct }

pub fn due_this_year(case_json: Str, municipality: Str) -> Int {
  outcome = correct(json.decode_strict<Case>(case_json))
  outcome.schedule.first()?.amount(municipality) else 0
}
```

## What's proved, and what's tested

The rules in this list are proved of every outcome that `correct` returns, whatever case it was
given. Start from the claims at the top of `correct` in src/equalization.stet, which src/rules.stet
spells out. `stet prove --thorough` proves them, and `stet test --thorough --scripts` runs the tests.

- **Balance.** Contributions, including the canton's, equal payouts in whole francs: in every rerun,
  every year's differences and every year of repayment.
- **Which years.** Every paid year whose window includes a newly corrected tax year is rerun once,
  and no other year is. The window is that of the formula in force then. No past year is skipped as
  "not paid yet". `years_without_formula` has just the years described under "Warnings", each once
  and in order.
- **The rerun's figures.** They're those first reported, with each settlement's corrections in turn
  and then the new ones. They're passed on through the mergers, and added up over the window.
  Everyone who has a transfer has residents in the window.
- **The rerun's amounts.** Those under `payout_below` get the formula's payout, to the nearest
  franc, and nobody else receives. Those over `contribution_above` pay the formula's contribution
  unless it's cut, and nobody else pays. The canton pays at least its share. If contributions are
  cut, it pays just that share, and they're all cut in the same proportion, to within a franc.
- **Reopening.** A year's new differences are its rerun, less its transfers and settled differences.
  If they reach the case's threshold, everyone's difference is passed on, and if not, nobody's is.
- **Checks.** Each year that has transfers, and that a settlement reopened or listed as not paid
  yet, is either rerun or checked, once. The only exception is a window that lacks figures or
  residents. The outcome has the right unexplained amount for each year that's rerun or checked.
- **Successors.** A reopened year's differences follow each merger from then until today, in order
  of year. A merger hands all that the dissolved have to its successors, by their weights to within
  a franc, and changes nobody else's amount. A case is never accepted if two mergers of one year
  depend on each other.
- **Today's names.** The outcome lists each municipality that exists today, by the case's mergers,
  once. Nobody else has an amount in the correction table, so each of its columns balances. If the
  case has `current_municipalities`, the outcome lists just those. If not, each one that it lists is
  in the latest figures.
- **Settlements.** In each one, every municipality's installments add up to its differences, as
  passed on to the settlement's year. Installments from the current year on keep their year, and are
  passed on to today's municipalities. "Earlier" is their sum.
- **Totals.** Each party's "Total" is the sum of the differences passed on to it. Its new
  installments add up to that, and its "Due" columns to that plus "Earlier". Something is due in the
  schedule's last year. With no settlements, something is due in each of its years, and there are no
  more than `max_years`.
- **Phasing.** New installments are just those described under "Phasing" and "Rounding", to the
  franc. If a municipality owes nothing else, a credit is paid at once. Its repayment, before
  rounding, is spread evenly to within a franc, over as few years as the limit and the term allow.
- **The yearly limit.** If the term has room for the whole repayment, a new installment never takes
  a municipality over its limit, rounded or not. If it hasn't, the limit isn't kept, and the
  repayment isn't rounded. So rounding never takes a municipality over its limit, or further over
  it.
- **Rounding.** It raises no installment by as much as `round_to`, and no franc is repaid later than
  without it. It changes no credit, and with `round_to` 1 it changes nothing.

**A settlement's differences are taken as given.** If they don't follow from its corrections,
they're still charged, and all that shows it is the warning of an unexplained amount. It's proved
that `report.warnings` has as many lines as there are such amounts and other causes for a warning.
What the lines say, and that the command prints them, is only tested.

That a record can be added to its case isn't proved, but checked on every call of `record`. It adds
the record, checks the case's input again, and fails if that's refused.

These are only tested, by examples and on random cantons, where the whole outcome, the summary and
the CSV table are compared with a separately written model:

- that a valid case is accepted, since the claims say nothing of one that's refused
- that other mistakes in the records are refused, and that each refusal names the right record
- that the record has the run's decisions, so that with it the same is due and nothing is charged
  again, even if it's printed once more with another year, term or rounding
- who gets a leftover franc in a division or a cut, and who gets a leftover resident, which can
  shift a transfer or a limit per resident
- that the order of the input doesn't matter
- that the summary and the table print the outcome's decisions and amounts, and that "New" is what
  the run adds to this year's "Due"
- that the warnings name the right years and unexplained amounts, and the right mergers and names

Which repeats are refused is tested by examples, and against a plain check of each pair on random
lists. Reading JSON, the details, the words of the warnings and the exit codes are tested by
examples, and the built program is run on 3,000 municipalities over 58 years, with and without
settlements. Overflow isn't proved impossible: it's checked at run time, and would stop the program.
One test tries the largest amounts, window and term at once.
