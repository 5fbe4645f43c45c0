# Reviews

## 2027-01-07, at 514243f

**No bug found.** There are five gaps for the owner to decide, below.

### What was tried

- 14,000 runs of the built program against a new model in Python, as 2,000 random cantons with seven
  runs each. They had mergers, divisions, changes of formula, ties, odd names, both limits and
  rounding. The JSON's amounts, the CSV and the record's installments all agreed. Each record was
  accepted and charged nothing again, and about 7,000 records pasted again were refused or accepted
  as README.md says.
- About 4,400 cases with one field left out, or set to an extreme or a wrong type. Each gave a result
  or a refusal, and none a panic.
- The edges of `round_to`, a correction undone and made again, shuffled input, a term that starts in
  9999, and names with line breaks or that look like spreadsheet formulas.
- A file that's cut short, doubled, empty, in Latin-1 or behind a link, the program piped into
  itself, and output that's full or closed.
- 2,000 municipalities with a window and a term of 100 years, and 30,000 with a window of 3, with
  amounts near the limits. No run took over 4 s or 300 MB.
- The library from another project, with a case and an outcome written to JSON and read back.

### Gaps for the owner to decide

Each follows README.md or NOTES.md, but could hurt a user. The worst is first. All start from
examples/canton.json, where Ried owes 409'353, and all exit with 0 and no warning.

1. **Two versions of one run's record double the debt.** Print the record, set `round_to` to 1000,
   print it again, and add both to `settlements`. They have the same year, corrections and
   differences, but their installments differ, so they aren't repeats. Ried owes 818'706. It's much
   the same if the second was printed with the revenue amended to 1'752'000 (826'287), or with
   `current_year` 2028. A warning comes only if a later correction reruns those years. Should a
   settlement's differences be checked against its corrections, or a repeat go by corrections and
   differences alone?
2. **A repeat is accepted though nothing was undone.** Add the record, leave Oberried's correction in
   `corrections` by mistake, and run another beside it (Seedorf, 2024, 30'607'801). Add that record,
   and then the first one again. Ried owes 818'706. The one between gives Oberried the same revenue
   and reopens nothing, so this slip could be told from an undoing. Should it have to change the
   revenue?
3. **A year that was listed as not paid yet is never checked.** In 2026, before that year's
   transfers, correct Ried's 2024 revenue to 2'795'100, and add the record. In 2027, add the
   example's 2026 transfers, which go by the old figures, and leave `corrections` empty. It says
   "nothing is due", though Ried got 252'695 too much. That shows only if a new correction reruns
   2026. Likewise, the warning on years before the first formula ends once the run's record is added.
   Should a run warn of such years?
4. **Rounding and the yearly limit,** which is the open question in NOTES.md. With `round_to` 50'000,
   Ried pays 147'000 twice, which isn't round. But once the term has too little room, the limit no
   longer holds rounding back at all. With `round_to` 250'000 and a limit `per_municipality` of
   81'871, Ried pays at most that a year. With 81'870, it pays 250'000 in the first year. Should the
   limit hold back rounding always, never, or as now?
5. **A merger that's left out after the latest figures goes unnoticed.** Leave out Tobel's division,
   or date it 2028, and Tobel is paid 10'734 that belong to Aarwil and Seedorf. README.md warns of
   this in bold, but the example itself has no `current_municipalities`. Should the list be required?

## 2027-01-07, at c908d61

**No bug found.** This review looked where the one above didn't. It adds seven gaps for the owner to
decide, and the five above are still open.

### What was tried

- 500 random cantons with four settlements each, in about 26,000 runs that were compared with each
  other and not with a model. No amount changed with shuffled lists, scaled weights, mergers that
  change nothing, a restated formula or shifted years. With a threshold of 0, the four runs settled
  the same differences as one joint run, and the canton's yearly payments added up to its part of
  them. A record with one franc moved was always refused. Only the order of the keys in
  `--format json` follows the input.
- About 60 ways to write the JSON: exponents, points and separators in amounts, percentages as
  text, nulls, both kinds of limit at once, keys repeated by an escape, deep nesting, a byte-order
  mark, CR LF and UTF-16. Each was read as written, or refused. Also odd command lines, and names
  with quotes and terminal escapes.
- 4,261 mergers with all 128,885 revenues corrected at once, 300 real settlements, 10,000 that
  reopened nothing, and an installment due in 9028. No run took over 2 s or 620 MB.
- Several runs in one year, runs made side by side, and mergers and figures edited after a record.
- README.md's library example, unbalanced ledgers in JSON, and `record` on a case that had changed.

### Gaps for the owner to decide

None contradicts README.md or NOTES.md, but each could hurt a user. The worst is first. All start
from examples/canton.json, and exit with 0 and no warning unless it says otherwise.

1. **A second run in one year shows what's been paid as due again.** Add the record, pay out its 2027
   amounts, and later that year correct Ried's 2024 revenue to 1'895'100. Aarwil's "Due 2027" is
   113'971, of which only 6'626 is new. A case can't say that this year's installments are paid, and
   neither the table nor the CSV has the new ones by year. Ried's new 8'423 for 2027 is only in the
   JSON and the record. Should the table show them, or say that "Due" includes what may be paid?
2. **Two runs made side by side both charge what was left closed.** Correct Oberried's 2021 revenue
   to 1'237'000, which reopens nothing, and add the record. On two copies of that case, correct 2021
   to 1'001'100 for Tobel and to 11'718'900 for Aarwil, and add both records. Ried owes 44'676. One
   after the other, or together, the same corrections give 18'144. This is like gap 1 above, but no
   rule on repeats would catch it. Should a settlement's differences be checked by a rerun?
3. **Listing those that absorb a town as dissolved moves their own money.** README.md says that they
   "needn't" be listed, but with two of them it matters. Add Aarwil and Seedorf to `dissolved` in
   Tobel's division. Aarwil gets 73'950 for 107'345, and Seedorf 36'974 for 3'579.
   `current_municipalities` can't notice, since the names are the same. Should a merger in which
   several of the dissolved keep their names get a warning?
4. **A merger that's put right after a record blocks every later run.** Leave out Tobel's division,
   add the record, and then put the division back. The case exits with 1, even in 2035: "the
   settlement of 2027 has installments for Tobel, which didn't exist in 2027". Changing its weights
   to 1 and 1 is refused too. Officials have to falsify the merger or rework the record by hand, and
   README.md doesn't say how. What should they do?
5. **A credit that's undone in its own year becomes a loan.** Correct Oberried's 2021 revenue to
   662'000, add the record, and correct it back to 1'202'000. Ried's "Total" and "Earlier" add up to
   0, yet it receives 272'903 in 2027 and repays that by 2029. A new credit cancels what's still
   owed, but a new repayment doesn't cancel a credit that's still due. Should it?
6. **The CSV doesn't name the years that aren't paid yet.** Correct Ried's 2024 revenue to 2'795'100.
   The summary says to use the corrected figures for 2027 and 2028, but `--format csv` has nothing on
   them, even on standard error. That leads to gap 3 above. Should it be a warning in every format?
7. **`record` accepts an outcome that isn't its case's.** In the library, call `correct`, empty the
   case's `corrections`, and then call `case.record(outcome)`. The record reopens three years and has
   no corrections, which no run could give, and it's accepted. The next rerun of those years credits
   Ried all 409'353 again, though with warnings. Should such a settlement be refused?
