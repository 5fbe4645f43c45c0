# Reviews

## 2027-01-07, at 514243f

**No bug found.** There are five gaps for the owner to decide, below.

### What was tried

- 14,000 runs of the built program against a new model in Python, as 2,000 random cantons with seven
  runs each. They had mergers, divisions, changes of formula, ties, odd names, both limits and
  rounding. The JSON's amounts, the CSV and the record's installments all agreed. Each record was
  accepted and charged nothing again, and about 7,000 records pasted again were refused or accepted
  as README.md says.
- About 4,400 cases with one field left out, or set to an extreme or a wrong type. Each gave a result
  or a refusal, and none a panic.
- The edges of `round_to`, a correction undone and made again, shuffled input, a term that starts in
  9999, and names with line breaks or that look like spreadsheet formulas.
- A file that's cut short, doubled, empty, in Latin-1 or behind a link, the program piped into
  itself, and output that's full or closed.
- 2,000 municipalities with a window and a term of 100 years, and 30,000 with a window of 3, with
  amounts near the limits. No run took over 4 s or 300 MB.
- The library from another project, with a case and an outcome written to JSON and read back.

### Gaps for the owner to decide

Each follows README.md or NOTES.md, but could hurt a user. The worst is first. All start from
examples/canton.json, where Ried owes 409'353, and all exit with 0 and no warning.

1. **Two versions of one run's record double the debt.** Print the record, set `round_to` to 1000,
   print it again, and add both to `settlements`. They have the same year, corrections and
   differences, but their installments differ, so they aren't repeats. Ried owes 818'706. It's much
   the same if the second was printed with the revenue amended to 1'752'000 (826'287), or with
   `current_year` 2028. A warning comes only if a later correction reruns those years. Should a
   settlement's differences be checked against its corrections, or a repeat go by corrections and
   differences alone?
2. **A repeat is accepted though nothing was undone.** Add the record, leave Oberried's correction in
   `corrections` by mistake, and run another beside it (Seedorf, 2024, 30'607'801). Add that record,
   and then the first one again. Ried owes 818'706. The one between gives Oberried the same revenue
   and reopens nothing, so this slip could be told from an undoing. Should it have to change the
   revenue?
3. **A year that was listed as not paid yet is never checked.** In 2026, before that year's
   transfers, correct Ried's 2024 revenue to 2'795'100, and add the record. In 2027, add the
   example's 2026 transfers, which go by the old figures, and leave `corrections` empty. It says
   "nothing is due", though Ried got 252'695 too much. That shows only if a new correction reruns
   2026. Likewise, the warning on years before the first formula ends once the run's record is added.
   Should a run warn of such years?
4. **Rounding and the yearly limit,** which is the open question in NOTES.md. With `round_to` 50'000,
   Ried pays 147'000 twice, which isn't round. But once the term has too little room, the limit no
   longer holds rounding back at all. With `round_to` 250'000 and a limit `per_municipality` of
   81'871, Ried pays at most that a year. With 81'870, it pays 250'000 in the first year. Should the
   limit hold back rounding always, never, or as now?
5. **A merger that's left out after the latest figures goes unnoticed.** Leave out Tobel's division,
   or date it 2028, and Tobel is paid 10'734 that belong to Aarwil and Seedorf. README.md warns of
   this in bold, but the example itself has no `current_municipalities`. Should the list be required?
