# Notes

## Open questions about the spec

There are none.

## Rules that must always hold

1. **Balance.** Each year's contributions, the canton's included, equal its payouts in whole francs.
   That goes for the years that are rerun and for the years of repayment.
2. **Which years.** Every past year whose averaging window includes the error is rerun, and no
   other. A year before the first formula has no window, but is named in a warning if that formula's
   would include the error. Only the new corrections count as the error, and not those in
   settlements.
3. **Reopening.** A year is reopened for everyone or for no one, according to the threshold.
4. **Successors.** A dissolved municipality's difference passes in full to its successors, and to
   nobody else.
5. **Today's names.** If officials list today's municipalities, the table has a row for each of
   them, and nobody else pays or receives.
6. **Nothing is charged twice or lost.** A reopened year's transfers, settled differences and new
   differences add up to its rerun. Phasing and rounding change when a party pays, and never how
   much: its new installments add up to its "Total", and its "Due" columns to that plus "Earlier".
7. **The formula.** Only the weak receive, only the strong pay, and nobody pays more than the
   formula's rate. No municipality without residents in a year's window has a transfer for that
   year.
8. **The yearly limit.** A new installment never takes a municipality over its yearly limit, if the
   term allows that. Rounding never takes one over its limit, or further over it, whatever the term.
9. **Checks.** No run succeeds in silence while a year that's checked has an unexplained amount. The
   check reopens nothing, changes no amount and refuses nothing.
10. **Refusals.** Missing or contradictory records are refused, and never guessed at.
11. **The record.** Every record that's printed is accepted when it's added to its case.

## Other rules

These are the ones that neither SPEC.md nor README.md gives.

### Amounts

- There are no progressive rates, no compensation for special burdens, and no interest.
- Only revenues can be corrected. Corrections that are supplied together are judged together.
- The threshold applies to each year by itself, before differences are passed on to successors.
  Each year's differences are passed on and rounded separately, and then netted for phasing.
- A franc or a resident that's left over from a division goes to the largest remainder, and in a tie
  to the name that sorts first by its UTF-8 bytes. So the order of the input never matters.

### Mergers and names

- A merger's weights also divide the dissolved municipalities' figures in later windows.
- The mergers of one year take effect together. A municipality can't be dissolved by one of them
  and be a successor in another.
- A merger after the current year has to be valid, but has no effect, even on installments that fall
  due after it. It still gets the warning if it pools a survivor's amounts.
- A name from long ago may come back. After the latest figures it counts as new, and needs
  `current_municipalities`, even if transfers name it or it's gone again by today.
- Names are compared exactly as they're written. The canton's row is always the last, even if a
  municipality is called "(canton)".

### Installments

- A limit per resident goes by the latest population in the figures, passed on through later
  mergers.
- An installment is at least a franc, so a limit of 0 spreads 3 francs over 3 years, even if the
  term is longer.
- Rounding can make the last installments shrink, even if they were multiples, or fall away.
- Earlier installments keep their years, even if a merger or a lower limit leaves them over the
  limit, or they run past the longest term. A credit cancels those too.
- A year of the schedule lists only those who pay or receive in it, once earlier and new
  installments are netted. One with nothing due keeps its column if a later one has something.

### Settlements

- An empty `settlements` counts as none. Several may have the same year. Each needs all five fields.
- A reopened year whose differences are all 0 is still in the record, but doesn't tell two
  settlements apart. A repeat that has installments is refused even if the earlier one has none.
- Each pair of repeats needs a different revenue between them. The settlement that gives it counts
  even if it reopened nothing, or if the next one gave the pair's revenue again.
- A run's record isn't printed if it would then be refused. That takes a record that repeats a
  settlement, or amounts at the limit of the arithmetic. The other formats still print.
- A settlement's corrections need their tax years' figures, which have to be within the limits after
  each settlement. A case with no corrections still needs some figures.

### Refusals and warnings

- Every tax year that's supplied has to cover all of its municipalities, even if no window needs it.
  A revenue can't be negative, and a population can't be 0.
- An affected year before the current one has to have transfers. From the current year on, one
  without transfers is listed as not paid yet.
- Figures or transfers after the current year are refused, and so are transfers from before the
  first formula, and unknown or repeated names in the JSON.
- `payout_below` can be at most 100%, `contribution_above` 1000%, and a limit per resident a million
  francs.
- A municipality with no residents is refused even in a rerun that stays closed. One that exists in
  no year that's rerun isn't refused: it takes its share, and its limit per resident is 0.
- An empty `current_municipalities` counts as given, and so is refused. If the list and the mergers
  differ on several names, one that the list leaves out is named first.
- What the JSON reader refuses in a settlement, such as a key that's written twice, is named by its
  position, as in `settlements[0]`, and not by its year.
- A year that's both checked and rerun has one warning, and those warnings go in order of year. None
  says "uncorrected" if the case has settlements.
- If the reader of its output closes the pipe, the command ends by SIGPIPE, and not with code 3.
