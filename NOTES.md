# Notes

## Open questions about the spec

- Should a year that can't be checked get a warning of its own? The ticket passes over one whose
  window lacks figures. One in which a municipality has no residents over the whole window is passed
  over too, since the formula has no result for it and the check refuses nothing.
- Should a run fail if standard error can't be written? The warning of an unexplained amount is then
  lost, and the exit code is still 0, as for any warning.

## Rules that must always hold

1. Each year's contributions, the canton's included, equal its payouts in whole francs. That goes
   for the years that are rerun and for the years of repayment.
2. Every past year whose averaging window includes the error is rerun, and no other. A year before
   the first formula has no window, but is named in a warning if that formula's would include the
   error. Only the new corrections count as the error, and not those in settlements.
3. A year is reopened for everyone or for no one, according to the threshold.
4. A dissolved municipality's difference passes in full to its successors, and to nobody else.
5. Phasing changes when a municipality pays, and never how much.
6. Only the weak receive, only the strong pay, and nobody pays more than the formula's rate.
7. Missing or contradictory records are refused, and never guessed at.
8. If officials list today's municipalities, the table has a row for each of them, and nobody else
   pays or receives.
9. No municipality without residents in a year's window is given a transfer for that year.
10. Nothing is charged twice or lost. A reopened year's transfers, settled differences and new
    differences add up to its rerun, and each party's "Due" columns add up to "Total" plus
    "Earlier".
11. A new installment never takes a municipality over its yearly limit, if the term allows that.
    Rounding never takes one over its limit, or further over it, whatever the term.
12. Every record that's printed is accepted when it's added to its case.
13. A case without settlements has no "Earlier" or "New" column, and the rules on settlements change
    nothing that it prints, apart from adding fields to the JSON.
14. Rounding changes nobody's "Total", and each party's new installments still add up to it.
15. With `round_to` left out or 1, rounding changes nothing that's printed.
16. No run succeeds in silence while a year that's checked has an unexplained amount. The check
    reopens nothing, changes no amount and refuses nothing.

## Other rules

- Officials supply the numbers of one family of formulas. The canton pays what contributions leave
  open, and never keeps a surplus. There are no progressive rates, and no compensation for special
  burdens.
- Officials choose what the threshold measures: the largest difference of any one party, the canton
  included, or all the francs that would change hands. Reaching it exactly reopens the year.
- A rerun is compared with what was really paid. If that doesn't follow from the formula and the
  reported figures, the mismatch counts toward the threshold and is corrected too, with a warning.
- The canton waits while a repayment is phased, and gets no interest.
- If a repayment can't keep to both the yearly limit and the longest term, the term wins.
- Only a new repayment is rounded, once it's phased. From the earliest year on, each installment
  goes up to a multiple of `round_to`, but to no more than is left to repay. So the last ones can
  shrink, even if they were multiples, or fall away.
- Earlier installments keep their years, even if a merger or a lower limit leaves them over the
  limit, or they run past the longest term. A credit cancels those too.
- Successors share by the merger's weights, which also divide the dissolved municipalities' figures
  in later windows.
- A division gives each successor whole residents, so the parts needn't be quite as strong as the
  town was.
- A franc left over from a division goes to the largest remainder, and in a tie to the name that
  sorts first by its UTF-8 bytes. So the order of the input never matters.
- A leftover resident in a division is placed in the same way.
- A municipality with no residents is refused even in a rerun that stays closed. One that exists in
  no year that's rerun isn't refused: it takes its share, and its limit per resident is 0.
- Names are compared exactly as they're written. The canton's row is always the last, even if a
  municipality is called "(canton)".
- The threshold applies to each year by itself, before differences are passed on to successors.
  Each year's differences are passed on and rounded separately, and then netted for phasing.
- A limit per resident goes by the latest population in the figures, passed on through later
  mergers. Earlier installments take the leftover francs.
- An installment is at least a franc, so a limit of 0 spreads 3 francs over 3 years, even if the
  term is longer. A year of the schedule lists only those who pay or receive in it, once earlier and
  new installments are netted. One with nothing due keeps its column if a later one has something.
- A merger after the current year is checked, but has no effect, even on installments that fall due
  after it. It still gets the warning if it pools a survivor's amounts.
- A name from long ago may come back. After the latest figures it counts as new, and needs
  `current_municipalities`, even if transfers name it or it's gone again by today.
- An empty `current_municipalities` counts as given, and so is refused. If the list and the mergers
  differ on several names, one that the list leaves out is named first.
- The mergers of one year take effect together. A municipality can't be dissolved by one of them
  and be a successor in another.
- Every tax year that's supplied has to cover all of its municipalities, even if no window needs it.
  A revenue can't be negative, and a population can't be 0.
- An empty `settlements` counts as none. Several may have the same year. Each needs all five fields.
- A reopened year whose differences are all 0 doesn't tell two settlements apart. A repeat that has
  installments is refused even if the earlier one has none.
- Each pair of repeats needs a different revenue between them. The settlement that gives it counts
  even if it reopened nothing, or if the next one gave the pair's revenue again.
- A reopened year whose differences are all 0 is still in the record.
- A run's record isn't printed if it would then be refused. That takes a record that repeats a
  settlement, or amounts at the limit of the arithmetic. The other formats still print.
- A settlement's corrections need their tax years' figures, which have to be within the limits after
  each settlement. A case with no corrections still needs some figures.
- A year that's both checked and rerun has one warning, and those warnings go in order of year. None
  says "uncorrected" if the case has settlements.
- What the JSON reader refuses in a settlement, such as a key that's written twice, is named by its
  position, as in `settlements[0]`, and not by its year.
- Only revenues can be corrected. Corrections that are supplied together are judged together.
- An affected year before the current one has to have transfers. From the current year on, one
  without transfers is listed as not paid yet.
- Figures or transfers after the current year are refused, and so are transfers from before the
  first formula, and unknown or repeated names in the JSON.
- `payout_below` can be at most 100%, `contribution_above` 1000%, and a limit per resident a million
  francs.
- If the reader of its output closes the pipe, the command ends by SIGPIPE, and not with code 3. A
  warning that can't be written doesn't change the exit code.
