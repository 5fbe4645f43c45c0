// Finds a record that was added twice, and so would be charged twice.
part of settlement

// What a repeat has in common with its original. A run that's printed again can have another year,
// term or rounding, so only its corrections and differences count. The differences are lists by
// year, since a Map can't be part of a key. They leave out the canton's, which balances the others.
data RepeatKey { corrections: List<Correction>, differences: List<(Int, List<(Text, Int)>)> }

// Takes a tidied settlement, so that neither order nor amounts of 0 count.
fn RepeatKey.new(tidy: Settlement) -> RepeatKey {
  reopened = tidy.reopened.filter(entry => not entry.municipalities.is_empty())
  RepeatKey {
    corrections: tidy.corrections,
    differences: reopened.map(entry => (Int(entry.year), entry.municipalities.into_list())),
  }
}

// A corrected revenue, and the position of the settlement since which none has changed it.
data UnchangedRevenue { revenue: Int, since: Int }

// What has to be remembered of the settlements so far, to tell whether the next is a repeat.
type RepeatFinder {
  positions: Map<RepeatKey, Int> = Map(),                // Of the latest settlement with each key.
  revenues: Map<(Text, Int), UnchangedRevenue> = Map(),  // By municipality and tax year.
}

// Refuses a repeat, unless one of its revenues was changed in between. Its latest twin decides,
// since what comes after that comes after the others too.
fn RepeatFinder.add(edit self, settlement: Settlement, at: Int) {
  var last_change = 0
  for each in settlement.corrections {
    new = UnchangedRevenue { revenue: each.revenue, since: at }
    edit known = @revenues.get_or_insert((Text(each.municipality), Int(each.year)), new)
    if known.revenue != new.revenue { known = new }
    last_change = max(last_change, known.since)
  }

  tidy = settlement.tidied()
  key = RepeatKey(tidy)

  // Two runs that charge nothing may well print the same record.
  is_charged = not tidy.installments.is_empty()
  if is_charged and @positions.get(key) is some(twin) and last_change <= twin {
    fail if twin == at - 1 { Fault.repeated } else { Fault.repeats_earlier }
  }

  @positions[key] = at
}
