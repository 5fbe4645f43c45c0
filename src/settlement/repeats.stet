// Finds a record that was added twice, and so would be charged twice.
part of settlement

// A tidied settlement's corrections and differences, as text. A repeat has the same.
fn Settlement.substance(self) -> Text {
  differences = @reopened.filter(entry => not entry.municipalities.is_empty())
  json.encode(@corrections) + json.encode(differences)
}

// The latest revenue that settlements give, and the position from which they all give it.
data Given { revenue: Int, since: Int }

// The position of the latest settlement so far to have had each substance, and the revenue for each
// municipality and tax year.
type Latest { positions: Map<Text, Int> = Map(), revenues: Map<(Text, Int), Given> = Map() }

// Refuses a repeat, unless one of its revenues was changed in between. Its latest twin decides,
// since what comes after that comes after the others too.
fn Latest.add(edit self, settlement: Settlement, at: Int) {
  var last_change = 0
  for each in settlement.corrections {
    new = Given { revenue: each.revenue, since: at }
    edit given = @revenues.get_or_insert((Text(each.municipality), Int(each.year)), new)
    if given.revenue != new.revenue { given = new }
    last_change = max(last_change, given.since)
  }

  tidy = settlement.tidied()
  substance = tidy.substance()

  // Two runs that charge nothing may well print the same record.
  is_charged = not tidy.installments.is_empty()
  if is_charged and @positions.get(substance) is some(twin) and last_change <= twin {
    fail if twin == at - 1 { Fault.repeated } else { Fault.repeats_earlier }
  }

  @positions[substance] = at
}
