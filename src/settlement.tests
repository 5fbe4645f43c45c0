import ./fixtures { merger_of }

// B is divided between A and the new C in 2022, and A becomes D in 2024.
fn mergers() -> History {
  History.new(
    ["A", "B"],
    [merger_of(2022, ["B"], [("A", 1), ("C", 2)]), merger_of(2024, ["A"], [("D", 1)])],
  )
}

fn entry(year: EntryYear, amounts: List<(Text, Int)>) -> Entry {
  Entry { year, canton: -amounts.sum(each => each.1), municipalities: Map.of_pairs(amounts) }
}

// Each year's 10 francs are divided by themselves, which gives A 6 in all and not 7.
fn valid() -> Settlement {
  Settlement {
    year: 2023,
    corrections: [],
    reopened: [entry(2020, [("B", -10)]), entry(2021, [("B", -10)])],
    unpaid_years: [],
    installments: [entry(2023, [("A", -3), ("C", -14)]), entry(2024, [("A", -3)])],
  }
}

// It's 2025, and there are transfers from 2020 to 2024.
fn refusal(settlements: [Settlement]) -> Text? {
  paid = Map.of([2020, 2021, 2022, 2023, 2024], year => (year, Ledger.empty()))
  validate(settlements, 2025, paid, mergers()) catch problem { return problem.text() }
  none
}

fn with_reopened(extra: Entry) -> Text? {
  refusal([Settlement { ..valid(), reopened: valid().reopened + [extra] }])
}

fn with_installment(extra: Entry) -> Text? {
  refusal([Settlement { ..valid(), installments: valid().installments + [extra] }])
}

fn idle(year: Year) -> Settlement {
  Settlement { year, corrections: [], reopened: [], unpaid_years: [], installments: [] }
}

test "settlements go oldest first, up to the current year" {
  expect refusal([idle(2023), valid(), idle(2025)]) is none
  expect refusal([valid(), idle(2022)])
    == "the settlement of 2022 comes after that of 2023, but the oldest has to be first"
  expect refusal([idle(2026)]) == "the settlement of 2026 is after the current year"
}

test "a repeat is refused however it's laid out, unless it has no installments" {
  var shuffled = valid()
  shuffled.reopened.reverse()
  shuffled.installments.push(entry(2030, [("A", 0)]))
  expect refusal([valid(), each(valid(), shuffled)])
    == "the settlement of 2023 repeats the one before it"
  expect refusal([idle(2023), idle(2023)]) is none
}

fn correcting(
  settlement: Settlement,
  revenues: [(ledger.Name, Year)],
  revenue: Int = 1,
) -> Settlement {
  corrections = revenues.map(((municipality, year)) => Correction { municipality, year, revenue })
  Settlement { ..settlement, corrections }
}

const repeats_earlier = "the settlement of 2023 repeats an earlier one, and none between them "
  + "gives a different revenue for a municipality and tax year that they correct"

test "a repeat of any earlier one is refused, unless one between gives a different revenue" {
  first = correcting(valid(), [("A", 2019), ("B", 2020)])
  again = each(first, correcting(valid(), [("B", 2020), ("A", 2019)]))
  other = correcting(each(valid(), idle(2023)), [("A", 2020), ("B", 2019)], 2)
  undoing = correcting(idle(2023), [("A", 2018), ("B", 2020)], 2)
  restating = correcting(idle(2023), [("A", 2018), ("B", 2020)])
  expect refusal([first, other, again]) == repeats_earlier
  expect refusal([first, other, undoing, again]) is none
  expect refusal([undoing, first, other, again, undoing]) == repeats_earlier
  expect refusal([first, restating, again]) == repeats_earlier
  expect refusal([first, undoing, restating, again]) is none

  // Each pair needs its own.
  expect refusal([first, undoing, again, undoing, first]) is none
  expect refusal([first, undoing, first, other, again]) == repeats_earlier
  expect refusal([first, undoing, first, again])
    == "the settlement of 2023 repeats the one before it"
}

test "one that corrects nothing can't have been undone" {
  expect refusal([valid(), correcting(idle(2023), [("A", 2019)]), valid()]) == repeats_earlier
}

// Differences that cancel out need no installments, but may have some.
type Charge = nothing | debt | canceling | canceling_in_installments

// What a settlement decides. It may give A and B each a higher or a lower revenue.
data Kind { charge: Charge, raises_a: Bool?, raises_b: Bool? }

fn Kind.has_installments(self) -> Bool { @charge is :debt | :canceling_in_installments }

fn Kind.has_differences_of(self, other: Kind) -> Bool {
  @charge == other.charge or [@charge, other.charge].all(each => each.name.starts_with("canceling"))
}

// Its position sets all that doesn't count: the year, unpaid years, installments and amounts of 0.
fn Kind.settlement(self, at: Size) -> Settlement {
  var settlement = Settlement { ..idle(min(2022 + at, 2023)), unpaid_years: [2025 + at % 2] }
  for (municipality, raises) in [("A", @raises_a), ("B", @raises_b)] {
    is_higher = raises else continue
    revenue = if is_higher { 2 } else { 1 }
    settlement.corrections.push(Correction { municipality, year: 2019, revenue })
  }

  canceling: List<Entry> = [entry(2020, [("A", 1)]), entry(2021, [("A", -1)])]
  last = 2024 + at % 3
  (reopened, installments): (List<Entry>, List<Entry>) = match @charge {
    :nothing => ([], [])
    :debt => (valid().reopened, [valid().installments[0], entry(last, [("A", -3)])])
    :canceling => (canceling, [])
    :canceling_in_installments => (canceling, [entry(2023, [("A", 1)]), entry(last, [("A", -1)])])
  }

  settlement.reopened = reopened
  settlement.installments = installments
  if at % 2 == 1 { settlement.reopened.push(entry(2022, [("C", 0)])) }
  settlement
}

fn are_different(raises: Bool?, other: Bool?) -> Bool {
  raises is not none and other is not none and raises != other
}

// In one of the two runs, most have the first one's corrections, so that repeats are common.
test "a list is refused just if some pair in it is such a repeat" (drawn: List<Kind>) {
  var kinds = List<Kind>(), settlements = List<Settlement>(), has_repeat = false
  is_alike = each(false, true)
  for j, next in drawn {
    kind = if is_alike and j % 3 != 1 { Kind { ..drawn[0], charge: next.charge } } else { next }
    for i, earlier in kinds {
      is_repeat = kind.has_differences_of(earlier)
        and (kind.raises_a, kind.raises_b) == (earlier.raises_a, earlier.raises_b)
      is_excused = kinds[i + 1..].any(between => {
        are_different(between.raises_a, kind.raises_a)
          or are_different(between.raises_b, kind.raises_b)
      })

      if is_repeat and kind.has_installments() and not is_excused { has_repeat = true }
    }

    kinds.push(kind)
    settlements.push(kind.settlement(j))
    expect refusal(settlements).map(message => message.contains("repeats"))
      == if has_repeat { some(true) } else { none }
    if has_repeat { return }
  }
}

test "a reopened year has transfers, is given once, balances and has the names of its time" {
  expect with_reopened(entry(2023, [("C", 0)])) is none
  expect with_reopened(entry(2019, []))
    == "the settlement of 2023 reopens 2019, which has no transfers"
  expect with_reopened(entry(2024, []))
    == "the settlement of 2023 reopens 2024, which is after its own year"
  expect with_reopened(entry(2021, []))
    == "the settlement of 2023 gives the differences of 2021 twice"
  expect with_reopened(entry(2022, [("B", 0)]))
    == "the settlement of 2023 has differences for B, which didn't exist in 2022"
  expect with_reopened(Entry { ..entry(2022, []), canton: 1 })
    == "the settlement of 2023 has differences for 2022 that add up to 1 and not 0"
}

test "an installment isn't early, is given once, balances and has the settlement's names" {
  expect with_installment(entry(2022, []))
    == "the settlement of 2023 has installments for 2022, which is before its own year"
  expect with_installment(entry(2024, []))
    == "the settlement of 2023 gives the installments of 2024 twice"
  expect with_installment(entry(2025, [("D", 0)]))
    == "the settlement of 2023 has installments for D, which didn't exist in 2023"
  expect with_installment(Entry { ..entry(2025, []), canton: -1 })
    == "the settlement of 2023 has installments for 2025 that add up to -1 and not 0"
}

test "each municipality's installments add up to its differences" {
  expect with_installment(entry(2025, [("C", 1), ("A", -1)]))
    == "the settlement of 2023 gives A installments that add up to -7, but differences of -6"
  expect refusal([Settlement { ..valid(), installments: [entry(2023, [("A", -6)])] }])
    == "the settlement of 2023 gives C installments that add up to 0, but differences of -14"
}

test "amounts that couldn't be added up are refused" {
  huge = each(Int.min_value(), Int.max_value())
  expect with_installment(Entry { ..entry(2025, [("A", 1)]), canton: huge })
    == "the settlement of 2023 takes the settlements' amounts to over 10^18 francs in all"

  quarter = max_volume / 4
  at_limit = Settlement {
    ..idle(2022),
    reopened: [entry(2022, [("A", quarter)])],
    installments: [entry(2022, [("A", quarter)])],
  }

  expect refusal([at_limit]) is none
  expect refusal([at_limit, valid()]) is not none
}
