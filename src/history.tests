import ./fixtures { merger_of }

fn history_of(mergers: [Merger]) -> History { History.new(["A", "B", "C"], mergers) }

fn passed(mergers: [Merger], from_year: Int = 2000, to_year: Int = 2030) -> List<(Text, Int)> {
  amounts: Amounts = Map.of_pairs([("A", -101), ("B", 20), ("C", 3)])
  history_of(mergers).pass_on(amounts, from_year, to_year).into_list().sorted()
}

test "a new municipality takes on all that its predecessors had" {
  expect passed([merger_of(2010, ["A", "B"], [("AB", 1)])]) == [("AB", -81), ("C", 3)]
}

test "an absorption can be written with or without the one that stays" {
  expect passed([merger_of(2010, ["A"], [("B", 1)])]) == [("B", -81), ("C", 3)]
  expect passed([merger_of(2010, ["A", "B"], [("B", 1)])]) == [("B", -81), ("C", 3)]
}

test "a division goes by the weights, and a tie by the name" {
  expect passed([merger_of(2010, ["A"], [("B", 3), ("C", 1)])]) == [("B", -56), ("C", -22)]
  expect passed([merger_of(2010, ["A"], [("C", 1), ("B", 1)])]) == [("B", -31), ("C", -47)]
}

test "two mergers of one year can have the same successor" {
  into_c = [merger_of(2010, ["A"], [("C", 1), ("D", 1)]), merger_of(2010, ["B"], [("C", 1)])]
  expect passed(into_c) == [("C", -28), ("D", -50)]
  expect passed([into_c[1], into_c[0]]) == [("C", -28), ("D", -50)]
}

test "a municipality can be divided in the year that one of its heirs merges" {
  b_and_c = merger_of(2010, ["B", "C"], [("BC", 1)])
  expect passed([
    merger_of(2010, ["A"], [("B", 1), ("D", 1)]),
    b_and_c,
  ]) fails :merger_order_unclear("B", 2010)
  expect passed([merger_of(2010, ["A"], [("BC", 1), ("D", 1)]), b_and_c])
    == [("BC", -28), ("D", -50)]

  // It isn't the same as one merger, which gives D a share of what B and C had.
  expect passed([merger_of(2010, ["A", "B", "C"], [("BC", 1), ("D", 1)])])
    == [("BC", -39), ("D", -39)]
}

test "two mergers of one year that pool their survivors are told apart, in order of name" {
  mergers = [
    merger_of(2010, ["C", "D"], [("D", 1), ("E", 1)]),
    merger_of(2010, ["B", "A"], [("B", 1), ("A", 1), ("E", 1)]),
  ]
  expect History.new(["A", "B", "C", "D"], mergers).poolings()
    == [Pooling { year: 2010, survivors: ["A", "B"] }, Pooling { year: 2010, survivors: ["D"] }]
}

test "a chain is followed in order of year, however it's listed" {
  chain = [merger_of(2020, ["AB"], [("C", 1)]), merger_of(2010, ["A", "B"], [("AB", 1)])]
  expect passed(chain) == [("C", -78)]
  expect passed(chain, to_year: 2019) == [("AB", -81), ("C", 3)]
}

test "a merger counts from the start of its year" {
  mergers = [merger_of(2010, ["A"], [("A", 1), ("D", 1)])]
  expect passed(mergers, 2009, 2010) == [("A", -51), ("B", 20), ("C", 3), ("D", -50)]
  expect passed(mergers, 2010, 2011) == passed([])
  expect history_of(mergers).municipalities_in(2009).keys().sorted() == ["A", "B", "C"]
  expect history_of(mergers).municipalities_in(2010).keys().sorted() == ["A", "B", "C", "D"]
}

test "a history that contradicts itself is refused" {
  a_into_b = merger_of(2010, ["A"], [("B", 1)])
  expect History.new(["A", "A"], []) fails :listed_twice("A")
  expect history_of([a_into_b, merger_of(2011, ["A"], [("C", 1)])]) fails :does_not_exist(
    "A",
    2011,
    :mergers,
  )
  expect history_of([a_into_b, merger_of(2010, ["A"], [("C", 1)])]) fails :dissolved_twice(
    "A",
    2010,
  )
  expect history_of([a_into_b, merger_of(2010, ["B"], [("C", 1)])]) fails :merger_order_unclear(
    "B",
    2010,
  )
}
