import ./fixtures { merger_of }

// Takes each municipality's name, population and revenue.
fn tax_year(year: Year, rows: [(Name, Population, Revenue)]) -> TaxYear {
  municipalities =
    Map.of(rows, ((name, population, revenue)) => (name, Figures { population, revenue }))
  TaxYear { year, municipalities }
}

// In 2021, B is divided between A and the new C.
fn division() -> History {
  History.new(["B", "A"], [merger_of(2021, ["B"], [("A", 1), ("C", 3)])])
}

fn two_years() -> TaxRecords {
  before = tax_year(2020, [("B", 40, 800), ("A", 10, 100)])
  after = tax_year(2021, [("C", 31, 650), ("A", 21, 310)])
  TaxRecords.new([after, before], division())
}

fn totals_for_2022(records: TaxRecords, first: Int = 2020) -> List<(Text, Int, Int)> {
  records.tax_bases(Window { first, last: 2021 }, 2022, division())
    .map((name, base) => (name, Int(base.population), Int(base.revenue)))
}

fn correction(municipality: Name, year: Year, revenue: Revenue = 0) -> Correction {
  Correction { municipality, year, revenue }
}

test "a window that spans a division counts the predecessor's figures" {
  expect totals_for_2022(two_years()) == [("A", 41, 610), ("C", 61, 1250)]
}

test "a dissolved municipality's correction reaches its successors' tax bases" {
  expect totals_for_2022(two_years().corrected([correction("B", 2020, 1200)]))
    == [("A", 41, 710), ("C", 61, 1550)]
}

test "a window with a missing year is refused" {
  expect totals_for_2022(two_years(), first: 2019) fails :year_missing(2019, :figures)
}

test "figures have to cover just the municipalities of their year, once" {
  complete = tax_year(2020, [("A", 1, 1), ("B", 1, 1)])
  expect TaxRecords.new([complete, complete], division()) fails :year_given_twice(2020, :figures)
  expect TaxRecords.new([tax_year(2020, [("A", 1, 1)])], division()) fails :figures_missing(
    "B",
    2020,
  )
  expect TaxRecords.new([TaxYear { ..complete, year: 2021 }], division()) fails :does_not_exist(
    "B",
    2021,
    :figures,
  )
}

test "a correction has to replace one reported figure" {
  expect two_years().corrected([correction("A", 2019)]) fails :year_missing(2019, :figures)
  expect two_years().corrected([correction("C", 2020)]) fails :does_not_exist(
    "C",
    2020,
    :corrections,
  )
  expect two_years()
    .corrected([correction("A", 2020, 1), correction("A", 2020, 2)]) fails :corrected_twice(
      "A",
      2020,
    )
}

test "a year's totals are limited" {
  expect TaxRecords.new(
    [tax_year(2020, [("A", 1, max_francs), ("B", 1, 1)])],
    division(),
  ) fails :too_large(2020, :figures)
  expect TaxRecords.new(
    [tax_year(2020, [("A", max_residents, 1), ("B", 1, 1)])],
    division(),
  ) fails :too_large(2020, :figures)
  expect two_years().corrected([correction("A", 2020, max_francs)]) fails :too_large(
    2020,
    :corrections,
  )
}

test "residents come from the latest figures, and follow later mergers" {
  expect two_years().residents(2027, division()) == Map.of_pairs([("A", 21), ("C", 31)])

  only_2020 = TaxRecords.new([tax_year(2020, [("B", 40, 800), ("A", 10, 100)])], division())
  expect only_2020.residents(2027, division()) == Map.of_pairs([("A", 20), ("C", 30)])
}
