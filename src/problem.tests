fn message(problem: Problem) -> Text { problem.text() }

test message {
  :listed_twice("Au")                   => "Au is listed twice among the municipalities"
  :does_not_exist("Au", 2020, :mergers) => "the mergers of 2020 name Au, which didn't exist then"
  :dissolved_twice("Au", 2020)          => "Au is dissolved twice in 2020"
  :merger_order_unclear("Au", 2020)     => "Au is dissolved by one merger of 2020 and a successor in another, so their order is unclear"
  :year_given_twice(2020, :transfers)   => "the transfers of 2020 are given twice"
  :figures_missing("Au", 2020)          => "the figures of 2020 leave out Au"
  :corrected_twice("Au", 2020)          => "the revenue of Au in 2020 is corrected twice"
  :too_large(2020, :figures)            => "the figures of 2020 come to over a trillion francs or 100 million residents"
  :in_the_future(2030, :figures)        => "the figures of 2030 are after the current year"
  :no_formula(2020)                     => "there are transfers for 2020, but no formula applies to it"
  :two_formulas(2020)                   => "two formulas apply from 2020"
}
