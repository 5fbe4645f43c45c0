// The ways in which the supplied records can be incomplete or contradict each other.

pub module

pub type Problem =
  | listed_twice(name: Text)
  | does_not_exist(name: Text, year: Int, source: Source)
  | dissolved_twice(name: Text, year: Int)
  | merger_order_unclear(name: Text, year: Int)
  | year_given_twice(year: Int, source: Source)
  | year_missing(year: Int, source: Source)
  | figures_missing(name: Text, year: Int)
  | corrected_twice(name: Text, year: Int)
  | too_large(year: Int, source: Source)
  | unbalanced(year: Int, surplus: Int)
  | in_the_future(year: Int, source: Source)
  | no_formula(year: Int)
  | two_formulas(year: Int)
  | current_listed_twice(name: Text)
  | current_left_out(name: Text, year: Int)
  | current_does_not_exist(name: Text, year: Int)
  | successor_unconfirmed(name: Text, year: Int)
  | no_residents(name: Text, year: Int)

// The part of the records that a problem is in.
pub type Source = mergers | figures | corrections | transfers

pub Problem is Shown {
  fn text(self) -> Text {
    match self {
      :listed_twice(name) => "{name} is listed twice among the municipalities"
      :does_not_exist(name, year, source) =>
        "the {source} of {year} name {name}, which didn't exist then"
      :dissolved_twice(name, year) => "{name} is dissolved twice in {year}"
      :merger_order_unclear(name, year) =>
        "{name} is dissolved by one merger of {year} and a successor in another, "
          + "so their order is unclear"
      :year_given_twice(year, source) => "the {source} of {year} are given twice"
      :year_missing(year, source) => "the {source} of {year} are needed, but missing"
      :figures_missing(name, year) => "the figures of {year} leave out {name}"
      :corrected_twice(name, year) => "the revenue of {name} in {year} is corrected twice"
      :too_large(year, source) =>
        "the {source} of {year} come to over a trillion francs or 100 million residents"
      :unbalanced(year, surplus) =>
        "the transfers of {year} add up to {surplus} and not 0; what's paid in is negative"
      :in_the_future(year, source) => "the {source} of {year} are after the current year"
      :no_formula(year) => "there are transfers for {year}, but no formula applies to it"
      :two_formulas(year) => "two formulas apply from {year}"
      :current_listed_twice(name) => "{name} is listed twice in current_municipalities"
      :current_left_out(name, year) =>
        "by the mergers, {name} exists in {year}, but current_municipalities leaves it out"
      :current_does_not_exist(name, year) =>
        "current_municipalities has {name}, but by the mergers it doesn't exist in {year}"
      :successor_unconfirmed(name, year) =>
        "{name} is a new successor in {year}, after the latest figures, so list today's "
          + "municipalities in current_municipalities"
      :no_residents(name, year) =>
        "{name} has no residents in the window for {year}, so check the mergers' weights"
    }
  }
}
