// The ways in which the supplied records can be incomplete or contradict each other.

pub module

pub type Problem =
  | listed_twice(name: Text)
  | does_not_exist(name: Text, year: Int, source: Source)
  | dissolved_twice(name: Text, year: Int)
  | merger_order_unclear(name: Text, year: Int)
  | year_given_twice(year: Int, source: Source)
  | year_missing(year: Int, source: Source)
  | figures_missing(name: Text, year: Int)
  | corrected_twice(name: Text, year: Int)
  | too_large(year: Int, source: Source)
  | unbalanced(year: Int, surplus: Int)
  | in_the_future(year: Int, source: Source)
  | no_formula(year: Int)
  | two_formulas(year: Int)
  | current_listed_twice(name: Text)
  | current_left_out(name: Text, year: Int)
  | current_does_not_exist(name: Text, year: Int)
  | successor_unconfirmed(name: Text, year: Int)
  | no_residents(name: Text, year: Int)
  | no_corrections
  | in_settlement(year: Int, fault: Fault)
  | unrecordable(Problem)

// What's wrong with a settlement.
pub type Fault =
  | out_of_order(follows: Int)
  | in_the_future
  | repeated
  | repeats_earlier
  | wrong_corrections(Problem)
  | reopens_unpaid(year: Int)
  | reopens_later(year: Int)
  | due_earlier(year: Int)
  | does_not_exist(name: Text, year: Int, entries: Entries)
  | year_given_twice(year: Int, entries: Entries)
  | unbalanced(year: Int, surplus: Int, entries: Entries)
  | does_not_add_up(name: Text, installments: Int, differences: Int)
  | too_large

pub type Entries = differences | installments

// The part of the records that a problem is in.
pub type Source = mergers | figures | corrections | transfers

pub Problem is Shown {
  fn text(self) -> Text {
    match self {
      :listed_twice(name) => "{name} is listed twice among the municipalities"
      :does_not_exist(name, year, source) =>
        "the {source} of {year} name {name}, which didn't exist then"
      :dissolved_twice(name, year) => "{name} is dissolved twice in {year}"
      :merger_order_unclear(name, year) =>
        "{name} is dissolved by one merger of {year} and a successor in another, "
          + "so their order is unclear"
      :year_given_twice(year, source) => "the {source} of {year} are given twice"
      :year_missing(year, source) => "the {source} of {year} are needed, but missing"
      :figures_missing(name, year) => "the figures of {year} leave out {name}"
      :corrected_twice(name, year) => "the revenue of {name} in {year} is corrected twice"
      :too_large(year, source) =>
        "the {source} of {year} come to over a trillion francs or 100 million residents"
      :unbalanced(year, surplus) =>
        "the transfers of {year} add up to {surplus} and not 0; what's paid in is negative"
      :in_the_future(year, source) => "the {source} of {year} are after the current year"
      :no_formula(year) => "there are transfers for {year}, but no formula applies to it"
      :two_formulas(year) => "two formulas apply from {year}"
      :current_listed_twice(name) => "{name} is listed twice in current_municipalities"
      :current_left_out(name, year) =>
        "by the mergers, {name} exists in {year}, but current_municipalities leaves it out"
      :current_does_not_exist(name, year) =>
        "current_municipalities has {name}, but by the mergers it doesn't exist in {year}"
      :successor_unconfirmed(name, year) =>
        "{name} is a new successor in {year}, after the latest figures, so list today's "
          + "municipalities in current_municipalities"
      :no_residents(name, year) =>
        "{name} has no residents in the window for {year}, so check the mergers' weights"
      :no_corrections => `"corrections": can't be empty`
      :in_settlement(year, fault) => "the settlement of {year} {fault.text()}"
      :unrecordable(problem) => "this run's record couldn't be added to the case: {problem.text()}"
    }
  }
}

fn Fault.text(self) -> Text {
  match self {
    :out_of_order(follows) => "comes after that of {follows}, but the oldest has to be first"
    :in_the_future => "is after the current year"
    :repeated => "repeats the one before it"
    :repeats_earlier =>
      "repeats an earlier one, and none between them gives a different revenue for a municipality "
        + "and tax year that they correct"
    :wrong_corrections(problem) => "doesn't fit the figures: {problem.text()}"
    :reopens_unpaid(year) => "reopens {year}, which has no transfers"
    :reopens_later(year) => "reopens {year}, which is after its own year"
    :due_earlier(year) => "has installments for {year}, which is before its own year"
    :does_not_exist(name, year, entries) => "has {entries} for {name}, which didn't exist in {year}"
    :year_given_twice(year, entries) => "gives the {entries} of {year} twice"
    :unbalanced(year, surplus, entries) =>
      "has {entries} for {year} that add up to {surplus} and not 0"
    :does_not_add_up(name, installments, differences) =>
      "gives {name} installments that add up to {installments}, but differences of {differences}"
    :too_large => "takes the settlements' amounts to over 10^18 francs in all"
  }
}
