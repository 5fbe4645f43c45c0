// The ways in which the supplied records can be incomplete or contradict each other.
pub type Problem =
  | listed_twice(name: Text)
  | does_not_exist(name: Text, year: Int, source: Source)
  | dissolved_twice(name: Text, year: Int)
  | merger_order_unclear(name: Text, year: Int)

// The part of the records that a problem is in.
pub type Source = mergers

pub Problem is Shown {
  fn text(self) -> Text {
    match self {
      :listed_twice(name) => "{name} is listed twice among the municipalities"
      :does_not_exist(name, year, source) =>
        "the {source} of {year} name {name}, which didn't exist then"
      :dissolved_twice(name, year) => "{name} is dissolved twice in {year}"
      :merger_order_unclear(name, year) =>
        "{name} is dissolved by one merger of {year} and a successor in another; write them as one"
    }
  }
}
