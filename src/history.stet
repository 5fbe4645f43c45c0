// Which municipalities existed when, and who succeeded whom.
import json { Json }
import ./formula { Year, max_francs }
import ./ledger { Amounts, Ledger, Name, split }
import ./problem { Problem }

// The bound lets a weight be a population or a revenue.
pub type Weight = Int where 1 <= it <= max_francs
pub type Names = List<Name> where it.size > 0, "can't be empty"
pub type Successors = Map<Name, Weight> where it.size > 0, "can't be empty"

// A merger, an absorption or a division, which takes effect on January 1. A successor may be new,
// may exist already, or may keep the name of one that's dissolved.
pub data Merger { year: Year, dissolved: Names, successors: Successors }

pub Merger is Json

// Pools the amounts of the dissolved municipalities, and divides them among the successors.
fn Merger.pass_on(self, edit amounts: Amounts) {
  claim amounts.values().sum() == (old amounts).values().sum()
  claim if (old amounts).is_empty() { amounts.is_empty() }

  // Nothing stays with a municipality that's gone.
  claim every name in @dissolved { @successors.has(name) or not amounts.has(name) }

  // Nobody else gains or loses.
  claim every name: Name {
    @dissolved.has(name) or @successors.has(name) or amounts.get(name) == (old amounts).get(name)
  }

  var pooled = 0
  for i, name in @dissolved {
    invariant amounts.values().sum() + pooled == (old amounts).values().sum()
    invariant every gone in @dissolved[..i] { not amounts.has(gone) }

    pooled += amounts.swap_remove(name) else 0
  }

  if pooled == 0 { return }

  heirs = @successors.keys().sorted()
  shares = split(pooled, heirs.map(name => Int(@successors[name])))
  for i, name in heirs {
    invariant amounts.values().sum() + pooled - shares[..i].sum() == (old amounts).values().sum()
    invariant every gone in @dissolved { @successors.has(gone) or not amounts.has(gone) }

    amounts.get_or_insert(name, 0) += shares[i]
  }
}

fn Merger.change_roster(self, edit roster: Set<Text>) {
  for name in @dissolved { _ = roster.swap_remove(name) }
  for name, _ in @successors { _ = roster.add(name) }
}

// Checks one year's mergers. They take effect together, so none may depend on another.
fn check_year(mergers: [Merger], roster: Set<Text>) {
  var dissolved = Set<Text>()
  for merger in mergers {
    for name in merger.dissolved {
      if not roster.has(name) { fail Problem.does_not_exist(name, merger.year, :mergers) }
      if dissolved.has(name) { fail Problem.dissolved_twice(name, merger.year) }
      _ = dissolved.add(name)
    }
  }

  for merger in mergers {
    for name, _ in merger.successors {
      if dissolved.has(name) and not merger.dissolved.has(name) {
        fail Problem.merger_order_unclear(name, merger.year)
      }
    }
  }
}

// `original` is the municipalities before the first merger, and `mergers` is in order of year.
pub type History { original: Set<Text>, mergers: List<Merger> }

pub fn History.new(municipalities: [Name], mergers: [Merger]) -> History {
  var original = Set<Text>()
  for name in municipalities {
    if original.has(name) { fail Problem.listed_twice(name) }
    _ = original.add(name)
  }

  in_order = mergers.sorted_by(merger => merger.year)
  var roster = copy original
  for same_year in in_order.chunks_by(merger => merger.year) {
    check_year(same_year, roster)
    for merger in same_year { merger.change_roster(edit roster) }
  }

  History { original, mergers: in_order }
}

pub fn History.municipalities_in(self, year: Int) -> Set<Text> {
  var roster = copy @original
  for merger in @mergers {
    if merger.year <= year { merger.change_roster(edit roster) }
  }

  roster
}

// Restates amounts of the municipalities of one year as amounts of those of a later year.
pub fn History.pass_on(self, amounts: Amounts, from_year: Int, to_year: Int) -> Amounts {
  claim result.values().sum() == amounts.values().sum()
  claim if amounts.is_empty() { result.is_empty() }

  var passed = copy amounts
  for merger in @mergers {
    if from_year < merger.year <= to_year { merger.pass_on(edit passed) }
  }

  passed
}

pub fn History.pass_on_ledger(self, amounts: Ledger, from_year: Int, to_year: Int) -> Ledger {
  // The canton neither keeps nor makes up any of it.
  claim result.canton == amounts.canton

  Ledger.of(@pass_on(amounts.municipalities, from_year, to_year), amounts.canton) else never
}
