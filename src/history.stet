// Which municipalities existed when, and who succeeded whom.

pub module

import json { Json }
import ./formula { Year, max_francs }
import ./ledger { Amounts, Ledger, Name, amount_of, is_fair_share, split }
import ./problem { Problem }

// The bound lets a weight be a population or a revenue.
pub type Weight = Int where 1 <= it <= max_francs
pub type Names = List<Name> where it.size > 0, "can't be empty"
pub type Successors = Map<Name, Weight> where it.size > 0, "can't be empty"

// A merger, an absorption or a division, which takes effect on January 1. A successor may be new,
// may exist already, or may keep the name of one that's dissolved.
pub data Merger { year: Year, dissolved: Names, successors: Successors }

pub Merger is Json

// Whether the dissolved municipalities give up all that they have, the successors gain it in
// proportion to their weights, and everyone else keeps just what it had.
pub spec fn Merger.turns(self, before: Amounts, after: Amounts) -> Bool {
  opaque

  pooled = pool(@dissolved, before)
  whole = @successors.values().sum()
  after.values().sum() == before.values().sum() and every name: Text {
    kept = if @dissolves(name) { 0 } else { amount_of(before, name) }
    gain = amount_of(after, name) - kept
    if @successors.get(name) is some(weight) {
      is_fair_share(gain, pooled, weight, whole)
    } else {
      gain == 0
    }
  }
}

pub spec fn Merger.dissolves(self, name: Str) -> Bool {
  any gone in @dissolved { gone == name }
}

// What the dissolved municipalities have between them. A name that's repeated counts once.
spec fn pool(dissolved: [Name], amounts: Amounts) -> Int {
  last = dissolved.last() else return 0
  earlier = dissolved[..dissolved.size - 1]
  pool(earlier, amounts) + if earlier.has(last) { 0 } else { amount_of(amounts, last) }
}

// Pools the amounts of the dissolved municipalities, and divides them among the successors.
fn Merger.pass_on(self, edit amounts: Amounts) {
  claim @turns(old amounts, amounts)

  // `turns` can't tell an amount of 0 from a name that isn't listed, so the rest say who's listed.
  claim if (old amounts).is_empty() { amounts.is_empty() }
  claim every name, _ in amounts { (old amounts).has(name) or @successors.has(name) }

  // Nothing stays with a municipality that's gone.
  claim every name in @dissolved { @successors.has(name) or not amounts.has(name) }

  // Nobody else is added or dropped.
  claim every name: Name {
    @dissolved.has(name) or @successors.has(name) or amounts.has(name) == (old amounts).has(name)
  }

  var pooled = 0
  for i, name in @dissolved {
    invariant amounts.values().sum() + pooled == (old amounts).values().sum()
    invariant every gone in @dissolved[..i] { not amounts.has(gone) }
    invariant pooled == pool(@dissolved[..i], old amounts)
    invariant every other: Text {
      (any gone in @dissolved[..i] { gone == other })
        or amounts.get(other) == (old amounts).get(other)
    }

    pooled += amounts.swap_remove(name) else 0
  }

  prove every name: Text {
    amount_of(amounts, name) == if @dissolves(name) { 0 } else { amount_of(old amounts, name) }
  }

  if pooled != 0 { @hand_out(pooled, edit amounts) }
}

fn Merger.hand_out(self, pooled: Int, edit amounts: Amounts) {
  claim amounts.values().sum() == (old amounts).values().sum() + pooled
  claim every name: Text {
    @successors.has(name) or amounts.get(name) == (old amounts).get(name)
  }

  claim every name, weight in @successors {
    gain = amount_of(amounts, name) - amount_of(old amounts, name)
    is_fair_share(gain, pooled, weight, @successors.values().sum())
  }

  heirs = @successors.keys().sorted()
  weights = heirs.map(name => Int(@successors[name]))
  prove weights.sum() == @successors.values().sum()
  shares = split(pooled, weights)
  for i, name in heirs {
    invariant amounts.values().sum() == (old amounts).values().sum() + shares[..i].sum()
    invariant every j, heir in heirs {
      amount_of(amounts, heir) == amount_of(old amounts, heir) + if j < i { shares[j] } else { 0 }
    }

    amounts.get_or_insert(name, 0) += shares[i]
  }
}

// Whether a municipality exists after the merger.
spec fn Merger.leaves(self, name: Str, existed: Bool) -> Bool {
  @successors.has(name) or (existed and not @dissolves(name))
}

// Whether a municipality exists in a year, given whether it did before the first of the mergers.
pub spec fn exists_in(year: Int, name: Str, is_original: Bool, mergers: [Merger]) -> Bool {
  last = mergers.last() else return is_original
  existed = exists_in(year, name, is_original, mergers[..mergers.size - 1])
  if last.year <= year { last.leaves(name, existed) } else { existed }
}

fn Merger.change_roster(self, edit roster: Set<Text>) {
  claim every name: Text { roster.has(name) == @leaves(name, (old roster).has(name)) }

  for i, name in @dissolved {
    invariant every other: Text {
      roster.has(other)
        == ((old roster).has(other) and not any gone in @dissolved[..i] { gone == other })
    }

    _ = roster.swap_remove(name)
  }

  for name, _ in @successors { _ = roster.add(name) }
}

// Whether two mergers can take effect together: the other neither dissolves nor enlarges any
// municipality that this one dissolves.
spec fn Merger.is_clear_of(self, other: Merger) -> Bool {
  every name in @dissolved { not other.dissolves(name) and not other.successors.has(name) }
}

// Whether no merger depends on another of the same year, so that their order doesn't matter.
spec fn are_independent(mergers: [Merger]) -> Bool {
  every i, merger in mergers {
    every j, other in mergers {
      i == j or merger.year != other.year or merger.is_clear_of(other)
    }
  }
}

proof fn independent_year_by_year(mergers: [Merger]) {
  decreases mergers.size
  require is_by_year(mergers)
  require every same_year in mergers.chunks_by(merger => merger.year) { are_independent(same_year) }
  claim are_independent(mergers)

  if mergers.size == 0 { return }
  end = mergers.chunks_by(merger => merger.year)[0].size
  independent_year_by_year(mergers[end..])
}

// Validates one year's mergers. They take effect together, so none may depend on another.
fn validate_mergers(mergers: [Merger], roster: Set<Text>) {
  claim if succeeds {
    every merger in mergers {
      every name in merger.dissolved { roster.has(name) }
    }
  }

  claim if succeeds { are_independent(mergers) }

  var dissolved = Set<Text>()
  for at, merger in mergers {
    invariant every done in mergers[..at] {
      every gone in done.dissolved { dissolved.has(gone) and roster.has(gone) }
    }

    invariant every j in 0..at {
      every i in 0..j {
        every gone in mergers[i].dissolved { not mergers[j].dissolves(gone) }
      }
    }

    for n, name in merger.dissolved {
      invariant every done in mergers[..at] {
        every gone in done.dissolved { dissolved.has(gone) and not merger.dissolved[..n].has(gone) }
      }

      invariant every gone in merger.dissolved[..n] { dissolved.has(gone) and roster.has(gone) }

      if not roster.has(name) { fail Problem.does_not_exist(name, merger.year, :mergers) }
      if dissolved.has(name) { fail Problem.dissolved_twice(name, merger.year) }
      _ = dissolved.add(name)
    }
  }

  for at, merger in mergers {
    invariant every done in mergers[..at] {
      every heir, _ in done.successors { not dissolved.has(heir) or done.dissolves(heir) }
    }

    for name, _ in merger.successors {
      if dissolved.has(name) and not merger.dissolved.has(name) {
        fail Problem.merger_order_unclear(name, merger.year)
      }
    }
  }
}

// Whether the mergers after one year and up to another, taken one by one, turn `before` into
// `after`.
pub spec fn chain_turns(
  mergers: [Merger],
  from_year: Int,
  to_year: Int,
  before: Amounts,
  after: Amounts,
) -> Bool {
  last = mergers.last() else return identical(before, after)
  earlier = mergers[..mergers.size - 1]
  if from_year < last.year <= to_year {
    any between: Amounts {
      chain_turns(earlier, from_year, to_year, before, between) and last.turns(between, after)
    }
  } else {
    chain_turns(earlier, from_year, to_year, before, after)
  }
}

pub spec fn is_by_year(mergers: [Merger]) -> Bool {
  every j in 0..mergers.size {
    every i in 0..j { mergers[i].year <= mergers[j].year }
  }
}

pub fn by_year(mergers: [Merger]) -> List<Merger> {
  claim is_permutation(result, mergers) and is_by_year(result)

  mergers.sorted_by(merger => merger.year)
}

// `original` is the municipalities before the first merger.
pub type History { pub readonly original: Set<Text>, pub readonly mergers: List<Merger> }
  claim is_by_year(@mergers)
  claim are_independent(@mergers)

pub fn History.new(municipalities: [Name], mergers: [Merger]) -> History fails Problem {
  claim if succeeds { identical(result.mergers, by_year(mergers)) }
  claim if succeeds {
    every name: Text {
      result.original.has(name) == any listed in municipalities { listed == name }
    }
  }

  var original = Set<Text>()
  for name in municipalities {
    if original.has(name) { fail Problem.listed_twice(name) }
    _ = original.add(name)
  }

  in_order = by_year(mergers)
  var roster = copy original
  for same_year in in_order.chunks_by(merger => merger.year) {
    validate_mergers(same_year, roster)
    for merger in same_year { merger.change_roster(edit roster) }
  }

  proof independent_year_by_year(in_order)
  History { original, mergers: in_order }
}

pub spec fn History.has(self, name: Str, year: Int) -> Bool {
  exists_in(year, name, @original.has(name), @mergers)
}

// Whether everyone who has an amount is a municipality of the year.
pub spec fn History.covers(self, amounts: Amounts, year: Int) -> Bool {
  every name, _ in amounts { @has(name, year) }
}

pub fn History.municipalities_in(self, year: Int) -> Set<Text> {
  claim every name: Text { result.has(name) == @has(name, year) }

  var roster = copy @original
  for merger in @mergers {
    if merger.year <= year { merger.change_roster(edit roster) }
  }

  roster
}

// Returns the first name with an amount that isn't a municipality of the year.
pub fn History.first_unknown(self, amounts: Amounts, year: Int) -> Text? {
  claim (result is none) == @covers(amounts, year)
  claim if result is some(name) { amounts.has(name) }

  roster = @municipalities_in(year)
  for name, _ in amounts {
    if not roster.has(name) { return name }
  }

  none
}

// A merger that pools its survivors' own amounts with others', and divides them by its weights.
pub data Pooling {
  year: Int,
  survivors: List<Text>,  // Those that are both dissolved and successors, in order of name.
}

// Returns them in order of year and then name.
pub fn History.poolings(self) -> List<Pooling> {
  var poolings = List<Pooling>()
  for merger in @mergers {
    // With one of either, listing a survivor as dissolved changes nothing, or can't be avoided.
    if merger.dissolved.size == 1 or merger.successors.size == 1 { continue }

    survivors = merger.dissolved.filter(name => merger.successors.has(name)).map(name => Text(name))
    if not survivors.is_empty() {
      poolings.push(Pooling { year: merger.year, survivors: survivors.sorted() })
    }
  }

  poolings.sorted_by(pooling => (pooling.year, pooling.survivors[0][..]))
}

// Fails unless the mergers lead to just the names that officials list for the current year.
pub fn History.validate_leads_to(self, listed: [Name], year: Int) fails Problem {
  spec is_roster = every name: Text {
    @has(name, year) == any each in listed { each == name }
  }

  claim succeeds == (is_roster and listed.all_distinct(name => name))

  var names = Set<Text>()
  for name in listed {
    if not names.add(name) { fail Problem.current_listed_twice(name) }
  }

  roster = @municipalities_in(year)
  if roster.difference(names).keys().min() is some(name) {
    fail Problem.current_left_out(name, year)
  }

  if names.difference(roster).keys().min() is some(name) {
    fail Problem.current_does_not_exist(name, year)
  }
}

// A name that didn't exist the year before can only come from one of the year's mergers.
proof fn new_names_are_successors(mergers: [Merger], year: Int) {
  claim every name: Text {
    every is_original: Bool {
      if exists_in(year, name, is_original, mergers) {
        exists_in(year - 1, name, is_original, mergers)
          or any merger in mergers { merger.year == year and merger.successors.has(name) }
      }
    }
  }

  if mergers.size > 0 { new_names_are_successors(mergers[..mergers.size - 1], year) }
}

// Returns the successors in a year's mergers that didn't exist the year before.
fn History.new_successors(self, year: Year) -> List<Text> {
  claim every name: Text {
    inherits = any merger in @mergers { merger.year == year and merger.successors.has(name) }
    result.has(name) == (inherits and not @has(name, year - 1))
  }

  var heirs = Set<Text>()
  for at, merger in @mergers {
    invariant every name: Text {
      heirs.has(name)
        == any done in @mergers[..at] { done.year == year and done.successors.has(name) }
    }

    if merger.year != year { continue }
    for name, _ in merger.successors { _ = heirs.add(name) }
  }

  if heirs.is_empty() { return [] }  // Most years have no mergers, and need no roster.
  heirs.difference(@municipalities_in(year - 1)).keys()
}

// Fails unless each successor after one year and up to another existed the year before its merger.
pub fn History.validate_no_new_successors(self, from_year: Year, to_year: Year) fails Problem {
  claim succeeds == every merger in @mergers {
    if from_year < merger.year <= to_year {
      every name, _ in merger.successors { @has(name, merger.year - 1) }
    }
  }

  claim if succeeds and from_year <= to_year {
    every name: Text {
      if @has(name, to_year) { @has(name, from_year) }
    }
  }

  for year in from_year + 1..to_year + 1 {
    // No year so far has added a name.
    invariant every name: Text {
      if @has(name, year - 1) { @has(name, from_year) }
    }

    proof new_names_are_successors(@mergers, year)
    if @new_successors(year).min() is some(name) { fail Problem.successor_unconfirmed(name, year) }
  }
}

// Whether everyone who isn't a successor in those years keeps just its own amount, or has nothing
// if it's dissolved. The mergers may be in any order.
pub spec fn only_successors_gain(
  mergers: [Merger],
  from_year: Int,
  to_year: Int,
  before: Amounts,
  after: Amounts,
) -> Bool {
  every name: Text {
    inherits = any merger in mergers {
      from_year < merger.year <= to_year and merger.successors.has(name)
    }

    is_dissolved = any merger in mergers {
      from_year < merger.year <= to_year and merger.dissolves(name)
    }

    inherits or amount_of(after, name) == if is_dissolved { 0 } else { amount_of(before, name) }
  }
}

// If the first `count` mergers are just those up to a year, then they leave that year's roster.
proof fn roster_after_first(mergers: [Merger], count: Int, year: Int, later: Int) {
  require is_by_year(mergers), 0 <= count <= mergers.size
  claim if year <= later
      and (count == 0 or mergers[count - 1].year <= year)
      and (count == mergers.size or mergers[count].year > year) {
    every name: Text {
      every is_original: Bool {
        exists_in(later, name, is_original, mergers[..count])
          == exists_in(year, name, is_original, mergers)
      }
    }
  }

  if mergers.size > 0 {
    roster_after_first(mergers[..mergers.size - 1], min(count, mergers.size - 1), year, later)
  }
}

// Restates amounts of the municipalities of one year as amounts of those of a later year.
pub fn History.pass_on(self, amounts: Amounts, from_year: Int, to_year: Int) -> Amounts {
  claim result.values().sum() == amounts.values().sum()
  claim if amounts.is_empty() { result.is_empty() }
  claim chain_turns(@mergers, from_year, to_year, amounts, result)
  claim only_successors_gain(@mergers, from_year, to_year, amounts, result)

  // Nothing is left with a municipality that's gone by then.
  claim if from_year <= to_year and @covers(amounts, from_year) { @covers(result, to_year) }

  var passed = copy amounts
  for i, merger in @mergers {
    invariant chain_turns(@mergers[..i], from_year, to_year, amounts, passed)
    invariant only_successors_gain(@mergers[..i], from_year, to_year, amounts, passed)
    invariant if from_year <= to_year and @covers(amounts, from_year) {
      every name, _ in passed {
        if i == 0 or @mergers[i - 1].year <= from_year {
          @has(name, from_year)
        } else {
          exists_in(to_year, name, @original.has(name), @mergers[..i])
        }
      }
    }

    proof roster_after_first(@mergers, i, from_year, to_year)
    if from_year < merger.year <= to_year { merger.pass_on(edit passed) }
  }

  proof roster_after_first(@mergers, @mergers.size, from_year, to_year)
  passed
}

pub fn History.pass_on_ledger(self, amounts: Ledger, from_year: Int, to_year: Int) -> Ledger {
  // The canton neither keeps nor makes up any of it.
  claim result.canton == amounts.canton
  claim identical(result.municipalities, @pass_on(amounts.municipalities, from_year, to_year))

  Ledger.of(@pass_on(amounts.municipalities, from_year, to_year), amounts.canton) else never
}
