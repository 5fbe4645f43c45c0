// Amounts of whole francs that balance. Throughout the library, a positive amount is received and
// a negative one is paid.

pub module

import json { Json }

pub type Name = Text where not it.is_blank(), "can't be blank"

// A number for each municipality.
pub type Amounts = Map<Text, Int>

// A municipality that isn't listed neither pays nor receives.
pub fn amount_of(amounts: Amounts, name: Str) -> Int { amounts.get(name) else 0 }

// What's received beyond what's paid, which is 0 if the amounts balance.
pub fn surplus(municipalities: Amounts, canton: Int) -> Int {
  municipalities.values().sum() + canton
}

pub fn nonzero(take amounts: Amounts) -> Amounts {
  claim result.values().sum() == (old amounts).values().sum()
  claim every name: Text { amount_of(result, name) == amount_of(old amounts, name) }
  claim every name: Text { result.has(name) == (amount_of(old amounts, name) != 0) }

  amounts.retain((_, amount) => amount != 0)
  amounts
}

// What each municipality and the canton pay or receive.
pub type Ledger { pub readonly municipalities: Amounts, pub readonly canton: Int }
  // Contributions, including the canton's, equal payouts.
  claim @municipalities.values().sum() + @canton == 0

pub Ledger is Json

pub fn Ledger.empty() -> Ledger { Ledger { municipalities: Map(), canton: 0 } }

// Returns none if the amounts don't balance.
pub fn Ledger.of(take municipalities: Amounts, canton: Int) -> Ledger? {
  claim (result is not none) == ((old municipalities).values().sum() + canton == 0)
  claim if result is some(ledger) {
    identical(ledger.municipalities, old municipalities) and ledger.canton == canton
  }

  if surplus(municipalities, canton) != 0 { return none }
  Ledger { municipalities, canton }
}

pub fn Ledger.amount(self, name: Str) -> Int { amount_of(@municipalities, name) }

pub spec fn Ledger.has_payment(self) -> Bool {
  any name: Text { @amount(name) != 0 }
}

// Books a payment from the canton to a municipality, or the other way if it's negative.
pub fn Ledger.book(edit self, name: Str, amount: Int) {
  claim @canton == old @canton - amount
  claim @amount(name) == (old self).amount(name) + amount
  claim every other: Text { other == name or @amount(other) == (old self).amount(other) }
  claim every other: Text {
    @municipalities.has(other) == (other == name or (old @municipalities).has(other))
  }

  @municipalities.get_or_insert(name, 0) += amount
  @canton -= amount
}

pub fn Ledger.plus(self, other: Ledger) -> Ledger {
  claim result.canton == @canton + other.canton
  claim every name: Text { result.amount(name) == @amount(name) + other.amount(name) }
  claim every name: Text {
    result.municipalities.has(name) == (@municipalities.has(name) or other.municipalities.has(name))
  }

  var sum = copy self
  for name, amount in other.municipalities {
    invariant sum.canton - _rest.entry_list().sum(entry => entry.value) == @canton + other.canton

    sum.book(name, amount)
  }

  sum
}

pub fn sum_of(ledgers: [Ledger]) -> Ledger {
  claim result.canton == ledgers.sum(each => each.canton)
  claim every name: Text {
    result.amount(name) == ledgers.sum(each => each.amount(name))
  }

  claim every name, _ in result.municipalities {
    any each in ledgers { each.municipalities.has(name) }
  }

  var sum = Ledger.empty()
  for each in ledgers { sum = sum.plus(each) }
  sum
}

pub fn Ledger.without_zeros(self) -> Ledger {
  claim result.canton == @canton and every name: Text { result.amount(name) == @amount(name) }
  claim every name: Text { result.municipalities.has(name) == (@amount(name) != 0) }

  Ledger { municipalities: nonzero(@municipalities), canton: @canton }
}

pub spec fn Ledger.is_difference_of(self, first: Ledger, second: Ledger) -> Bool {
  @canton == first.canton - second.canton
    and every name: Text { @amount(name) == first.amount(name) - second.amount(name) }
}

pub fn Ledger.minus(self, other: Ledger) -> Ledger {
  claim result.canton == @canton - other.canton
  claim every name: Text { result.amount(name) == @amount(name) - other.amount(name) }
  claim every name: Text {
    result.municipalities.has(name) == (@municipalities.has(name) or other.municipalities.has(name))
  }

  var difference = copy self
  for name, amount in other.municipalities {
    invariant difference.canton + _rest.entry_list().sum(entry => entry.value)
      == @canton - other.canton

    difference.book(name, -amount)
  }

  difference
}

// Whether the named municipalities' amounts and the canton's add up to 0.
pub spec fn Ledger.balances_over(self, names: [Text]) -> Bool {
  opaque

  names.sum(name => @amount(name)) + @canton == 0
}

// A column that has a row for each name in a ledger, and no name twice, balances too.
pub proof fn column_balances(amounts: Ledger, names: [Text]) {
  require names.all_distinct(name => name)
  require every name, _ in amounts.municipalities { names.has(name) }
  claim amounts.balances_over(names)

  entries = amounts.municipalities.entry_list()
  sum_by_rows_or_columns(
    names,
    entries,
    (name, entry) => if entry.key == name { entry.value } else { 0 },
    name => amounts.amount(name),
    entry => entry.value,
  )
}

type Whole = Decimal(0)

// Whether a share is less than a franc from its exact value.
pub spec fn is_fair_share(share: Int, amount: Int, weight: Int, whole: Int) -> Bool {
  opaque

  -whole < share * whole - amount * weight < whole
}

// Divides an amount in proportion to the weights, by the largest remainder method. A tie goes to
// the earlier weight, and a debt is divided just as a credit is.
pub fn split(amount: Int, weights: [Int]) -> List<Int> {
  require weights.all(weight => weight >= 0), weights.sum() > 0
  claim result.size == weights.size and result.sum() == amount
  claim every i in 0..weights.size { is_fair_share(result[i], amount, weights[i], weights.sum()) }

  shares = Whole.units(amount).split_by_weights(weights) else panic("some weight is positive")
  shares.map(share => share.units)
}
