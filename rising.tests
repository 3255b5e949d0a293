// Examples of recording, withdrawing, bounds, brackets and proposals, and of running out of ids.

import ./tests/panics { panics }

test "observations are listed by key, and then by age" {
  var prices = RisingMap<Int, Int>.new()
  large = prices.record(2000, :exactly, 900)
  small = prices.record(500, :at_most, 420)
  again = prices.record(500, :at_most, 420)
  expect small == Observation { id: 2, key: 500, relation: :at_most, value: 420 }
  expect prices.observations() == [small, again, large]
  expect prices.size == 3
}

// Cents by grams.
fn parcel_prices() -> RisingMap<Int, Int> {
  var prices = RisingMap<Int, Int>.new()
  _ = prices.record(500, :exactly, 420)
  _ = prices.record(2000, :exactly, 900)
  prices
}

test "nothing limits the values of an empty map" {
  expect RisingMap<Int, Int>.new().bounds(0) == Bounds { lower: none, upper: none }
}

test "exact values bound the keys around them" {
  prices = parcel_prices()
  expect prices.bounds(499) == Bounds { lower: none, upper: 420 }
  expect prices.bounds(500) == Bounds { lower: 420, upper: 420 }
  expect prices.bounds(501) == Bounds { lower: 420, upper: 900 }
  expect prices.bounds(2001) == Bounds { lower: 900, upper: none }
}

test "a lower bound reaches larger keys, and an upper bound smaller ones" {
  var prices = parcel_prices()
  _ = prices.record(1000, :at_least, 600)
  _ = prices.record(1000, :at_most, 700)
  expect prices.bounds(999) == Bounds { lower: 420, upper: 700 }
  expect prices.bounds(1000) == Bounds { lower: 600, upper: 700 }
  expect prices.bounds(1001) == Bounds { lower: 600, upper: 900 }
}

test "a weak observation nearby doesn't hide a strong one further off" {
  var prices = parcel_prices()
  _ = prices.record(999, :at_least, 1)
  _ = prices.record(1001, :at_most, 5000)
  expect prices.bounds(1000) == Bounds { lower: 420, upper: 900 }
}

test "keys and values can be of any ordered type, and at its limits" {
  var words = RisingMap<F64, Text>.new()
  _ = words.record(-F64.infinity(), :at_least, "")
  _ = words.record(0.0, :exactly, "mango")
  expect words.bounds(-0.0) == Bounds<Text> { lower: "mango", upper: "mango" }
  expect words.bounds(-0.5) == Bounds<Text> { lower: "", upper: "mango" }

  var wide = RisingMap<Int, Int>.new()
  _ = wide.record(Int.min_value(), :exactly, Int.min_value())
  _ = wide.record(Int.max_value(), :exactly, Int.max_value())
  expect wide.bounds(0) == Bounds { lower: Int.min_value(), upper: Int.max_value() }
}

test "a type's own limits aren't knowledge" {
  var map = RisingMap<u8, u8>.new()
  expect map.bounds(0) == Bounds<u8> { lower: none, upper: none }
  expect map.propose(0, [3, 1, 2]) == 2
  _ = map.record(4, :exactly, 10)
  _ = map.record(5, :exactly, 20)
  expect map.bounds(0) == Bounds<u8> { lower: none, upper: 10 }
  expect map.bounds(255) == Bounds<u8> { lower: 20, upper: none }
  expect map.bracket(15) == Bracket<u8> { after: 4, no_later_than: 5 }
  expect map.propose(15, [4, 5]) is none
}

test "a value that would fall is refused, and its opponent is named" {
  var prices = parcel_prices()
  [small, large] = prices.observations() else panic("two were recorded")
  before = copy prices
  expect prices.record(1000, each(:exactly, :at_most), 419) fails Contradiction {
    opposing: Observation { id: 1, .. },
  }

  expect prices.record(1000, each(:exactly, :at_least), 901) fails Contradiction {
    opposing: Observation { id: 2, .. },
  }

  expect prices == before and prices.observations() == [small, large]
}

test "a key can't have two values" {
  var prices = parcel_prices()
  expect prices.record(500, :exactly, each(419, 421)) fails Contradiction {
    opposing: Observation { id: 1, .. },
  }
}

test "values may stay level" {
  var prices = parcel_prices()
  _ = prices.record(1000, each(Relation.all), each(420, 900))
  expect prices.size == 3
}

test "the opponent that's named is the strongest, and not the nearest or the newest" {
  var prices = parcel_prices()
  _ = prices.record(900, :at_least, 400)
  _ = prices.record(1100, :at_most, 950)
  expect record_failure(prices, 1000, 0) == "it contradicts observation 1: exactly 420 at 500"
  expect record_failure(prices, 1000, 9999) == "it contradicts observation 2: exactly 900 at 2000"
}

// Returns the message of a failure to record an exact value.
fn record_failure(take map: RisingMap<Int, Int>, key: Int, value: Int) -> Text {
  _ = map.record(key, :exactly, value) catch e { return "{e}" }
  "accepted"
}

test "a redundant observation takes effect when the stronger one is withdrawn" {
  var prices = RisingMap<Int, Int>.new()
  _ = prices.record(800, :at_least, 300)
  strong = prices.record(500, :exactly, 420)
  _ = prices.record(400, :at_most, 450)
  expect prices.bounds(800).lower == 420 and prices.bounds(400).upper == 420
  expect prices.withdraw(strong)
  expect prices.bounds(800).lower == 300 and prices.bounds(400).upper == 450
  expect record_failure(prices, 900, 299) == "it contradicts observation 1: at least 300 at 800"
}

test "withdrawing twice doesn't take away someone else's equal observation" {
  var prices = RisingMap<Int, Int>.new()
  mine = prices.record(500, :exactly, 420)
  theirs = prices.record(500, :exactly, 420)
  expect prices.withdraw(mine)
  later = prices.record(500, :exactly, 420)
  expect not prices.withdraw(mine)
  expect prices.observations() == [theirs, later] and prices.size == 2
}

test "an id isn't enough to withdraw an observation, if the key, relation or value differs" {
  var prices = parcel_prices(), others = RisingMap<Int, Int>.new()
  (key, relation, value) = each(
    (501, Relation.exactly, 420),
    (500, Relation.at_least, 420),
    (500, Relation.at_most, 420),
    (500, Relation.exactly, 421),
  )
  foreign = others.record(key, relation, value)
  expect foreign.id == prices.observations()[0].id
  expect not prices.has(foreign) and not prices.withdraw(foreign)
  expect prices == parcel_prices()
}

test "an observation doesn't know its map, so it withdraws an equal one from another" {
  var prices = parcel_prices(), others = RisingMap<Int, Int>.new()
  foreign = others.record(500, :exactly, 420)
  expect prices.withdraw(foreign)
  expect prices.observations() == parcel_prices().observations()[1..]
  expect others.observations() == [foreign]
}

test "a copy of a map takes the original's observations, and leaves the original alone" {
  prices = parcel_prices()
  var trial = copy prices
  expect trial.withdraw(prices.observations()[0])
  expect trial.bounds(500).lower is none and prices.bounds(500).lower == 420
}

test "withdrawing the opponent makes room for a correction" {
  var prices = parcel_prices()
  _ = prices.record(2000, :exactly, 950) catch e { expect prices.withdraw(e.opposing) }
  _ = prices.record(2000, :exactly, 950)
  expect prices.bounds(2000) == Bounds { lower: 950, upper: 950 }
}

test "a bracket runs from the last key that falls short to the first that doesn't" {
  prices = parcel_prices()
  expect prices.bracket(420) == Bracket { after: none, no_later_than: 500 }
  expect prices.bracket(421) == Bracket { after: 500, no_later_than: 2000 }
  expect prices.bracket(900) == Bracket { after: 500, no_later_than: 2000 }
  expect prices.bracket(901) == Bracket { after: 2000, no_later_than: none }
  expect RisingMap<Int, Int>.new().bracket(0) == Bracket { after: none, no_later_than: none }
}

test "only a bound that settles its key narrows a bracket" {
  var prices = parcel_prices()
  _ = prices.record(1000, :at_least, 599)
  _ = prices.record(1000, :at_most, 600)
  expect prices.bracket(600) == Bracket { after: 500, no_later_than: 2000 }
  _ = prices.record(800, :at_most, 599)
  reached = prices.record(1200, :at_least, 600)
  expect prices.bracket(600) == Bracket { after: 800, no_later_than: 1200 }
  expect prices.withdraw(reached)
  expect prices.bracket(600) == Bracket { after: 800, no_later_than: 2000 }
}

test "neither end of a bracket is in doubt" {
  bracket = parcel_prices().bracket(600)
  expect [499, 500, 501, 1999, 2000, 2001].filter(key => bracket.is_in_doubt(key)) == [501, 1999]
}

test "the proposal is the middle one of the candidates that are in doubt" {
  prices = parcel_prices()
  expect prices.propose(600, [1900, 100, 600, 200, 700, 300]) == 700
  expect prices.propose(600, [600, 600, 600, 600, 700, 800]) == 700
  expect prices.propose(600, [700, 600]) == 600
  expect prices.propose(901, [100, 3000]) == 3000
}

test "the two zeros count as one candidate" {
  expect RisingMap<F64, F64>.new().propose(1.0, [0.0, 2.0, -0.0, 1.0]) == 1.0
}

test "nothing is proposed when no candidate can help" {
  expect parcel_prices().propose(600, []) is none
  expect parcel_prices().propose(600, [100, 500, 2000, 3000]) is none
}

test "following the proposals finds the first of 127 keys in 7 measurements" {
  first = each(0..=127)
  keys = List.filled_by(127, key => key)
  var map = RisingMap<Int, Int>.new()
  while map.propose(1, keys) is some(key) {
    _ = map.record(key, :exactly, if key >= first { 1 } else { 0 })
  }

  expect map.size == 7
  expect map.bracket(1).after == keys.get(first - 1)
  expect map.bracket(1).no_later_than == keys.get(first)
}

// No caller could get this far, so these two set the last id by hand.

test "a map that has used its last id can do everything but record" {
  var prices = RisingMap { ..parcel_prices(), last_id: max_id - 1 }
  last = prices.record(1000, :exactly, 600)
  expect last.id == max_id and prices.bounds(1000).lower == 600
  expect prices.withdraw(last)
  expect prices.put_back(last) and prices.withdraw(last)
  expect panics(() => {
    var spent = copy prices
    _ = spent.record(1000, :exactly, 600) catch _ {}
  })
}

test "a revision runs out of ids only if it would otherwise succeed" {
  var prices = RisingMap { ..parcel_prices(), last_id: max_id - 2 }
  choice = each(OnConflict.all)
  fits = Entry<Int, Int> { key: 1000, relation: :exactly, value: 600 }
  too_low = Entry { ..fits, key: 1500, value: 0 }
  expect panics(() => {
    var spent = copy prices
    _ = spent.revise([], [fits; 3], choice) catch _ {}
  })

  recorded = prices.revise([], [fits; 2], choice).recorded
  expect recorded.map(seen => seen.id) == [max_id - 1, max_id]
  expect prices.revise(recorded, [], choice).recorded.is_empty()
  expect prices.revise(recorded, [fits], choice) fails :not_current(_)
  expect prices.revise([], [fits, too_low], choice) fails :entries_contradict(1, 0)
  expect prices.revise([], [too_low], :refuse) fails :opposed(0, _)
}
