// Examples of putting observations back.

import rising { Observation, RisingMap }
import ./prices { Prices, entry, listed_ids, numbered, six_prices }

// Returns the message of a failure to put one back, and expects it to change nothing.
fn put_back_failure(take prices: Prices, restored: Observation<Int, Int>) -> Text {
  before = copy prices
  _ = prices.put_back(restored) catch e {
    expect prices.observations() == before.observations() and prices.size == before.size
    return "{e}"
  }

  "accepted"
}

test "an observation that's put back counts again, in its old place, and uses no new id" {
  var prices = six_prices()
  second = numbered([2])[0]
  expect prices.withdraw(second)
  expect prices.bounds(1000).lower == 420 and prices.bounds(1000).upper == 650
  expect prices.put_back(second)
  expect prices.bounds(1000).lower == 600 and prices.bounds(1000).upper == 600
  expect listed_ids(prices) == [1, 6, 2, 3, 4, 5]
  expect prices.record(3000, :exactly, 950).id == 7
}

test "putting back a current observation does nothing, and one withdrawal takes it away again" {
  var prices = six_prices()
  third = numbered([3])[0]
  expect not prices.put_back(third) and prices.size == 6
  expect prices.withdraw(third)
  expect prices.put_back(third) and not prices.put_back(third)
  expect prices.withdraw(third) and not prices.withdraw(third)
  expect prices.size == 5
}

test "a mistyped correction is undone by withdrawing it, and putting back what it overruled" {
  var prices = six_prices()
  revision = prices.revise([], [entry(:exactly, 6800, 1000)], :overrule)
  expect revision.recorded[0].id == 7 and revision.overruled == numbered([2, 3, 5])
  expect prices.withdraw(revision.recorded[0])
  for seen in numbered([5, 2, 3]) { expect prices.put_back(seen) }
  expect listed_ids(prices) == [1, 6, 2, 3, 4, 5]
  expect prices.bounds(1200).lower == 600 and prices.bounds(1200).upper == 900
  expect prices.bracket(650).after == 1000 and prices.bracket(650).no_later_than == 1500
  expect prices.record(3000, :exactly, 950).id == 8
}

test "undoing a revision doesn't bring back what was withdrawn before it" {
  var prices = six_prices()
  first = numbered([1])[0]
  revision = prices.revise([first], [entry(:exactly, 950, 1500)], :overrule)
  expect revision.recorded.map(seen => seen.id) == [7] and revision.overruled == numbered([5])
  expect prices.withdraw(revision.recorded[0]) and prices.put_back(revision.overruled[0])
  expect listed_ids(prices) == [6, 2, 3, 4, 5]
  expect prices.bounds(500).lower is none and prices.bounds(500).upper == 600
  expect prices.put_back(first)
  expect listed_ids(prices) == [1, 6, 2, 3, 4, 5]
  expect prices.bounds(500).lower == 420 and prices.bounds(500).upper == 420
}

test "an observation can be put back beside a newer one that says the same" {
  var prices = six_prices()
  second = numbered([2])[0]
  expect prices.withdraw(second)
  newer = prices.record(1000, :exactly, 600)
  expect newer.id == 7
  expect prices.put_back(second) and prices.size == 7
  expect prices.opponents(1000, :at_least, 610) == [second, newer]
  expect prices.withdraw(newer)
  expect prices.bounds(1000).lower == 600 and prices.bounds(1000).upper == 600
}

test "an observation is put back with the caller's sign of a zero, unless it's current" {
  var map = RisingMap<F64, F64>.new()
  zero = map.record(1.0, :exactly, 0.0)
  negative = Observation { ..zero, value: -0.0 }
  expect not map.put_back(negative)
  expect map.observations()[0].value.bits() == zero.value.bits()
  expect map.withdraw(zero) and map.put_back(negative)
  expect map.observations()[0].value.bits() == negative.value.bits()
}

test "an id that was never given out can't be put back" {
  id = each(7, 0, -1, Int.min_value(), Int.max_value())
  expect put_back_failure(six_prices(), Observation {
    id,
    key: 3000,
    relation: :exactly,
    value: 950,
  }) == "id {id} was never given out"
}

test "a free id takes an observation that was built by hand, and is then in use" {
  var prices = six_prices()
  original = numbered([5])[0]
  made_up = Observation { ..original, key: 3000, value: 950 }
  expect prices.put_back(made_up) fails :id_in_use(5)
  expect prices.observations() == six_prices().observations()
  expect prices.withdraw(original) and prices.put_back(made_up)
  expect prices.bounds(2000).lower == 700 and prices.bounds(2000).upper == 950
  expect put_back_failure(prices, original) == "id 5 is in use by a different observation"
}

test "an overruled observation can't be put back while the entry still opposes it" {
  var prices = six_prices()
  revision = prices.revise([], [entry(:exactly, 6800, 1000)], :overrule)
  for seen in revision.overruled {
    expect put_back_failure(prices, seen) == "it contradicts observation 7: exactly 6800 at 1000"
  }
}

test "an observation can't be put back once its key has been given another value" {
  var prices = Prices.new()
  first = prices.record(1000, :exactly, 600)
  expect first.id == 1 and prices.withdraw(first)
  second = prices.record(1000, :exactly, 680)
  expect prices.put_back(first) fails :opposed(Observation { id: 2, .. })
  expect second.id == 2 and prices.observations() == [second]
}

test "putting back names the strongest opponent that's left, until there's none" {
  var prices = six_prices()
  first = numbered([1])[0]
  expect prices.withdraw(first)
  weaker = prices.record(600, :at_most, 400)
  stronger = prices.record(700, :at_most, 300)
  expect weaker.id == 7 and stronger.id == 8
  expect put_back_failure(prices, first) == "it contradicts observation 8: at most 300 at 700"
  expect prices.withdraw(stronger)
  expect prices.put_back(first) fails :opposed(Observation { id: 7, .. })
  expect prices.withdraw(weaker) and prices.put_back(first)
}

test "putting back fails for an unknown id, then for an id in use, and then for an opponent" {
  var prices = six_prices()
  too_low = Observation<Int, Int> { id: 1, key: 3000, relation: :exactly, value: 0 }
  expect prices.put_back(Observation { ..too_low, id: 7 }) fails :unknown_id(7)
  expect prices.put_back(too_low) fails :id_in_use(1)
  expect prices.withdraw(numbered([1])[0])
  expect prices.put_back(too_low) fails :opposed(Observation { id: 5, .. })

  // The id that's in use may be the opponent's own.
  expect prices.put_back(Observation { ..too_low, id: 5 }) fails :id_in_use(5)
  expect prices.observations() == numbered([6, 2, 3, 4, 5])
}

test "in a long run of withdrawals, just the ids that are still withdrawn are free" {
  var map = RisingMap<Int, Int>.new()
  all = List.filled_by(20_000, at => map.record(at + 1, :exactly, at + 1))
  for n in 16_000..=17_000 { expect map.withdraw(all[n - 1]) }
  expect map.size == 18_999
  expect map.bounds(16_500).lower == 15_999 and map.bounds(16_500).upper == 17_001
  expect map.put_back(all[16_384 - 1])
  expect map.bounds(16_500).lower == 16_384 and map.bounds(16_500).upper == 17_001

  zero = Observation<Int, Int> { id: 16_383, key: 0, relation: :exactly, value: 0 }
  expect map.put_back(Observation { ..zero, id: 16_384 }) fails :id_in_use(16_384)
  expect map.put_back(Observation { ..zero, id: 17_001 }) fails :id_in_use(17_001)
  expect map.put_back(zero)
  expect map.record(20_001, :exactly, 20_001).id == 20_001
}
