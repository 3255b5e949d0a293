// Examples of finding opponents and revising a map.

import rising { Entry, Observation, OnConflict, RisingMap }
import ./prices { Prices, entry, listed_ids, numbered, six_prices }

const contradictory: List<Entry<Int, Int>> = [
  entry(:at_least, 500, 600),
  entry(:at_least, 800, 700),
  entry(:at_most, 450, 900),
]

// Returns the message of a revision that fails, and expects it to change nothing and use no ids.
fn revision_failure(
  take prices: Prices,
  withdrawals: [Int],
  entries: [Entry<Int, Int>],
  choice: OnConflict,
) -> Text {
  before = prices.observations()
  _ = prices.revise(numbered(withdrawals), entries, choice) catch e {
    expect prices.observations() == before and prices.size == before.size
    expect prices.record(3000, :exactly, 950).id == 7
    return "{e}"
  }

  "accepted"
}

test "opponents are listed by key and then by age, redundant ones too" {
  prices = six_prices()
  expect prices.opponents(500, :exactly, 700).map(seen => seen.id) == [1, 6, 2, 3]
  expect prices.opponents(750, :at_least, 620).map(seen => seen.id) == [2]
  expect prices.opponents(1500, :at_most, 500).map(seen => seen.id) == [2, 4]
  expect prices.opponents(1200, :exactly, 600).is_empty()
}

test "a revision is refused until every opponent is withdrawn" {
  var prices = six_prices()
  entries = [entry(:exactly, 950, 3000), entry(:exactly, 680, 1000)]
  expect revision_failure(prices, [2], entries, :refuse)
    == "entry 1 contradicts observation 3: at most 650 at 1000"

  revision = prices.revise(numbered([2, 3, 2]), entries, :refuse)
  expect revision.overruled.is_empty()
  expect revision.recorded.map(seen => (seen.id, seen.key)) == [(7, 3000), (8, 1000)]
  expect prices.size == 6
  expect prices.bounds(1200).lower == 680 and prices.bounds(1200).upper == 900
}

test "overruling withdraws and lists every opponent, apart from those that were to be withdrawn" {
  var prices = six_prices()
  entries = [entry(:exactly, 800, 1000), entry(:exactly, 700, 500)]
  revision = prices.revise(numbered([2]), entries, :overrule)
  expect revision.recorded.map(seen => (seen.id, seen.key)) == [(7, 1000), (8, 500)]
  expect revision.overruled == numbered([1, 6, 3])
  expect listed_ids(prices) == [8, 7, 4, 5]
  expect prices.bounds(1500).lower == 800 and prices.bounds(1500).upper == 900
  expect prices.bracket(750).after == 500 and prices.bracket(750).no_later_than == 1000
}

test "an overruled observation goes whole, and doesn't come back" {
  var prices = six_prices()
  revision = prices.revise([], [entry(:at_least, 610, 1000)], :overrule)
  expect revision.overruled == numbered([2])
  expect prices.bounds(1000).lower == 610 and prices.bounds(1000).upper == 650
  expect not prices.withdraw(revision.overruled[0])
  expect prices.withdraw(revision.recorded[0])
  expect prices.bounds(1000).lower == 420 and prices.bounds(1000).upper == 650
}

test "an empty revision changes nothing" {
  var prices = six_prices()
  revision = prices.revise([], [], each(OnConflict.all))
  expect revision.recorded.is_empty() and revision.overruled.is_empty()
  expect prices.observations() == six_prices().observations()
  expect prices.record(3000, :exactly, 950).id == 7
}

test "a repeated entry makes two observations" {
  var prices = six_prices()
  expect prices.withdraw(numbered([4])[0])
  recorded = prices.revise(numbered([1]), [entry(:exactly, 420, 500); 2], :refuse).recorded
  expect recorded.map(seen => seen.id) == [7, 8]
  expect listed_ids(prices) == [7, 8, 6, 2, 3, 5]
}

test "a withdrawal that isn't current is named before anything else" {
  var prices = six_prices()
  expect prices.withdraw(numbered([4])[0])
  expect revision_failure(prices, [1, 4], contradictory, each(OnConflict.all))
    == "observation 4 isn't current: at least 700 at 1500"
}

test "entries that contradict each other are named before any opposing observation" {
  expect revision_failure(six_prices(), [], contradictory, each(OnConflict.all))
    == "entry 2 contradicts entry 1"
}

test "a failed revision keeps the sign of a zero, though its withdrawal has the other sign" {
  var map = RisingMap<F64, F64>.new()
  zero = map.record(0.0, :exactly, -0.0)
  _ = map.record(2.0, :exactly, 2.0)
  withdrawal = Observation { ..zero, key: -0.0, value: 0.0 }
  expect map.revise(
    [withdrawal],
    [Entry { key: 1.0, relation: :exactly, value: 3.0 }],
    :refuse,
  ) fails :opposed(0, Observation { id: 2, .. })
  kept = map.observations()[0]
  expect kept.key.bits() == zero.key.bits() and kept.value.bits() == zero.value.bits()
}

test "a failed revision leaves the ids of its withdrawals in use" {
  var prices = six_prices()
  second = numbered([2])[0]
  expect prices.revise([second], [entry(:exactly, 680, 1000)], :refuse) fails :opposed(0, _)
  expect not prices.put_back(second)
  expect prices.put_back(Observation { ..second, key: 1100 }) fails :id_in_use(2)
}
