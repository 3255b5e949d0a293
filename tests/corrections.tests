// Examples of finding opponents, revising a map and putting observations back.

import rising { Entry, Observation, OnConflict, Relation, RisingMap }

type Prices = RisingMap<Int, Int>

// Cents by grams, with the ids 1 to 6.
fn six_prices() -> Prices {
  var prices = Prices.new()
  _ = prices.record(500, :exactly, 420)
  _ = prices.record(1000, :exactly, 600)
  _ = prices.record(1000, :at_most, 650)
  _ = prices.record(1500, :at_least, 700)
  _ = prices.record(2000, :exactly, 900)
  _ = prices.record(750, :at_most, 620)
  prices
}

// Returns the observations of `six_prices` that have these ids.
fn numbered(ids: [Int]) -> List<Observation<Int, Int>> {
  by_age = six_prices().observations().sorted_by(seen => seen.id)
  ids.map(id => by_age[id - 1])
}

fn entry(relation: Relation, cents: Int, grams: Int) -> Entry<Int, Int> {
  Entry { key: grams, relation, value: cents }
}

const contradictory: List<Entry<Int, Int>> = [
  entry(:at_least, 500, 600),
  entry(:at_least, 800, 700),
  entry(:at_most, 450, 900),
]

// Returns the message of a revision that fails, and expects it to change nothing and use no ids.
fn failure(
  take prices: Prices,
  withdrawals: [Int],
  entries: [Entry<Int, Int>],
  choice: OnConflict,
) -> Text {
  before = prices.observations()
  _ = prices.revise(numbered(withdrawals), entries, choice) catch e {
    expect prices.observations() == before and prices.size == before.size
    expect prices.record(3000, :exactly, 950).id == 7
    return "{e}"
  }

  "accepted"
}

test "opponents are listed by key and then by age, redundant ones too" {
  prices = six_prices()
  expect prices.opponents(500, :exactly, 700).map(seen => seen.id) == [1, 6, 2, 3]
  expect prices.opponents(750, :at_least, 620).map(seen => seen.id) == [2]
  expect prices.opponents(1500, :at_most, 500).map(seen => seen.id) == [2, 4]
  expect prices.opponents(1200, :exactly, 600).is_empty()
}

test "a revision is refused until every opponent is withdrawn" {
  var prices = six_prices()
  entries = [entry(:exactly, 950, 3000), entry(:exactly, 680, 1000)]
  expect failure(prices, [2], entries, :refuse)
    == "entry 1 contradicts observation 3: at most 650 at 1000"

  revision = prices.revise(numbered([2, 3, 2]), entries, :refuse)
  expect revision.overruled.is_empty()
  expect revision.recorded.map(seen => (seen.id, seen.key)) == [(7, 3000), (8, 1000)]
  expect prices.size == 6
  expect prices.bounds(1200).lower == 680 and prices.bounds(1200).upper == 900
}

test "overruling withdraws and lists every opponent, apart from those that were to be withdrawn" {
  var prices = six_prices()
  entries = [entry(:exactly, 800, 1000), entry(:exactly, 700, 500)]
  revision = prices.revise(numbered([2]), entries, :overrule)
  expect revision.recorded.map(seen => (seen.id, seen.key)) == [(7, 1000), (8, 500)]
  expect revision.overruled == numbered([1, 6, 3])
  expect prices.observations().map(seen => seen.id) == [8, 7, 4, 5]
  expect prices.bounds(1500).lower == 800 and prices.bounds(1500).upper == 900
  expect prices.bracket(750).after == 500 and prices.bracket(750).no_later_than == 1000
}

test "an overruled observation goes whole, and doesn't come back" {
  var prices = six_prices()
  revision = prices.revise([], [entry(:at_least, 610, 1000)], :overrule)
  expect revision.overruled == numbered([2])
  expect prices.bounds(1000).lower == 610 and prices.bounds(1000).upper == 650
  expect not prices.withdraw(revision.overruled[0])
  expect prices.withdraw(revision.recorded[0])
  expect prices.bounds(1000).lower == 420 and prices.bounds(1000).upper == 650
}

test "entries that contradict each other are named before any opposing observation" {
  expect failure(six_prices(), [], contradictory, each(OnConflict.all))
    == "entry 2 contradicts entry 1"
}

test "a withdrawal that isn't current is named before anything else" {
  var prices = six_prices()
  expect prices.withdraw(numbered([4])[0])
  expect failure(prices, [1, 4], contradictory, each(OnConflict.all))
    == "observation 4 isn't current: at least 700 at 1500"
}

test "an empty revision changes nothing" {
  var prices = six_prices()
  revision = prices.revise([], [], each(OnConflict.all))
  expect revision.recorded.is_empty() and revision.overruled.is_empty()
  expect prices.observations() == six_prices().observations()
  expect prices.record(3000, :exactly, 950).id == 7
}

test "a repeated entry makes two observations" {
  var prices = six_prices()
  expect prices.withdraw(numbered([4])[0])
  recorded = prices.revise(numbered([1]), [entry(:exactly, 420, 500); 2], :refuse).recorded
  expect recorded.map(seen => seen.id) == [7, 8]
  expect prices.observations().map(seen => seen.id) == [7, 8, 6, 2, 3, 5]
}

test "a failed revision keeps the sign of a zero, though its withdrawal has the other sign" {
  var map = RisingMap<F64, F64>.new()
  zero = map.record(0.0, :exactly, -0.0)
  _ = map.record(2.0, :exactly, 2.0)
  withdrawal = Observation { ..zero, key: -0.0, value: 0.0 }
  expect map.revise(
    [withdrawal],
    [Entry { key: 1.0, relation: :exactly, value: 3.0 }],
    :refuse,
  ) fails :opposed(0, Observation { id: 2, .. })
  kept = map.observations()[0]
  expect kept.key.bits() == zero.key.bits() and kept.value.bits() == zero.value.bits()
}

fn listed_ids(prices: Prices) -> List<Int> { prices.observations().map(seen => seen.id) }

// Returns the message of a failure to put one back, and expects it to change nothing.
fn refusal(take prices: Prices, restored: Observation<Int, Int>) -> Text {
  before = copy prices
  _ = prices.put_back(restored) catch e {
    expect prices.observations() == before.observations() and prices.size == before.size
    return "{e}"
  }

  "accepted"
}

test "an observation that's put back counts again, in its old place, and uses no new id" {
  var prices = six_prices()
  second = numbered([2])[0]
  expect prices.withdraw(second)
  expect prices.bounds(1000).lower == 420 and prices.bounds(1000).upper == 650
  expect prices.put_back(second)
  expect prices.bounds(1000).lower == 600 and prices.bounds(1000).upper == 600
  expect listed_ids(prices) == [1, 6, 2, 3, 4, 5]
  expect prices.record(3000, :exactly, 950).id == 7
}

test "putting back a current observation does nothing, and one withdrawal takes it away again" {
  var prices = six_prices()
  third = numbered([3])[0]
  expect not prices.put_back(third) and prices.size == 6
  expect prices.withdraw(third)
  expect prices.put_back(third) and not prices.put_back(third)
  expect prices.withdraw(third) and not prices.withdraw(third)
  expect prices.size == 5
}

test "a mistyped correction is undone by withdrawing it, and putting back what it overruled" {
  var prices = six_prices()
  revision = prices.revise([], [entry(:exactly, 6800, 1000)], :overrule)
  expect revision.recorded[0].id == 7 and revision.overruled == numbered([2, 3, 5])
  expect prices.withdraw(revision.recorded[0])
  for seen in numbered([5, 2, 3]) { expect prices.put_back(seen) }
  expect listed_ids(prices) == [1, 6, 2, 3, 4, 5]
  expect prices.bounds(1200).lower == 600 and prices.bounds(1200).upper == 900
  expect prices.bracket(650).after == 1000 and prices.bracket(650).no_later_than == 1500
  expect prices.record(3000, :exactly, 950).id == 8
}

test "an observation can be put back beside a newer one that says the same" {
  var prices = six_prices()
  second = numbered([2])[0]
  expect prices.withdraw(second)
  newer = prices.record(1000, :exactly, 600)
  expect newer.id == 7
  expect prices.put_back(second) and prices.size == 7
  expect prices.opponents(1000, :at_least, 610) == [second, newer]
  expect prices.withdraw(newer)
  expect prices.bounds(1000).lower == 600 and prices.bounds(1000).upper == 600
}

test "an id that was never given out can't be put back" {
  id = each(7, 0, -1, Int.min_value(), Int.max_value())
  expect refusal(six_prices(), Observation { id, key: 3000, relation: :exactly, value: 950 })
    == "id {id} was never given out"
}

test "a free id takes an observation that was built by hand, and is then in use" {
  var prices = six_prices()
  original = numbered([5])[0]
  made_up = Observation { ..original, key: 3000, value: 950 }
  expect prices.put_back(made_up) fails :id_in_use(5)
  expect prices.observations() == six_prices().observations()
  expect prices.withdraw(original) and prices.put_back(made_up)
  expect prices.bounds(2000).lower == 700 and prices.bounds(2000).upper == 950
  expect refusal(prices, original) == "id 5 is in use by a different observation"
}

test "an overruled observation can't be put back while the entry still opposes it" {
  var prices = six_prices()
  revision = prices.revise([], [entry(:exactly, 6800, 1000)], :overrule)
  for seen in revision.overruled {
    expect refusal(prices, seen) == "it contradicts observation 7: exactly 6800 at 1000"
  }
}

test "a bad id is named before an opponent" {
  var prices = six_prices()
  too_low = Observation<Int, Int> { id: 1, key: 3000, relation: :exactly, value: 0 }
  expect prices.put_back(Observation { ..too_low, id: 7 }) fails :unknown_id(7)
  expect prices.put_back(too_low) fails :id_in_use(1)
  expect prices.withdraw(numbered([1])[0])
  expect prices.put_back(too_low) fails :opposed(Observation { id: 5, .. })
}

test "an observation that a newer one opposes fails for its id first, and then for its opponent" {
  var prices = Prices.new()
  first = prices.record(1000, :exactly, 600)
  expect first.id == 1 and prices.withdraw(first)
  second = prices.record(1000, :exactly, 680)
  expect prices.put_back(first) fails :opposed(Observation { id: 2, .. })
  expect prices.put_back(Observation { ..first, id: 2 }) fails :id_in_use(2)
  expect prices.put_back(Observation { ..first, id: 3 }) fails :unknown_id(3)
  expect second.id == 2 and prices.observations() == [second]
}

test "recording a map's observations in a new one restores its bounds, but not its ids" {
  saved = six_prices()
  var loaded = Prices.new()
  for seen in saved.observations() { _ = loaded.record(seen.key, seen.relation, seen.value) }
  for grams in 0..=2250 by 250 { expect loaded.bounds(grams) == saved.bounds(grams) }
  expect listed_ids(saved) == [1, 6, 2, 3, 4, 5] and listed_ids(loaded) == [1, 2, 3, 4, 5, 6]
}

test "a failed revision leaves the ids of its withdrawals in use" {
  var prices = six_prices()
  second = numbered([2])[0]
  expect prices.revise([second], [entry(:exactly, 680, 1000)], :refuse) fails :opposed(0, _)
  expect not prices.put_back(second)
  expect prices.put_back(Observation { ..second, key: 1100 }) fails :id_in_use(2)
}

test "an observation is put back with the caller's sign of a zero, unless it's current" {
  var map = RisingMap<F64, F64>.new()
  zero = map.record(1.0, :exactly, 0.0)
  negative = Observation { ..zero, value: -0.0 }
  expect not map.put_back(negative)
  expect map.observations()[0].value.bits() == zero.value.bits()
  expect map.withdraw(zero) and map.put_back(negative)
  expect map.observations()[0].value.bits() == negative.value.bits()
}
