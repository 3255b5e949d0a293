// Examples of finding opponents and revising a map.

import rising { RisingMap }

type Prices = RisingMap<Int, Int>

// Cents by grams, with the ids 1 to 6.
fn six_prices() -> Prices {
  var prices = Prices.new()
  _ = prices.record(500, :exactly, 420)
  _ = prices.record(1000, :exactly, 600)
  _ = prices.record(1000, :at_most, 650)
  _ = prices.record(1500, :at_least, 700)
  _ = prices.record(2000, :exactly, 900)
  _ = prices.record(750, :at_most, 620)
  prices
}

test "opponents are listed by key and then by age, redundant ones too" {
  prices = six_prices()
  expect prices.opponents(500, :exactly, 700).map(seen => seen.id) == [1, 6, 2, 3]
  expect prices.opponents(750, :at_least, 620).map(seen => seen.id) == [2]
  expect prices.opponents(1500, :at_most, 500).map(seen => seen.id) == [2, 4]
  expect prices.opponents(1200, :exactly, 600).is_empty()
}
