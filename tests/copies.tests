// Examples of carrying observations from one map to another.

import ./prices { Prices, listed_ids, six_prices }

test "recording a map's observations in a new one restores its bounds, but not its ids" {
  saved = six_prices()
  var loaded = Prices.new()
  for seen in saved.observations() { _ = loaded.record(seen.key, seen.relation, seen.value) }
  for grams in 0..=2250 by 250 { expect loaded.bounds(grams) == saved.bounds(grams) }
  expect listed_ids(saved) == [1, 6, 2, 3, 4, 5] and listed_ids(loaded) == [1, 2, 3, 4, 5, 6]
}
