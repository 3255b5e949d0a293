// Examples of carrying observations from one map to another.

import ./prices { Prices, listed_ids, six_prices }

test "a map and its copy give the same id to different observations" {
  var original = six_prices()
  var trial = copy original
  ours = original.record(3000, :exactly, 950)
  theirs = trial.record(3000, :exactly, 990)
  expect ours.id == 7 and theirs.id == 7
  expect not original.withdraw(theirs)
  expect original.put_back(theirs) fails :id_in_use(7)
  expect original.bounds(3000).lower == 950 and original.bounds(3000).upper == 950
  expect trial.bounds(3000).lower == 990 and trial.bounds(3000).upper == 990
}

test "recording a map's observations in a new one restores its bounds, but not its ids" {
  saved = six_prices()
  var loaded = Prices.new()
  for seen in saved.observations() { _ = loaded.record(seen.key, seen.relation, seen.value) }
  for grams in 0..=2250 by 250 { expect loaded.bounds(grams) == saved.bounds(grams) }
  expect listed_ids(saved) == [1, 6, 2, 3, 4, 5] and listed_ids(loaded) == [1, 2, 3, 4, 5, 6]
}
