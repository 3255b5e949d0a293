// The map that the examples in this folder start from, and helpers for writing them.

import rising { Entry, Observation, Relation, RisingMap }

pub type Prices = RisingMap<Int, Int>

// Cents by grams, with the ids 1 to 6.
pub fn six_prices() -> Prices {
  var prices = Prices.new()
  _ = prices.record(500, :exactly, 420)
  _ = prices.record(1000, :exactly, 600)
  _ = prices.record(1000, :at_most, 650)
  _ = prices.record(1500, :at_least, 700)
  _ = prices.record(2000, :exactly, 900)
  _ = prices.record(750, :at_most, 620)
  prices
}

// Returns the observations of `six_prices` that have these ids.
pub fn numbered(ids: [Int]) -> List<Observation<Int, Int>> {
  by_age = six_prices().observations().sorted_by(seen => seen.id)
  ids.map(id => by_age[id - 1])
}

pub fn entry(relation: Relation, cents: Int, grams: Int) -> Entry<Int, Int> {
  Entry { key: grams, relation, value: cents }
}

pub fn listed_ids(prices: Prices) -> List<Int> { prices.observations().map(seen => seen.id) }
