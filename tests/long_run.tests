// Compares the map with a plain list, on trees much deeper than a generated test would build.

import random
import rising { Bounds, Bracket, Observation, Relation, RisingMap }

type Seen = Observation<Int, Int>

fn plain_bounds(list: [Seen], key: Int) -> Bounds<Int> {
  floors = list.filter(seen => seen.relation != :at_most and seen.key <= key)
  ceilings = list.filter(seen => seen.relation != :at_least and seen.key >= key)
  Bounds {
    lower: floors.map(seen => seen.value).max(),
    upper: ceilings.map(seen => seen.value).min(),
  }
}

fn plain_bracket(list: [Seen], target: Int) -> Bracket<Int> {
  short = list.filter(seen => seen.relation != :at_least and seen.value < target)
  reached = list.filter(seen => seen.relation != :at_most and seen.value >= target)
  Bracket {
    after: short.map(seen => seen.key).max(),
    no_later_than: reached.map(seen => seen.key).min(),
  }
}

test "a map that grows to hundreds of observations and empties again agrees with a list" {
  var rng = random.new(each(1, 2, 3)), map = RisingMap<Int, Int>.new(), list = List<Seen>()
  var refusals = 0
  while list.size < 400 {
    key = rng.below(1000)
    value = key + rng.between(-60, 60)
    relation = Relation.all[rng.below(3)]
    bounds = plain_bounds(list, key)
    is_too_low = relation != :at_least and value < (bounds.lower else value)
    is_too_high = relation != :at_most and value > (bounds.upper else value)
    added = map.record(key, relation, value) catch e {
      expect is_too_low or is_too_high
      expect list.has(e.opposing)
      expect e.opposing.value == if is_too_low { bounds.lower } else { bounds.upper }
      refusals += 1
      continue
    }

    expect not is_too_low and not is_too_high
    list.push(added)
    if rng.chance(0.3) { expect map.withdraw(list.swap_remove(rng.below(list.size))) }
    expect_same(map, list, rng.below(1000))
  }

  expect refusals > 50
  while not list.is_empty() {
    expect map.withdraw(list.swap_remove(rng.below(list.size)))
    expect_same(map, list, rng.below(1000))
  }
}

fn expect_same(map: RisingMap<Int, Int>, list: [Seen], probe: Int) {
  expect map.size == list.size
  expect map.bounds(probe) == plain_bounds(list, probe)
  expect map.bracket(probe) == plain_bracket(list, probe)
}
