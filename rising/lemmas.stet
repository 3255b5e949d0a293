// Facts that the proofs of a map's calls cite. Nothing here runs.

part of rising

// In a list that's in order with no repeats, a key's position limits how many are on each side.
proof fn position_limits_counts<K: Ordered + Copy + Owned>(keys: [K], at: Int) {
  require 0 <= at < keys.size
  require every j in 0..keys.size {
    every i in 0..j { keys[i] < keys[j] }
  }

  claim keys.count(key => key < keys[at]) <= at
  claim keys.count(key => key > keys[at]) <= keys.size - at - 1
}

// If `added` breaks a lower bound, the first floor that sets that bound is its strongest opponent.
// No floor that reaches its key is higher, and a ceiling that opposed it would oppose that floor.
proof fn first_floor_is_strongest<K: Ordered + Copy + Owned, V: Ordered + Copy + Owned>(
  map: RisingMap<K, V>,
  added: Observation<K, V>,
  lower: V,
) {
  spec floor = map.tree.first_floor(lower)

  require added.is_ordered(), added.is_ceiling(), added.value < lower
  require map.tree.lower_bound(added.key) is some(bound) and identical(bound, lower)

  claim floor is some(named) and map.has(named) and force_a_fall(named, added)
  claim every seen: Observation<K, V> {
    if floor is some(named) and map.has(seen) { not is_stronger(seen, named, added) }
  } by {
    // A ceiling would oppose `named`, and a higher floor would be above the bound.
    if floor is some(named) and map.has(seen) {
      falls_add_up(named, added, seen)
      order_is_transitive(lower, named.value, seen.value)
    }
  }

  // Some floor sets the bound, and opposes `added`.
  prove every seen: Observation<K, V> {
    if map.has(seen) and holds_up(seen, added.key) and seen.value == lower {
      floor is some(named) and force_a_fall(named, added)
    }
  } by {
    // The first one is no weaker than that.
    if floor is some(named) and map.has(seen) { a_stronger_one_opposes_too(added, seen, named) }
  }
}

// Likewise, if it breaks an upper bound, the last ceiling that sets that bound is the strongest.
proof fn last_ceiling_is_strongest<K: Ordered + Copy + Owned, V: Ordered + Copy + Owned>(
  map: RisingMap<K, V>,
  added: Observation<K, V>,
  upper: V,
) {
  spec ceiling = map.tree.last_ceiling(:at_most, upper)

  require added.is_ordered(), added.is_floor(), added.value > upper
  require map.tree.upper_bound(added.key) is some(bound) and identical(bound, upper)

  claim ceiling is some(named) and map.has(named) and force_a_fall(added, named)
  claim every seen: Observation<K, V> {
    if ceiling is some(named) and map.has(seen) { not is_stronger(seen, named, added) }
  } by {
    // A floor would oppose `named`, and a lower ceiling would be below the bound.
    if ceiling is some(named) and map.has(seen) {
      falls_add_up(seen, added, named)
      order_is_transitive(seen.value, named.value, upper)
    }
  }

  // Some ceiling sets the bound, and opposes `added`.
  prove every seen: Observation<K, V> {
    if map.has(seen) and holds_down(seen, added.key) and seen.value == upper {
      ceiling is some(named) and force_a_fall(added, named)
    }
  } by {
    // The last one is no weaker than that.
    if ceiling is some(named) and map.has(seen) { a_stronger_one_opposes_too(added, seen, named) }
  }
}

// If anything opposes `added`, then `added` breaks one of the bounds at its key.
proof fn an_opponent_sets_a_broken_bound<K: Ordered + Copy + Owned, V: Ordered + Copy + Owned>(
  map: RisingMap<K, V>,
  added: Observation<K, V>,
) {
  spec lower = map.tree.lower_bound(added.key)
  spec upper = map.tree.upper_bound(added.key)

  require added.is_ordered()

  claim every seen: Observation<K, V> {
    if map.has(seen) and force_a_fall(seen, added) { lower is some(bound) and added.value < bound }
  } by {
    if lower is some(bound) { order_is_transitive(added.value, seen.value, bound) }
  }

  claim every seen: Observation<K, V> {
    if map.has(seen) and force_a_fall(added, seen) { upper is some(bound) and added.value > bound }
  } by {
    if upper is some(bound) { order_is_transitive(bound, seen.value, added.value) }
  }
}

proof fn order_is_transitive<V: Ordered>(a: V, b: V, c: V) {
  require a == a, b == b, c == c
  claim if (a < b and b <= c) or (a <= b and b < c) { a < c }
}

// If `seen` opposes `added`, so does one that's no weaker, and that reaches at least as far.
proof fn a_stronger_one_opposes_too<K: Ordered, V: Ordered>(
  added: Observation<K, V>,
  seen: Observation<K, V>,
  named: Observation<K, V>,
) {
  require added.is_ordered(), seen.is_ordered(), named.is_ordered()
  claim if force_a_fall(seen, added) and holds_up(named, seen.key) and named.value >= seen.value {
    force_a_fall(named, added)
  }

  claim if force_a_fall(added, seen) and holds_down(named, seen.key) and named.value <= seen.value {
    force_a_fall(added, named)
  }
}

// A floor that's too high for a value at a key opposes a ceiling that's too low for it.
proof fn floors_and_ceilings_would_oppose<K: Ordered + Copy + Owned, V: Ordered + Copy + Owned>(
  tree: Tree<K, V>,
  key: K,
  value: V,
) {
  spec floors = tree.floors_above(key, value)
  spec ceilings = tree.ceilings_below(key, value)

  require key == key, value == value

  claim if not floors.is_empty() and not ceilings.is_empty() {
    tree.holds(floors[0]) and tree.holds(ceilings[0]) and force_a_fall(floors[0], ceilings[0])
  }

  // An importer's proof needs this step if its values are lists.
  if not floors.is_empty() and not ceilings.is_empty() {
    falls_add_up(floors[0], Observation { id: no_id, key, relation: :exactly, value }, ceilings[0])
  }
}

// A fall to one observation, and another from it, make a fall from the first to the third.
proof fn falls_add_up<K: Ordered, V: Ordered>(
  first: Observation<K, V>,
  second: Observation<K, V>,
  third: Observation<K, V>,
) {
  require first.is_ordered(), second.is_ordered(), third.is_ordered()
  claim if force_a_fall(first, second) and force_a_fall(second, third) {
    force_a_fall(first, third)
  }
}
