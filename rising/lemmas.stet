// Facts that the proofs of a map's calls cite. Nothing here runs.

part of rising

// In a list that's in order with no repeats, a key's position limits how many are on each side.
proof fn position_limits_counts<K: Ordered + Copy + Owned>(keys: [K], at: Int) {
  require 0 <= at < keys.size
  require every j in 0..keys.size {
    every i in 0..j { keys[i] < keys[j] }
  }

  claim keys.count(key => key < keys[at]) <= at
  claim keys.count(key => key > keys[at]) <= keys.size - at - 1
}

// A floor that's too high for a value at a key opposes a ceiling that's too low for it.
proof fn floors_and_ceilings_would_oppose<K: Ordered + Copy + Owned, V: Ordered + Copy + Owned>(
  tree: Tree<K, V>,
  key: K,
  value: V,
) {
  spec floors = tree.floors_above(key, value)
  spec ceilings = tree.ceilings_below(key, value)

  require key == key, value == value

  claim if not floors.is_empty() and not ceilings.is_empty() {
    tree.holds(floors[0]) and tree.holds(ceilings[0]) and force_a_fall(floors[0], ceilings[0])
  }

  // An importer's proof needs this step if its values are lists.
  if not floors.is_empty() and not ceilings.is_empty() {
    falls_add_up(floors[0], Observation { id: no_id, key, relation: :exactly, value }, ceilings[0])
  }
}

// A fall to one observation, and another from it, make a fall from the first to the third.
proof fn falls_add_up<K: Ordered, V: Ordered>(
  first: Observation<K, V>,
  second: Observation<K, V>,
  third: Observation<K, V>,
) {
  require first.is_ordered(), second.is_ordered(), third.is_ordered()
  claim if force_a_fall(first, second) and force_a_fall(second, third) {
    force_a_fall(first, third)
  }
}
