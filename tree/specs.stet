// The terms that the tree's claims are written in. Nothing here runs.

part of tree

// Whether an observation is anywhere in the tree. Unlike `has`, it doesn't rely on their order.
internal spec fn Tree.holds(self, seen: Observation<K, V>) -> Bool {
  claim if result { seen.is_ordered() }

  self is :branch(node)
    and (node.left.holds(seen) or node.observation == seen or node.right.holds(seen))
}

// Like `holds`, but it tells apart observations that are only equal, as those with 0.0 and -0.0
// are.
internal spec fn Tree.stores(self, seen: Observation<K, V>) -> Bool {
  claim if result { @holds(seen) }

  self is :branch(node)
    and (node.left.stores(seen) or identical(node.observation, seen) or node.right.stores(seen))
}

internal spec fn Tree.count(self) -> Int {
  claim result >= @height()

  // So even the largest tree is at most 113 levels deep, and it's safe to recurse down it.
  claim result + 1 >= (1 << (@height() / 2))

  if self is :branch(node) { node.left.count() + 1 + node.right.count() } else { 0 }
}

spec fn Tree.in_order(self) -> [Observation<K, V>] {
  claim result.size == @count()
  claim every seen: Observation<K, V> { result.has(seen) == @holds(seen) }
  claim is_by_key_and_age(result)

  :branch(node) = self else return []
  prove every seen in node.left.in_order() { node.left.holds(seen) }
  prove every seen in node.right.in_order() { node.right.holds(seen) }

  // An importer's proof needs this step if its keys are arrays of floats.
  proof joining_keeps_order(node.left.in_order(), node.observation, node.right.in_order())
  node.left.in_order() + [node.observation] + node.right.in_order()
}

spec fn are_in_order<K: Ordered + Copy + Owned, V: Ordered + Copy + Owned>(
  left: Tree<K, V>,
  middle: Observation<K, V>,
  right: Tree<K, V>,
) -> Bool {
  middle.is_ordered()
    and (every seen: Observation<K, V> {
      if left.holds(seen) { seen.comes_before(middle) }
    })
    and every seen: Observation<K, V> {
      if right.holds(seen) { middle.comes_before(seen) }
    }
}

// What `append_floors_above` pushes, found by looking at every node.
internal spec fn Tree.floors_above(self, key: K, limit: V) -> [Observation<K, V>] {
  require key == key, limit == limit
  claim every seen: Observation<K, V> {
    result.has(seen) == (@holds(seen) and is_floor_above(seen, key, limit))
  }

  claim every seen in result { @holds(seen) and is_floor_above(seen, key, limit) }
  claim is_by_key_and_age(result)
  claim result.is_empty() or is_above(@highest_floor(), limit)

  :branch(node) = self else return []
  left = node.left.floors_above(key, limit)
  right = node.right.floors_above(key, limit)
  proof joining_keeps_order(left, node.observation, right)
  if is_floor_above(node.observation, key, limit) {
    left + [node.observation] + right
  } else {
    left + right
  }
}

// What `append_ceilings_below` pushes, found by looking at every node.
internal spec fn Tree.ceilings_below(self, key: K, limit: V) -> [Observation<K, V>] {
  require key == key, limit == limit
  claim every seen: Observation<K, V> {
    result.has(seen) == (@holds(seen) and is_ceiling_below(seen, key, limit))
  }

  claim every seen in result { @holds(seen) and is_ceiling_below(seen, key, limit) }
  claim is_by_key_and_age(result)
  claim result.is_empty() or is_below(@lowest_ceiling(), limit)

  :branch(node) = self else return []
  left = node.left.ceilings_below(key, limit)
  right = node.right.ceilings_below(key, limit)
  proof joining_keeps_order(left, node.observation, right)
  if is_ceiling_below(node.observation, key, limit) {
    left + [node.observation] + right
  } else {
    left + right
  }
}

spec fn is_floor_above<K: Ordered, V: Ordered>(seen: Observation<K, V>, key: K, limit: V) -> Bool {
  seen.is_floor() and seen.key <= key and seen.value > limit
}

spec fn is_ceiling_below<K: Ordered, V: Ordered>(
  seen: Observation<K, V>,
  key: K,
  limit: V,
) -> Bool {
  seen.is_ceiling() and seen.key >= key and seen.value < limit
}
