// Lists the observations that oppose a value at a key, and skips each subtree that has none.

part of tree

// Pushes, in order, a copy of each floor at `key` or a smaller key whose value is above `limit`.
internal fn Tree.append_floors_above(self, key: K, limit: V, edit list: List<Observation<K, V>>) {
  proved require key == key, limit == limit
  claim identical(list, old list + @floors_above(key, limit))

  :branch(node) = self else return
  if not is_above(node.highest_floor, limit) { return }
  node.left.append_floors_above(key, limit, edit list)

  // If this key is too large, so are all those to its right.
  spec later = node.right.floors_above(key, limit)
  prove if not later.is_empty() { node.right.holds(later[0]) and node.observation.key <= key }
  if node.observation.key > key { return }
  if is_above(floor_of(node.observation), limit) { list.push(node.observation) }
  node.right.append_floors_above(key, limit, edit list)
}

// Pushes, in order, a copy of each ceiling at `key` or a larger key whose value is below `limit`.
internal fn Tree.append_ceilings_below(self, key: K, limit: V, edit list: List<Observation<K, V>>) {
  proved require key == key, limit == limit
  claim identical(list, old list + @ceilings_below(key, limit))

  :branch(node) = self else return
  if not is_below(node.lowest_ceiling, limit) { return }

  // If this key is too small, so are all those to its left.
  spec earlier = node.left.ceilings_below(key, limit)
  prove if not earlier.is_empty() { node.left.holds(earlier[0]) and node.observation.key >= key }
  if node.observation.key >= key {
    node.left.append_ceilings_below(key, limit, edit list)
    if is_below(ceiling_of(node.observation), limit) { list.push(node.observation) }
  }

  node.right.append_ceilings_below(key, limit, edit list)
}
