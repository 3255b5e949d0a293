// The searches behind bounds and brackets. Each follows a single path down.

part of tree

// Returns the highest value of any floor at `key` or a smaller key.
internal fn Tree.lower_bound(self, key: K) -> V? {
  proved require key == key
  claim every seen: Observation<K, V> {
    if @holds(seen) and seen.is_floor() and seen.key <= key { is_at_least(result, seen.value) }
  }

  claim if result is some(bound) {
    any seen: Observation<K, V> {
      @holds(seen) and seen.is_floor() and seen.key <= key and seen.value == bound
    }
  }

  :branch(node) = self else return none
  proof summaries_are_exact(node.left)
  if key < node.observation.key { return node.left.lower_bound(key) }
  higher(higher(node.left.highest_floor(), floor_of(node.observation)), node.right.lower_bound(key))
}

// Returns the lowest value of any ceiling at `key` or a larger key.
internal fn Tree.upper_bound(self, key: K) -> V? {
  proved require key == key
  claim every seen: Observation<K, V> {
    if @holds(seen) and seen.is_ceiling() and seen.key >= key { is_at_most(result, seen.value) }
  }

  claim if result is some(bound) {
    any seen: Observation<K, V> {
      @holds(seen) and seen.is_ceiling() and seen.key >= key and seen.value == bound
    }
  }

  :branch(node) = self else return none
  proof summaries_are_exact(node.right)
  if key > node.observation.key { return node.right.upper_bound(key) }
  lower(
    node.left.upper_bound(key),
    lower(ceiling_of(node.observation), node.right.lowest_ceiling()),
  )
}

// Returns the first floor whose value is at least `limit`.
internal fn Tree.first_floor(self, limit: V) -> Observation<K, V>? {
  claim if result is some(found) { @holds(found) and found.is_floor() and found.value >= limit }
  claim every seen: Observation<K, V> {
    if @holds(seen) and seen.is_floor() and seen.value >= limit {
      result is some(found) and found.key <= seen.key
    }
  }

  :branch(node) = self else return none
  proof summaries_are_exact(node.left)
  if is_at_least(node.left.highest_floor(), limit) { return node.left.first_floor(limit) }
  if is_at_least(floor_of(node.observation), limit) { return node.observation }
  node.right.first_floor(limit)
}

// A bracket needs the last ceiling that's below its target, and a refusal the last that's at most
// its bound. Both need a floor that's at least the limit, so floors have no such choice.
internal type Comparison = below | at_most

fn Comparison.accepts<V: Ordered>(self, ceiling: V?, limit: V) -> Bool {
  match self {
    :below => is_below(ceiling, limit)
    :at_most => is_at_most(ceiling, limit)
  }
}

// Returns the last ceiling whose value is below `limit`, or at most `limit`.
internal fn Tree.last_ceiling(self, comparison: Comparison, limit: V) -> Observation<K, V>? {
  claim if result is some(found) {
    @holds(found) and comparison.accepts(ceiling_of(found), limit)
  }

  claim every seen: Observation<K, V> {
    if @holds(seen) and comparison.accepts(ceiling_of(seen), limit) {
      result is some(found) and found.key >= seen.key
    }
  }

  :branch(node) = self else return none
  proof summaries_are_exact(node.right)
  if comparison.accepts(node.right.lowest_ceiling(), limit) {
    return node.right.last_ceiling(comparison, limit)
  }

  if comparison.accepts(ceiling_of(node.observation), limit) { return node.observation }
  node.left.last_ceiling(comparison, limit)
}
