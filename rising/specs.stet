// The terms that a map's claims are written in, and that an importer's claims can use too. Nothing
// here runs.

part of rising

// Whether an observation shows that the value at `key` is at least its own.
pub spec fn holds_up<K: Ordered, V>(seen: Observation<K, V>, key: K) -> Bool {
  seen.relation != :at_most and seen.key <= key
}

// Whether an observation shows that the value at `key` is at most its own.
pub spec fn holds_down<K: Ordered, V>(seen: Observation<K, V>, key: K) -> Bool {
  seen.relation != :at_least and seen.key >= key
}

// Whether both could only be true if the value fell on the way from the first to the second.
pub spec fn force_a_fall<K: Ordered, V: Ordered>(
  first: Observation<K, V>,
  second: Observation<K, V>,
) -> Bool {
  holds_up(first, second.key) and holds_down(second, first.key) and first.value > second.value
}

// Whether two observations can't both be true. Their ids make no difference.
pub spec fn are_opposed<K: Ordered, V: Ordered>(
  a: Observation<K, V>,
  b: Observation<K, V>,
) -> Bool {
  force_a_fall(a, b) or force_a_fall(b, a)
}

// Whether `seen` opposes `offered` more strongly than `named` does.
pub spec fn is_stronger<K: Ordered, V: Ordered>(
  seen: Observation<K, V>,
  named: Observation<K, V>,
  offered: Observation<K, V>,
) -> Bool {
  (force_a_fall(seen, offered) and seen.value > named.value)
    or (force_a_fall(offered, seen) and seen.value < named.value)
}

pub spec fn RisingMap.has_given_out(self, id: Int) -> Bool { 1 <= id <= @last_id }

// Whether each current observation was in an earlier map too, down to the sign of a zero.
pub spec fn RisingMap.is_part_of(self, earlier: RisingMap<K, V>) -> Bool {
  every seen: Observation<K, V> {
    if @tree.stores(seen) { earlier.tree.stores(seen) }
  }
}

pub spec fn Entry.with_id<K: Copy, V: Copy>(self, id: Int) -> Observation<K, V> {
  Observation { id, key: @key, relation: @relation, value: @value }
}

// Whether an observation is current, and isn't one of the withdrawals.
pub spec fn RisingMap.keeps(
  self,
  seen: Observation<K, V>,
  withdrawals: [Observation<K, V>],
) -> Bool {
  @has(seen) and not withdrawals.has(seen)
}

// Whether an observation opposes any of the first `count` entries.
pub spec fn opposes_any<K: Ordered + Copy + Owned, V: Ordered + Copy + Owned>(
  seen: Observation<K, V>,
  entries: [Entry<K, V>],
  count: Int,
) -> Bool {
  any i in 0..entries.size { i < count and are_opposed(entries[i].with_id(no_id), seen) }
}

// Whether no two of the first `count` entries contradict each other.
pub spec fn agree<K: Ordered + Copy + Owned, V: Ordered + Copy + Owned>(
  entries: [Entry<K, V>],
  count: Int,
) -> Bool {
  every j in 0..entries.size {
    every i in 0..j {
      if j < count {
        not are_opposed(entries[j].with_id(no_id), entries[i].with_id(no_id))
      }
    }
  }
}

// Whether nothing that the map keeps opposes any of the first `count` entries.
pub spec fn RisingMap.admits(
  self,
  withdrawals: [Observation<K, V>],
  entries: [Entry<K, V>],
  count: Int,
) -> Bool {
  every seen: Observation<K, V> {
    if @keeps(seen, withdrawals) { not opposes_any(seen, entries, count) }
  }
}

// Whether the entry at `position` is the first that contradicts an earlier one, and no earlier
// entry opposes it more strongly than the one at `earlier` does.
pub spec fn is_first_contradiction<K: Ordered + Copy + Owned, V: Ordered + Copy + Owned>(
  entries: [Entry<K, V>],
  position: Int,
  earlier: Int,
) -> Bool {
  if not (0 <= earlier < position < entries.size) { return false }
  offered = entries[position].with_id(no_id)
  named = entries[earlier].with_id(no_id)
  agree(entries, position)
    and are_opposed(offered, named)
    and every i in 0..position { not is_stronger(entries[i].with_id(no_id), named, offered) }
}

// Whether the entry at `position` is the first that's opposed by an observation that the map keeps,
// and none of those opposes it more strongly than `named` does.
pub spec fn RisingMap.is_first_opposed(
  self,
  withdrawals: [Observation<K, V>],
  entries: [Entry<K, V>],
  position: Int,
  named: Observation<K, V>,
) -> Bool {
  if not (0 <= position < entries.size) { return false }
  offered = entries[position].with_id(no_id)
  @admits(withdrawals, entries, position)
    and @keeps(named, withdrawals)
    and are_opposed(offered, named)
    and every seen: Observation<K, V> {
      if @keeps(seen, withdrawals) { not is_stronger(seen, named, offered) }
    }
}

// Whether each observation is the entry at its position, with ids that count on from `last_id`.
pub spec fn are_numbered<K: Ordered + Copy + Owned, V: Ordered + Copy + Owned>(
  recorded: [Observation<K, V>],
  entries: [Entry<K, V>],
  last_id: Int,
) -> Bool {
  recorded.size <= entries.size and every i in 0..recorded.size {
    recorded[i].id == last_id + 1 + i and recorded[i] == entries[i].with_id(recorded[i].id)
  }
}
