// What a user has seen of the value at one key.

// How the true value relates to the one that was recorded.
pub table Relation | words: Str {
  exactly          | "exactly"
  at_least         | "at least"
  at_most          | "at most"
}

// Says that the value at `key` is exactly, at least or at most `value`. A map numbers its
// observations from 1 as it accepts them, so the id tells apart two that say the same.
pub data Observation<K, V> { id: Int, key: K, relation: Relation, value: V }

// A floor holds up the value at its key, and so at every larger key.
pub fn Observation.is_floor(self) -> Bool { @relation is :exactly | :at_least }

// A ceiling holds down the value at its key, and so at every smaller key.
pub fn Observation.is_ceiling(self) -> Bool { @relation is :exactly | :at_most }

// Whether its key and its value have a place in the order. NaN, alone or inside a tuple or a list,
// doesn't even equal itself.
pub spec fn Observation.is_ordered<K: Ordered, V: Ordered>(self) -> Bool {
  @key == @key and @value == @value
}

// Orders observations by key, and those at one key from oldest to newest.
pub fn Observation.comes_before<K: Ordered, V>(self, other: Observation<K, V>) -> Bool {
  @key < other.key or (@key == other.key and @id < other.id)
}

// Whether a list is in order of key and then of age, with no repeats and no NaN.
pub spec fn is_by_key_and_age<K: Ordered, V: Ordered>(list: [Observation<K, V>]) -> Bool {
  (every seen in list { seen.is_ordered() }) and every j in 0..list.size {
    every i in 0..j { (list[i].key, list[i].id) < (list[j].key, list[j].id) }
  }
}

// Two lists that are in order stay so when they're joined, if one observation fits between them.
internal proof fn joining_keeps_order<K: Ordered + Copy + Owned, V: Ordered + Copy + Owned>(
  left: [Observation<K, V>],
  middle: Observation<K, V>,
  right: [Observation<K, V>],
) {
  require is_by_key_and_age(left), is_by_key_and_age(right), middle.is_ordered()
  require every seen in left { seen.comes_before(middle) }
  require every seen in right { middle.comes_before(seen) }
  claim is_by_key_and_age(left + [middle] + right) and is_by_key_and_age(left + right)
}

Observation<K: Shown, V: Shown> is Shown {
  fn text(self) -> Text { "{@relation.words} {@value} at {@key}" }
}
