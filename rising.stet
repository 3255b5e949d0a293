// An ordered map whose values never fall as its keys rise, and which is known only in part.

pub module

import ./observation
import ./tree { Tree }

pub type Relation = observation.Relation
pub type Observation<K, V> = observation.Observation<K, V>

// The least and the most that the value at a key can be. Both are inclusive, and a side that no
// observation limits is none.
pub data Bounds<V> { lower: V?, upper: V? }

// Where a target is first reached: at a key greater than `after`, and no greater than
// `no_later_than`. A side that no observation limits is none. Without `no_later_than`, it may never
// be reached.
pub data Bracket<K> { after: K?, no_later_than: K? }

// Whether it's still unknown if the value at `key` reaches the target. Only measuring such a key
// can narrow the bracket.
pub fn Bracket.is_in_doubt<K: Ordered>(self, key: K) -> Bool {
  if @after is some(short) and key <= short { return false }
  if @no_later_than is some(reached) and key >= reached { return false }
  true
}

// The failure for an observation that can't be true together with a current one. If it opposes
// several, this names one that sets the bound that it breaks.
pub data Contradiction<K, V> { opposing: Observation<K, V> }

Contradiction<K: Shown, V: Shown> is Shown {
  fn text(self) -> Text { "it contradicts observation {@opposing.id}: {@opposing}" }
}

pub type RisingMap<K: Ordered + Copy + Owned, V: Ordered + Copy + Owned> {
  tree: Tree<K, V>,
  last_id: Int,
  pub readonly size: Size,  // The number of current observations.
}
  claim every seen: Observation<K, V> {
    if @tree.holds(seen) { seen.id <= @last_id }
  }

pub fn RisingMap.new() -> RisingMap<K, V> { RisingMap { tree: :empty, last_id: 0, size: 0 } }

// Records that the value at `key` is exactly, at least or at most `value`. If that contradicts
// the current observations, it fails and changes nothing.
pub fn RisingMap.record(
  edit self,
  take key: K,
  relation: Relation,
  take value: V,
) -> Observation<K, V> fails Contradiction<K, V> {
  require key == key and value == value, "a key or a value can't be NaN"

  added = Observation { id: @last_id + 1, key, relation, value }
  if @opponent_of(added) is some(opposing) { fail Contradiction { opposing } }
  @tree = replace(edit @tree, :empty).adding(added)
  @last_id = added.id
  @size += 1
  added
}

// Takes back an observation, so that the map answers as if it had never been recorded. Returns
// false, and changes nothing, if it isn't a current one.
pub fn RisingMap.withdraw(edit self, withdrawn: Observation<K, V>) -> Bool {
  if not @has(withdrawn) { return false }
  @tree = replace(edit @tree, :empty).removing(withdrawn)
  @size -= 1
  true
}

// Whether an observation has been recorded, and hasn't been withdrawn since.
pub fn RisingMap.has(self, sought: Observation<K, V>) -> Bool { @tree.has(sought) }

// Returns the tightest bounds on the value at `key`, which needn't have been observed.
pub fn RisingMap.bounds(self, key: K) -> Bounds<V> {
  require key == key, "a key can't be NaN"

  Bounds { lower: @tree.lower_bound(key), upper: @tree.upper_bound(key) }
}

// Returns the narrowest bracket around the first key whose value is at least `target`.
pub fn RisingMap.bracket(self, target: V) -> Bracket<K> {
  require target == target, "a target can't be NaN"

  Bracket {
    after: @tree.last_ceiling(target, or_equal: false)?.key,
    no_later_than: @tree.first_floor(target)?.key,
  }
}

// Chooses the candidate to measure next, to narrow `bracket(target)`. It's the middle one of those
// that are in doubt, so any exact value there settles at least half of them. Returns none if no
// candidate is in doubt. They may come in any order, and repeats count once.
pub fn RisingMap.propose(self, target: V, candidates: [K]) -> K? {
  require candidates.all(key => key == key), "a key can't be NaN"

  bracket = @bracket(target)
  var in_doubt = candidates.filter(key => bracket.is_in_doubt(key))
  if in_doubt.is_empty() { return none }
  in_doubt.sort()
  in_doubt.dedup()
  in_doubt[(in_doubt.size - 1) / 2]
}

// Returns the current observations in order of key, and those at one key from oldest to newest.
pub fn RisingMap.observations(self) -> List<Observation<K, V>> {
  var list = List<Observation<K, V>>()
  @tree.append_to(edit list)
  list
}

// Returns an observation that sets a bound which `added` breaks, if it breaks one.
fn RisingMap.opponent_of(self, added: Observation<K, V>) -> Observation<K, V>? {
  if added.is_ceiling() and @tree.lower_bound(added.key) is some(lower) and added.value < lower {
    return @tree.first_floor(lower)
  }

  if added.is_floor() and @tree.upper_bound(added.key) is some(upper) and added.value > upper {
    return @tree.last_ceiling(upper, or_equal: true)
  }

  none
}
