// An ordered map whose values never fall as its keys rise, and which is known only in part.

pub module

part revision, rising/specs, rising/lemmas

import ./ids { IdSet, max_id, no_id }
import ./observation { is_by_key_and_age }
import ./tree { Tree, a_free_id_leaves_room }

pub type Relation = observation.Relation
pub type Observation<K, V> = observation.Observation<K, V>

// The least and the most that the value at a key can be. Both are inclusive, and a side that no
// observation limits is none.
pub data Bounds<V> { lower: V?, upper: V? }

// Where a target is first reached: at a key greater than `after`, and no greater than
// `no_later_than`. A side that no observation limits is none. Without `no_later_than`, it may never
// be reached.
pub data Bracket<K> { after: K?, no_later_than: K? }

// Whether it's still unknown if the value at `key` reaches the target. Only measuring such a key
// can narrow the bracket.
pub fn Bracket.is_in_doubt<K: Ordered>(self, key: K) -> Bool {
  require key == key, "a key can't be NaN"

  if @after is some(short) and key <= short { return false }
  if @no_later_than is some(reached) and key >= reached { return false }
  true
}

// The failure for an observation that can't be true together with a current one. If it opposes
// several, this names one that sets the bound that it breaks.
pub data Contradiction<K, V> { opposing: Observation<K, V> }

Contradiction<K: Shown, V: Shown> is Shown {
  fn text(self) -> Text { contradiction_text("it", "", @opposing) }
}

// The subject has two pieces, such as "entry " and 3, since joining them first would be slower.
fn contradiction_text<N: Shown, K: Shown, V: Shown>(
  noun: Str,
  number: N,
  opposing: Observation<K, V>,
) -> Text {
  "{noun}{number} contradicts observation {opposing.id}: {opposing}"
}

// Why an observation wasn't put back. If it opposes several current ones, `opposed` names one that
// sets the bound that it breaks.
pub type PutBackError<K, V> =
  | unknown_id(id: Int)
  | id_in_use(id: Int)
  | opposed(opposing: Observation<K, V>)

PutBackError<K: Shown, V: Shown> is Shown {
  fn text(self) -> Text {
    match self {
      :unknown_id(id) => "id {id} was never given out"
      :id_in_use(id) => "id {id} is in use by a different observation"
      :opposed(opposing) => contradiction_text("it", "", opposing)
    }
  }
}

pub type RisingMap<K: Ordered + Copy + Owned, V: Ordered + Copy + Owned> {
  tree: Tree<K, V>,
  ids: IdSet,  // Those of the current observations.
  last_id: Size,
  pub readonly size: Size,  // The number of current observations.
}
  claim every seen: Observation<K, V> {
    if @tree.holds(seen) { 1 <= seen.id <= @last_id and @ids.has(seen.id) }
  }
  claim every id: Size {
    if @ids.has(id) {
      any seen: Observation<K, V> { @tree.holds(seen) and seen.id == id }
    }
  }
  // No two share an id.
  claim every a: Observation<K, V> {
    every b: Observation<K, V> {
      if @tree.holds(a) and @tree.holds(b) and a.id == b.id { a == b }
    }
  }
  claim @size == @tree.count()
  claim @size <= @last_id
  // No two current observations contradict each other.
  claim every a: Observation<K, V> {
    every b: Observation<K, V> {
      if @tree.holds(a) and @tree.holds(b) { not force_a_fall(a, b) }
    }
  }

pub fn RisingMap.new() -> RisingMap<K, V> {
  claim every seen: Observation<K, V> { not result.has(seen) }
  claim result.last_id == 0

  RisingMap { tree: :empty, ids: IdSet.new(), last_id: 0, size: 0 }
}

// Records that the value at `key` is exactly, at least or at most `value`. If that contradicts
// the current observations, it fails and changes nothing.
pub fn RisingMap.record(
  edit self,
  take key: K,
  relation: Relation,
  take value: V,
) -> Observation<K, V> fails Contradiction<K, V> {
  require key == key and value == value, "a key or a value can't be NaN"

  spec offered = Observation { id: no_id, key: old key, relation, value: old value }

  // It's refused only by a current observation that really opposes it, and then nothing changes.
  claim if fails Contradiction { opposing } { @has(opposing) and are_opposed(offered, opposing) }
  claim if fails { identical(self, old self) }

  // No other observation opposes it more strongly than the one that's named.
  claim if fails Contradiction { opposing } {
    every seen: Observation<K, V> {
      if @has(seen) { not is_stronger(seen, opposing, offered) }
    }
  }

  // Otherwise it's added under a new id, and the others stay.
  claim if succeeds {
    result == Observation { ..offered, id: @last_id }
      and @last_id == old @last_id + 1
      and not (old self).has(result)
  }

  claim if succeeds {
    every seen: Observation<K, V> { @has(seen) == ((old self).has(seen) or seen == result) }
  }

  if @last_id == max_id { out_of_ids(@last_id, 1) }
  added = Observation { id: @last_id + 1, key, relation, value }
  if @opponent_of(added) is some(opposing) { fail Contradiction { opposing } }
  @last_id = added.id
  @insert(added)
  added
}

// Makes an observation current. Its id has to be free, and nothing may oppose it.
fn RisingMap.insert(edit self, take added: Observation<K, V>) {
  proved require added.is_ordered(), @has_given_out(added.id)
  proved require every seen: Observation<K, V> {
    if @has(seen) { seen.id != added.id and not are_opposed(added, seen) }
  }

  claim every seen: Observation<K, V> { @has(seen) == ((old self).has(seen) or seen == old added) }
  claim every seen: Observation<K, V> {
    if @tree.stores(seen) { (old self).tree.stores(seen) or identical(seen, old added) }
  }

  claim @last_id == old @last_id and @size == old @size + 1

  proof a_free_id_leaves_room(@tree, @last_id, added.id)
  @ids.add(added.id)
  @tree = replace(edit @tree, :empty).adding(added)
  @size += 1
}

// This is the one panic that proved.stet allows a valid call, so its caller has to justify it.
internal fn out_of_ids(last_id: Size, needed: Size) -> never {
  // This is the number that users are promised. It's written out, so that it checks `max_id`.
  proved require last_id + needed > 1 << 56

  panic("a map can't accept more than 2^56 observations")
}

// Takes back an observation, so that the map answers as if it had never been recorded. Returns
// false, and changes nothing, if it isn't a current one. An observation doesn't know its map, so
// another map's counts as current if its id, key, relation and value all match.
pub fn RisingMap.withdraw(edit self, withdrawn: Observation<K, V>) -> Bool {
  claim result == (old self).has(withdrawn)
  claim every seen: Observation<K, V> { @has(seen) == ((old self).has(seen) and seen != withdrawn) }
  claim @is_part_of(old self)
  claim @last_id == old @last_id and @size == old @size - Int(result)

  if not @tree.remove(withdrawn) { return false }
  @ids.remove(withdrawn.id)
  @size -= 1
  true
}

// Makes a withdrawn or overruled observation current again, under its own id. Returns false if it's
// already current. Otherwise, if it can't be put back, it fails with the first case of PutBackError
// that applies. The map doesn't remember what it held, so it takes any observation that fits, as
// long as its id has been given out and is free.
pub fn RisingMap.put_back(edit self, take restored: Observation<K, V>) -> Bool
    fails PutBackError<K, V> {
  require restored == restored, "a key or a value can't be NaN"

  spec before = old self
  spec offered = old restored
  spec is_id_free = before.has_given_out(offered.id) and every seen: Observation<K, V> {
    if before.has(seen) { seen.id != offered.id }
  }

  // It adds that observation alone, uses no id, and changes nothing unless it returns true.
  claim if succeeds { result == not before.has(offered) }
  claim if succeeds {
    every seen: Observation<K, V> { @has(seen) == (before.has(seen) or seen == offered) }
  }

  claim if succeeds {
    @last_id == before.last_id and @size == before.size + Int(result)
  }

  claim if succeeds and result { is_id_free }
  claim if succeeds and not result { identical(self, before) }
  claim if fails { identical(self, before) and not before.has(offered) }

  // Each reason is given only if it's true, and if those above it aren't.
  claim if fails :unknown_id(id) { id == offered.id and not before.has_given_out(id) }
  claim if fails :id_in_use(id) {
    id == offered.id and any seen: Observation<K, V> { before.has(seen) and seen.id == id }
  }

  claim if fails :opposed(opposing) {
    is_id_free and before.has(opposing) and are_opposed(offered, opposing)
  }

  claim if fails :opposed(opposing) {
    every seen: Observation<K, V> {
      if before.has(seen) { not is_stronger(seen, opposing, offered) }
    }
  }

  if not (1 <= restored.id <= @last_id) { fail :unknown_id(restored.id) }
  if @ids.has(restored.id) {
    if @has(restored) { return false }
    fail :id_in_use(restored.id)
  }

  if @opponent_of(restored) is some(opposing) { fail :opposed(opposing) }
  @insert(restored)
  true
}

// Whether an observation has been recorded or put back, and hasn't been withdrawn since.
pub fn RisingMap.has(self, sought: Observation<K, V>) -> Bool { @tree.has(sought) }

// Returns the tightest bounds on the value at `key`, which needn't have been observed.
pub fn RisingMap.bounds(self, key: K) -> Bounds<V> {
  require key == key, "a key can't be NaN"

  // Every current observation counts, even one that used to be redundant.
  claim every seen: Observation<K, V> {
    if @has(seen) and holds_up(seen, key) { result.lower is some(lower) and lower >= seen.value }
  }

  claim every seen: Observation<K, V> {
    if @has(seen) and holds_down(seen, key) { result.upper is some(upper) and upper <= seen.value }
  }

  // Each bound comes from a current observation.
  claim if result.lower is some(lower) {
    any seen: Observation<K, V> { @has(seen) and holds_up(seen, key) and seen.value == lower }
  }

  claim if result.upper is some(upper) {
    any seen: Observation<K, V> { @has(seen) and holds_down(seen, key) and seen.value == upper }
  }

  Bounds { lower: @tree.lower_bound(key), upper: @tree.upper_bound(key) }
}

// Returns the narrowest bracket around the first key whose value is at least `target`.
pub fn RisingMap.bracket(self, target: V) -> Bracket<K> {
  require target == target, "a target can't be NaN"

  // It leaves out just the keys that an observation shows to fall short of the target, or to reach
  // it.
  claim every key: K {
    (result.after is some(short) and key <= short) == any seen: Observation<K, V> {
      @has(seen) and holds_down(seen, key) and seen.value < target
    }
  }

  claim every key: K {
    (result.no_later_than is some(reached) and key >= reached)
      == any seen: Observation<K, V> { @has(seen) and holds_up(seen, key) and seen.value >= target }
  }

  Bracket {
    after: @tree.last_ceiling(:below, target)?.key,
    no_later_than: @tree.first_floor(target)?.key,
  }
}

// Chooses the candidate to measure next, to narrow `bracket(target)`. It's the middle one of those
// that are in doubt, so any exact value there settles at least half of them. Returns none if no
// candidate is in doubt. They may come in any order, and repeats count once.
pub fn RisingMap.propose(self, target: V, candidates: [K]) -> K? {
  require target == target, "a target can't be NaN"
  require candidates.all(key => key == key), "a key can't be NaN"

  spec open = keys_in_doubt(@bracket(target), candidates)

  claim (result is none) == every key in candidates { not @bracket(target).is_in_doubt(key) }
  claim if result is some(chosen) {
    candidates.has(chosen) and @bracket(target).is_in_doubt(chosen)
  }

  // However the measurement turns out, only the keys on one side of it stay in doubt. Of two
  // middle keys, it's the smaller.
  claim if result is some(chosen) {
    open.count(key => key < chosen) <= (open.size - 1) / 2
      and open.count(key => key > chosen) <= open.size / 2
  }

  in_doubt = keys_in_doubt(@bracket(target), candidates)
  if in_doubt.is_empty() { return none }
  middle = (in_doubt.size - 1) / 2
  proof position_limits_counts(in_doubt, middle)
  in_doubt[middle]
}

// Returns the candidates that are in doubt, in order and without repeats.
fn keys_in_doubt<K: Ordered + Copy + Owned>(bracket: Bracket<K>, candidates: [K]) -> List<K> {
  proved require every key in candidates { key == key }
  claim every key: K {
    result.has(key) == (candidates.has(key) and bracket.is_in_doubt(key))
  }

  claim every j in 0..result.size {
    every i in 0..j { result[i] < result[j] }
  }

  var keys = candidates.filter(key => bracket.is_in_doubt(key))
  keys.sort()

  // Sorting puts the keys in order.
  prove every j in 0..keys.size {
    every i in 0..j { keys[i] <= keys[j] }
  }

  keys.dedup()

  // Dropping repeats makes this another list, so its order has to be shown again, from the first's.
  prove every j in 0..keys.size {
    every i in 0..j { keys[i] <= keys[j] }
  }

  // No two neighbors are equal now, so each key is less than the next.
  prove every j in 1..keys.size { keys[j - 1] != keys[j] }
  prove every j in 1..keys.size { keys[j - 1] < keys[j] }
  keys
}

// Returns the current observations in order of key, and those at one key from oldest to newest.
pub fn RisingMap.observations(self) -> List<Observation<K, V>> {
  claim every seen: Observation<K, V> { result.has(seen) == @has(seen) }
  claim is_by_key_and_age(result)
  claim result.size == @size

  var list = List<Observation<K, V>>()
  @tree.append_to(edit list)
  list
}

// Returns every current observation that opposes this one, even a redundant one, in order of key
// and then of age. There are none exactly when `record` would accept it.
pub fn RisingMap.opponents(self, key: K, relation: Relation, value: V) -> List<Observation<K, V>> {
  require key == key and value == value, "a key or a value can't be NaN"

  spec offered = Observation { id: no_id, key, relation, value }

  claim every seen: Observation<K, V> {
    result.has(seen) == (@has(seen) and are_opposed(offered, seen))
  }

  claim is_by_key_and_age(result)

  // At most one of these finds any, since what they found would oppose each other.
  proof floors_and_ceilings_would_oppose(@tree, key, value)
  var list = List<Observation<K, V>>()
  if relation != :at_least { @tree.append_floors_above(key, value, edit list) }
  if relation != :at_most { @tree.append_ceilings_below(key, value, edit list) }
  list
}

// Returns the strongest opponent of `added`, if it has any. That's one which sets the bound that it
// breaks.
fn RisingMap.opponent_of(self, added: Observation<K, V>) -> Observation<K, V>? {
  proved require added.is_ordered()
  claim if result is some(named) { @has(named) and are_opposed(added, named) }
  claim every seen: Observation<K, V> {
    if @has(seen) and are_opposed(added, seen) {
      result is some(named) and not is_stronger(seen, named, added)
    }
  }

  if added.is_ceiling() and @tree.lower_bound(added.key) is some(lower) and added.value < lower {
    // An importer's proof needs this step if its types hold lists.
    proof first_floor_is_strongest(self, added, lower)
    return @tree.first_floor(lower)
  }

  if added.is_floor() and @tree.upper_bound(added.key) is some(upper) and added.value > upper {
    // It needs this one too.
    proof last_ceiling_is_strongest(self, added, upper)
    return @tree.last_ceiling(:at_most, upper)
  }

  // And it needs this one if its values are lists of lists.
  proof an_opponent_sets_a_broken_bound(self, added)
  none
}
