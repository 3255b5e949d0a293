// Corrects a map in one step, which happens whole or not at all.

part of rising

// What a revision is to record. It becomes an observation when it's given an id.
pub data Entry<K, V> { key: K, relation: Relation, value: V }

// What a revision does about observations that oppose its entries, and that it wasn't asked to
// withdraw. It can fail, or withdraw them too.
pub type OnConflict = refuse | overrule

// What a revision did. `recorded` is in the order of the entries. `overruled` is in order of key
// and then of age, and leaves out the withdrawals that were asked for.
pub data Revision<K, V> { recorded: List<Observation<K, V>>, overruled: List<Observation<K, V>> }

// Why a revision failed. Positions are in its list of entries, and count from 0.
pub type RevisionError<K, V> =
  | not_current(withdrawal: Observation<K, V>)
  | entries_contradict(position: Int, earlier: Int)
  | opposed(position: Int, opposing: Observation<K, V>)

RevisionError<K: Shown, V: Shown> is Shown {
  fn text(self) -> Text {
    match self {
      :not_current(withdrawal) => "observation {withdrawal.id} isn't current: {withdrawal}"
      :entries_contradict(position, earlier) => "entry {position} contradicts entry {earlier}"
      :opposed(position, opposing) => contradiction_text("entry ", position, opposing)
    }
  }
}

// Makes the withdrawals, and records the entries under consecutive ids. If it can't do all of that,
// it changes nothing, and fails with the first case of RevisionError that applies.
// allow(slow-guard): It goes through the entries anyway, so looking for NaN adds little.
pub fn RisingMap.revise(
  edit self,
  withdrawals: [Observation<K, V>],
  entries: [Entry<K, V>],
  on_conflict: OnConflict,
) -> Revision<K, V> fails RevisionError<K, V> {
  require entries.all(entry => entry == entry), "a key or a value can't be NaN"

  spec before = old self
  spec are_all_current = every seen in withdrawals { before.has(seen) }

  // A failure leaves the same observations, and uses no ids.
  claim if fails {
    every seen: Observation<K, V> { @has(seen) == before.has(seen) }
  }

  claim if fails {
    @is_part_of(before) and @size == before.size and @last_id == before.last_id
  }

  // Each reason is given only if it's true, and if those above it aren't.
  claim if fails :not_current(named) {
    any at in 0..withdrawals.size {
      identical(withdrawals[at], named)
        and not before.has(named)
        and every i in 0..at { before.has(withdrawals[i]) }
    }
  }

  claim if fails :entries_contradict(position, earlier) {
    are_all_current and is_first_contradiction(entries, position, earlier)
  }

  claim if fails :opposed(position, opposing) {
    are_all_current
      and agree(entries, entries.size)
      and on_conflict == :refuse
      and before.is_first_opposed(withdrawals, entries, position, opposing)
  }

  // It succeeds only if none is true.
  claim if succeeds { are_all_current and agree(entries, entries.size) }
  claim if succeeds and on_conflict == :refuse { result.overruled.is_empty() }

  // Just the opponents that would have stayed are overruled, and each is listed once.
  claim if succeeds {
    every seen: Observation<K, V> {
      result.overruled.has(seen)
        == (before.keeps(seen, withdrawals) and opposes_any(seen, entries, entries.size))
    }
  }

  claim if succeeds { is_by_key_and_age(result.overruled) }

  // Every entry is recorded, and nothing else comes or goes.
  claim if succeeds {
    are_numbered(result.recorded, entries, before.last_id)
      and result.recorded.size == entries.size
      and @last_id == before.last_id + entries.size
  }

  claim if succeeds {
    every seen: Observation<K, V> {
      @has(seen)
        == (result.recorded.has(seen)
          or (before.keeps(seen, withdrawals) and not result.overruled.has(seen)))
    }
  }

  if withdrawals.first_where(seen => not @has(seen)) is some(stale) { fail :not_current(stale) }
  if first_contradiction(entries) is some((position, earlier)) {
    fail :entries_contradict(position, earlier)
  }

  if on_conflict is :refuse
      and @first_opposed_without(withdrawals, entries) is some((position, opposing)) {
    fail :opposed(position, opposing)
  }

  if entries.size > max_id - @last_id { out_of_ids(@last_id, entries.size) }
  _ = @withdraw_all(withdrawals)
  overruled = @withdraw_opponents(entries)
  Revision { recorded: @record_all(entries), overruled }
}

// Returns the position of the first entry that contradicts an earlier one, and that of an earlier
// one that opposes it most strongly.
fn first_contradiction<K: Ordered + Copy + Owned, V: Ordered + Copy + Owned>(
  entries: [Entry<K, V>],
) -> (Int, Int)? {
  proved require every entry in entries { entry == entry }
  claim if result is none { agree(entries, entries.size) }
  claim if result is some((position, named)) { is_first_contradiction(entries, position, named) }

  // A new map numbers its observations from 1, so each id is one more than its entry's position.
  var earlier = RisingMap<K, V>.new()
  for position, entry in entries {
    invariant earlier.last_id == position and agree(entries, position)
    invariant every i in 0..position { earlier.has(entries[i].with_id(i + 1)) }
    invariant every seen: Observation<K, V> {
      if earlier.has(seen) {
        1 <= seen.id <= position and seen == entries[seen.id - 1].with_id(seen.id)
      }
    }

    _ = earlier.record(entry.key, entry.relation, entry.value) catch e {
      return (position, e.opposing.id - 1)
    }
  }

  none
}

// Returns the position of the first entry that would still be opposed after the withdrawals, and
// its strongest opponent then. It leaves the map with the observations that it had.
//
// The withdrawals are really made, and then undone. To copy the map would take too long, and so
// would skipping the same withdrawn opponents again for each entry.
fn RisingMap.first_opposed_without(
  edit self,
  withdrawals: [Observation<K, V>],
  entries: [Entry<K, V>],
) -> (Int, Observation<K, V>)? {
  spec before = old self

  proved require every entry in entries { entry == entry }
  claim every seen: Observation<K, V> { @has(seen) == before.has(seen) }
  claim @is_part_of(before) and @size == before.size and @last_id == before.last_id
  claim if result is none { before.admits(withdrawals, entries, entries.size) }
  claim if result is some((position, opposing)) {
    before.is_first_opposed(withdrawals, entries, position, opposing)
  }

  withdrawn = @withdraw_all(withdrawals)
  found = @first_opposed(entries)
  spec rest = self
  for at, seen in withdrawn {
    invariant @size == rest.size + at and @last_id == before.last_id
    invariant every other: Observation<K, V> {
      @has(other) == (rest.has(other) or withdrawn[..at].has(other))
    }

    invariant @is_part_of(before)

    @insert(seen)
  }

  found
}

fn RisingMap.first_opposed(self, entries: [Entry<K, V>]) -> (Int, Observation<K, V>)? {
  proved require every entry in entries { entry == entry }
  claim if result is none { @admits([], entries, entries.size) }
  claim if result is some((position, opposing)) {
    @is_first_opposed([], entries, position, opposing)
  }

  for position, entry in entries {
    invariant @admits([], entries, position)

    offered = Observation {
      id: no_id,
      key: entry.key,
      relation: entry.relation,
      value: entry.value,
    }

    if @opponent_of(offered) is some(opposing) { return (position, opposing) }
  }

  none
}

// Returns what it withdrew, once each. Those are the map's own observations and not the caller's
// equal ones, which may have -0.0 for 0.0.
fn RisingMap.withdraw_all(edit self, withdrawals: [Observation<K, V>]) -> List<Observation<K, V>> {
  spec before = old self

  claim every seen: Observation<K, V> { @has(seen) == before.keeps(seen, withdrawals) }
  claim every seen: Observation<K, V> { result.has(seen) == (before.has(seen) and not @has(seen)) }
  claim @is_part_of(before) and every seen in result { before.tree.stores(seen) }
  claim every j in 0..result.size {
    every i in 0..j { result[i].id != result[j].id }
  }

  claim @size + result.size == before.size and @last_id == before.last_id

  var withdrawn = List<Observation<K, V>>()
  for at, withdrawal in withdrawals {
    invariant every seen: Observation<K, V> { @has(seen) == before.keeps(seen, withdrawals[..at]) }
    invariant every seen: Observation<K, V> {
      withdrawn.has(seen) == (before.has(seen) and not @has(seen))
    }

    invariant @is_part_of(before)
    invariant every seen in withdrawn { before.tree.stores(seen) and not @has(seen) }
    invariant every j in 0..withdrawn.size {
      every i in 0..j { withdrawn[i].id != withdrawn[j].id }
    }

    invariant @size + withdrawn.size == before.size and @last_id == before.last_id

    if @tree.find(withdrawal) is some(seen) {
      withdrawn.push(seen)
      _ = @withdraw(withdrawal)
    }
  }

  withdrawn
}

// Withdraws whatever opposes any entry, and returns it in order of key and then of age. Each one
// goes as soon as it's found, so that no later entry spends time on finding it again.
fn RisingMap.withdraw_opponents(edit self, entries: [Entry<K, V>]) -> List<Observation<K, V>> {
  spec before = old self

  proved require every entry in entries { entry == entry }
  claim every seen: Observation<K, V> {
    @has(seen) == (before.has(seen) and not opposes_any(seen, entries, entries.size))
  }

  claim every seen: Observation<K, V> { result.has(seen) == (before.has(seen) and not @has(seen)) }
  claim is_by_key_and_age(result) and @last_id == before.last_id

  var withdrawn = Tree<K, V>.empty
  for at, entry in entries {
    invariant every seen: Observation<K, V> {
      @has(seen) == (before.has(seen) and not opposes_any(seen, entries, at))
    }

    invariant every seen: Observation<K, V> {
      withdrawn.holds(seen) == (before.has(seen) and not @has(seen))
    }

    invariant @size + withdrawn.count() == before.size and @last_id == before.last_id

    spec start = self
    opponents = @opponents(entry.key, entry.relation, entry.value)
    for i, opposing in opponents {
      invariant every seen: Observation<K, V> { @has(seen) == start.keeps(seen, opponents[..i]) }
      invariant every seen: Observation<K, V> {
        withdrawn.holds(seen) == (before.has(seen) and not @has(seen))
      }

      invariant @size + withdrawn.count() == before.size and @last_id == before.last_id

      // Without these steps, an importer's proof gets stuck if its keys hold a list.
      prove start.has(opposing) and before.has(opposing)
      prove every j in 0..i { opponents[j] != opposing }
      prove @has(opposing) and not withdrawn.holds(opposing)
      _ = @withdraw(opposing)
      withdrawn = withdrawn.adding(opposing)
    }
  }

  var list = List<Observation<K, V>>()
  withdrawn.append_to(edit list)
  list
}

fn RisingMap.record_all(edit self, entries: [Entry<K, V>]) -> List<Observation<K, V>> {
  spec before = old self

  proved require every entry in entries { entry == entry }
  proved require agree(entries, entries.size), @admits([], entries, entries.size)
  proved require @last_id + entries.size <= max_id
  claim are_numbered(result, entries, before.last_id)
    and result.size == entries.size
    and @last_id == before.last_id + entries.size
  claim every seen: Observation<K, V> { @has(seen) == (before.has(seen) or result.has(seen)) }

  var recorded = List<Observation<K, V>>()
  for at, entry in entries {
    invariant are_numbered(recorded, entries, before.last_id)
      and recorded.size == at
      and @last_id == before.last_id + at
    invariant every seen: Observation<K, V> {
      @has(seen) == (before.has(seen) or recorded.has(seen))
    }

    added = @record(entry.key, entry.relation, entry.value) catch _ {
      panic("nothing is left to oppose an entry")
    }

    recorded.push(added)
  }

  recorded
}
