// Corrects a map in one step, which happens whole or not at all.

part of rising

// What a revision is to record. It becomes an observation when it's given an id.
pub data Entry<K, V> { key: K, relation: Relation, value: V }

// What a revision does about observations that oppose its entries, and that it wasn't asked to
// withdraw. It can fail, or withdraw them too.
pub type OnConflict = refuse | overrule

// What a revision did. `recorded` is in the order of the entries. `overruled` is in order of key
// and then of age, and leaves out the withdrawals that were asked for.
pub data Revision<K, V> { recorded: List<Observation<K, V>>, overruled: List<Observation<K, V>> }

// Why a revision failed. Positions are in its list of entries, and count from 0.
pub type RevisionError<K, V> =
  | not_current(withdrawal: Observation<K, V>)
  | entries_contradict(position: Int, earlier: Int)
  | opposed(position: Int, opposing: Observation<K, V>)

RevisionError<K: Shown, V: Shown> is Shown {
  fn text(self) -> Text {
    match self {
      :not_current(withdrawal) => "observation {withdrawal.id} isn't current: {withdrawal}"
      :entries_contradict(position, earlier) => "entry {position} contradicts entry {earlier}"
      :opposed(position, opposing) =>
        "entry {position} contradicts observation {opposing.id}: {opposing}"
    }
  }
}

// Makes the withdrawals, and records the entries under consecutive ids. If it can't do all of that,
// it changes nothing, and fails with the first case of RevisionError that applies.
pub fn RisingMap.revise(
  edit self,
  withdrawals: [Observation<K, V>],
  entries: [Entry<K, V>],
  on_conflict: OnConflict,
) -> Revision<K, V> fails RevisionError<K, V> {
  require entries.all(entry => entry == entry), "a key or a value can't be NaN"

  if withdrawals.first_where(seen => not @has(seen)) is some(stale) { fail :not_current(stale) }
  if first_contradiction(entries) is some((position, earlier)) {
    fail :entries_contradict(position, earlier)
  }

  if on_conflict is :refuse
      and @first_opposed_without(withdrawals, entries) is some((position, opposing)) {
    fail :opposed(position, opposing)
  }

  if entries.size > max_id - @last_id { out_of_ids(@last_id, entries.size) }
  _ = @withdraw_all(withdrawals)
  overruled = @withdraw_opponents(entries)
  Revision { recorded: @record_all(entries), overruled }
}

// Returns the position of the first entry that contradicts an earlier one, and that of an earlier
// one that opposes it most strongly.
fn first_contradiction<K: Ordered + Copy + Owned, V: Ordered + Copy + Owned>(
  entries: [Entry<K, V>],
) -> (Int, Int)? {
  // A new map numbers its observations from 1, so each id is one more than its entry's position.
  var earlier = RisingMap<K, V>.new()
  for position, entry in entries {
    _ = earlier.record(entry.key, entry.relation, entry.value) catch e {
      return (position, e.opposing.id - 1)
    }
  }

  none
}

// Returns the position of the first entry that would still be opposed after the withdrawals, and
// its strongest opponent then. It leaves the map with the observations that it had.
//
// The withdrawals are really made, and then undone. To copy the map would take too long, and so
// would skipping the same withdrawn opponents again for each entry.
fn RisingMap.first_opposed_without(
  edit self,
  withdrawals: [Observation<K, V>],
  entries: [Entry<K, V>],
) -> (Int, Observation<K, V>)? {
  withdrawn = @withdraw_all(withdrawals)
  found = @first_opposed(entries)
  for seen in withdrawn {
    @tree = replace(edit @tree, :empty).adding(seen)
    @size += 1
  }

  found
}

fn RisingMap.first_opposed(self, entries: [Entry<K, V>]) -> (Int, Observation<K, V>)? {
  for position, entry in entries {
    if @opponent_of(entry.numbered(0)) is some(opposing) { return (position, opposing) }
  }

  none
}

// Returns what it withdrew, once each. Those are the map's own observations and not the caller's
// equal ones, which may have -0.0 for 0.0.
fn RisingMap.withdraw_all(edit self, withdrawals: [Observation<K, V>]) -> List<Observation<K, V>> {
  var withdrawn = List<Observation<K, V>>()
  for withdrawal in withdrawals {
    if @tree.find(withdrawal) is some(seen) {
      withdrawn.push(seen)
      _ = @withdraw(withdrawal)
    }
  }

  withdrawn
}

// Withdraws whatever opposes any entry, and returns it in order of key and then of age. Each one
// goes as soon as it's found, so that no later entry spends time on finding it again.
fn RisingMap.withdraw_opponents(edit self, entries: [Entry<K, V>]) -> List<Observation<K, V>> {
  var withdrawn = Tree<K, V>.empty
  for entry in entries {
    for seen in @opponents(entry.key, entry.relation, entry.value) {
      _ = @withdraw(seen)
      withdrawn = withdrawn.adding(seen)
    }
  }

  var list = List<Observation<K, V>>()
  withdrawn.append_to(edit list)
  list
}

fn RisingMap.record_all(edit self, entries: [Entry<K, V>]) -> List<Observation<K, V>> {
  var recorded = List<Observation<K, V>>()
  for entry in entries {
    added = @record(entry.key, entry.relation, entry.value) catch _ {
      panic("nothing is left to oppose an entry")
    }

    recorded.push(added)
  }

  recorded
}

fn Entry.numbered<K: Copy, V: Copy>(self, id: Int) -> Observation<K, V> {
  Observation { id, key: @key, relation: @relation, value: @value }
}
