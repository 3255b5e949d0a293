// Only order matters to a map, so one of any type has to answer as a map of its items' ranks does.
// curves.tests checks that a map of Ints is right.

import rising { Entry, Observation, OnConflict, Relation, RisingMap }

const item_count = 7

type Pick = Int where 0 <= it < item_count
type Picks = List<Pick> where it.size <= 12
type Withdrawals = List<u8> where it.size <= 2
type Entries = List<(Pick, Relation, Pick)> where it.size <= 3

type Step =
  | record(Pick, Relation, Pick)
  | withdraw(u8)
  | put_back(u8)
  | propose(Pick, Picks)
  | revise(Withdrawals, Entries, OnConflict)

test "Moments" (steps: List<Step>) {
  ms = [-500_000_000_000_000, -1, 0, 1, 1000, 1_800_000_000_000, 500_000_000_000_000]
  expect_same_as_ranks(ms.map(each => Moment.from_ms(each)), steps)
}

test "floats, with both zeros and both infinities" (steps: List<Step>) {
  expect_same_as_ranks(
    [-F64.infinity(), -1.5, -0.0, 0.0, F64.from_bits(1), F64.max_value(), F64.infinity()],
    steps,
  )
}

test "Texts" (steps: List<Step>) {
  expect_same_as_ranks<Text>(
    ["", "Z", "a", "a name that is too long to be stored inline", "ab", "b", "é"],
    steps,
  )
}

test "tuples, whose second parts decide between equal zeros" (steps: List<Step>) {
  expect_same_as_ranks<(F64, Text)>(
    [(-1.0, "z"), (0.0, ""), (-0.0, "a"), (0.0, "a"), (0.0, "b"), (-0.0, "c"), (1.0, "")],
    steps,
  )
}

test "lists of floats, where a prefix comes first and both zeros are equal" (steps: List<Step>) {
  expect_same_as_ranks<List<F64>>(
    [[], [-1.0, 9.0], [0.0], [-0.0], [-0.0, -F64.infinity()], [0.0, 0.0], [1.0]],
    steps,
  )
}

data Version { major: Int, tags: List<Text> }
Version is Ordered

test "a user's own record" (steps: List<Step>) {
  parts: List<(Int, List<Text>)> = [
    (0, ["z"]),
    (1, []),
    (1, [""]),
    (1, ["a", "z"]),
    (1, ["ab"]),
    (2, []),
    (10, []),
  ]
  expect_same_as_ranks(parts.map(((major, tags)) => Version { major, tags }), steps)
}

// The items are in order, and equal ones share a rank.
fn expect_same_as_ranks<T: Ordered + Copy + Owned>(items: [T], steps: [Step]) {
  expect items.size == item_count and items.is_sorted()
  ranks = items.map(item => rank(items, item))
  var map = RisingMap<T, T>.new(), model = RisingMap<Int, Int>.new()
  var ever = List<Observation<T, T>>()
  for step in steps {
    match step {
      :record(key, relation, value) => {
        expect map.opponents(items[key], relation, items[value]).map(seen => ranked(items, seen))
          == model.opponents(ranks[key], relation, ranks[value])

        // Each is the new observation, or else its opponent.
        seen = map.record(items[key], relation, items[value]) catch e { e.opposing }
        expected = model.record(ranks[key], relation, ranks[value]) catch e { e.opposing }
        expect ranked(items, seen) == expected
        ever.push(seen)
      }
      :withdraw(pick) => if not ever.is_empty() {
        seen = ever[Int(pick) % ever.size]
        expect map.withdraw(seen) == model.withdraw(ranked(items, seen))
      }
      :put_back(pick) => if not ever.is_empty() {
        seen = ever[Int(pick) % ever.size]
        expect restored(edit map, seen) == restored(edit model, ranked(items, seen))
      }
      :revise(picks, entries, choice) => {
        withdrawals = picks.filter_map(pick => ever.get(ever.size - 1 - pick % 4))
        expect revised(edit map, items, withdrawals, entries, choice) == revised(
          edit model,
          ranks,
          withdrawals.map(seen => ranked(items, seen)),
          entries,
          choice,
        )
      }
      :propose(target, picks) => {
        proposed = map.propose(items[target], picks.map(pick => items[pick]))
        expect proposed.map(key => rank(items, key))
          == model.propose(ranks[target], picks.map(pick => ranks[pick]))
      }
    }

    expect map.size == model.size
    expect map.observations().map(seen => ranked(items, seen)) == model.observations()
    for at, item in items {
      (bounds, bracket) = (map.bounds(item), map.bracket(item))
      expect bounds.lower.map(value => rank(items, value)) == model.bounds(ranks[at]).lower
      expect bounds.upper.map(value => rank(items, value)) == model.bounds(ranks[at]).upper
      expect bracket.after.map(key => rank(items, key)) == model.bracket(ranks[at]).after
      expect bracket.no_later_than.map(key => rank(items, key))
        == model.bracket(ranks[at]).no_later_than
    }
  }
}

// Makes a revision, and describes how it ended by ids and positions, which don't depend on T.
fn revised<T: Ordered + Copy + Owned>(
  edit map: RisingMap<T, T>,
  items: [T],
  withdrawals: [Observation<T, T>],
  picks: Entries,
  choice: OnConflict,
) -> Text {
  entries =
    picks.map(((key, relation, value)) => Entry { key: items[key], relation, value: items[value] })
  revision = map.revise(withdrawals, entries, choice) catch e {
    return match e {
      :not_current(seen) => "{seen.id} isn't current"
      :entries_contradict(position, earlier) => "{position} contradicts {earlier}"
      :opposed(position, seen) => "{position} is opposed by {seen.id}"
    }
  }

  "{revision.recorded.map(seen => seen.id)} overrule {revision.overruled.map(seen => seen.id)}"
}

// Likewise, puts an observation back.
fn restored<T: Ordered + Copy + Owned>(edit map: RisingMap<T, T>, seen: Observation<T, T>) -> Text {
  was_added = map.put_back(seen) catch e {
    return match e {
      :unknown_id(id) => "{id} is unknown"
      :id_in_use(id) => "{id} is in use"
      :opposed(opposing) => "opposed by {opposing.id}"
    }
  }

  "{was_added}"
}

fn rank<T: Ordered + Copy + Owned>(items: [T], item: T) -> Int {
  items.find(item) else panic("the map gave back an item that it was never given")
}

fn ranked<T: Ordered + Copy + Owned>(items: [T], seen: Observation<T, T>) -> Observation<Int, Int> {
  Observation {
    id: seen.id,
    key: rank(items, seen.key),
    relation: seen.relation,
    value: rank(items, seen.value),
  }
}
