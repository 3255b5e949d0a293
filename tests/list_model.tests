// Compares finding opponents, revising and putting back with a plain list, which is searched from
// the start for every question.

import random
import rising { Entry, Observation, OnConflict, Relation, RevisionError, RisingMap }

type Seen = Observation<Int, Int>
type Outcome = not_current | entries_contradict | opposed | overruled_some | overruled_none
type Return = put_back | already_current | unknown_id | id_in_use | opposed

// `ever` has the withdrawn observations too.
type World { map: RisingMap<Int, Int>, current: List<Seen> = [], ever: List<Seen> = [] }

// How far the value would have to fall for both to be true. They're opposed if that's above 0.
fn fall(a: Seen, b: Seen) -> Int { max(fall_between(a, b), fall_between(b, a)) }

fn fall_between(first: Seen, second: Seen) -> Int {
  if first.key > second.key or first.relation == :at_most or second.relation == :at_least {
    return 0
  }

  first.value - second.value
}

fn opponents(list: [Seen], offered: Seen) -> List<Seen> {
  list.filter(seen => fall(seen, offered) > 0).sorted_by(seen => (seen.key, seen.id))
}

fn is_strongest(list: [Seen], offered: Seen, named: Seen) -> Bool {
  list.has(named) and list.all(seen => fall(seen, offered) <= fall(named, offered))
}

// Makes one revision in both the map and the list, and expects them to agree.
fn World.revise(
  edit self,
  withdrawals: [Seen],
  entries: [Entry<Int, Int>],
  choice: OnConflict,
) -> Outcome {
  offered = List.filled_by(entries.size, at => {
    Entry { key, relation, value } = entries[at]
    Seen { id: @ever.size + 1 + at, key, relation, value }
  })

  for added in offered {
    expect @map.opponents(added.key, added.relation, added.value) == opponents(@current, added)
  }

  kept = @current.filter(seen => not withdrawals.has(seen))
  stale = withdrawals.filter(seen => not @current.has(seen)).first()
  contradicting =
    offered.find_where(added => opponents(offered, added).any(seen => seen.id < added.id))
  opposed = offered.find_where(added => choice == :refuse and not opponents(kept, added).is_empty())
  revision = @map.revise(withdrawals, entries, choice) catch e {
    @expect_same_observations()
    match e {
      :not_current(named) => {
        expect stale == named
        return :not_current
      }
      :entries_contradict(position, earlier) => {
        expect stale is none and contradicting == position
        expect is_strongest(offered[..position], offered[position], offered[earlier])
        return :entries_contradict
      }
      :opposed(position, named) => {
        expect stale is none and contradicting is none and opposed == position
        expect is_strongest(kept, offered[position], named)
        return :opposed
      }
    }
  }

  expect stale is none and contradicting is none and opposed is none
  overruled = kept.filter(seen => not opponents(offered, seen).is_empty())
  expect revision.recorded == offered
  expect revision.overruled == overruled.sorted_by(seen => (seen.key, seen.id))
  @current = kept.filter(seen => not overruled.has(seen)) + offered
  @ever.extend(offered)
  @expect_same_observations()
  if overruled.is_empty() { :overruled_none } else { :overruled_some }
}

// Puts an observation back in both the map and the list, and expects them to agree.
fn World.put_back(edit self, restored: Seen) -> Return {
  expected: Return = if @current.has(restored) {
    :already_current
  } else if not @ever.any(seen => seen.id == restored.id) {
    :unknown_id
  } else if @current.any(seen => seen.id == restored.id) {
    :id_in_use
  } else if not opponents(@current, restored).is_empty() {
    :opposed
  } else {
    :put_back
  }

  was_added = @map.put_back(restored) catch e {
    match e {
      :unknown_id(id) => expect expected == :unknown_id and id == restored.id
      :id_in_use(id) => expect expected == :id_in_use and id == restored.id
      :opposed(named) => expect expected == :opposed and is_strongest(@current, restored, named)
    }

    @expect_same_observations()
    return expected
  }

  expect expected == if was_added { :put_back } else { :already_current }
  if was_added { @current.push(restored) }
  @expect_same_observations()
  expected
}

fn World.expect_same_observations(self) {
  expect @map.observations() == @current.sorted_by(seen => (seen.key, seen.id))
  expect @map.size == @current.size
}

type Small = Int where 0 <= it < 5
type Picks = List<u8> where it.size <= 3
type Entries = List<(Small, Relation, Small)> where it.size <= 4
data Step { picks: Picks, entries: Entries, choice: OnConflict }

test "revisions among a few keys and values agree with a list" (steps: List<Step>) {
  var world = World { map: RisingMap.new() }
  for step in steps {
    withdrawals = step.picks.filter_map(pick => world.ever.get(world.ever.size - 1 - pick % 8))
    entries = step.entries.map(((key, relation, value)) => Entry<Int, Int> { key, relation, value })
    _ = world.revise(withdrawals, entries, step.choice)
  }
}

test "revisions of a map of hundreds of observations agree with a list, however they end" {
  var rng = random.new(each(1, 2, 3)), world = World { map: RisingMap.new() }
  var outcomes = List<Outcome>()
  for _ in 0..600 {
    near = rng.below(3000)
    entries = List.filled_by(rng.below(6), _ => {
      key = near + rng.below(30)
      Entry { key, relation: Relation.all[rng.below(3)], value: key + rng.between(-15, 15) }
    })

    // The withdrawals are near the entries, so that they're often some of the opponents.
    var withdrawals = world.current.filter(seen => (seen.key - near).abs() < 30 and rng.chance(0.1))
    if rng.chance(0.2) and rng.choice(world.ever) is some(seen) { withdrawals.push(seen) }
    rng.shuffle(edit withdrawals)
    outcomes.push(world.revise(withdrawals, entries, OnConflict.all[rng.below(2)]))
  }

  expect world.current.size > 300
  expect Outcome.all.all(outcome => outcomes.count(each => each == outcome) >= 10)
}

test "putting back, between revisions, agrees with a list however it ends" {
  var rng = random.new(each(1, 2, 3)), world = World { map: RisingMap.new() }
  var returns = List<Return>()
  for _ in 0..600 {
    key = rng.below(500)
    entry = Entry { key, relation: Relation.all[rng.below(3)], value: key + rng.between(-30, 30) }
    withdrawals = world.current.filter(_ => rng.chance(0.01))
    _ = world.revise(withdrawals, [entry], OnConflict.all[rng.below(2)])

    // Some are built by hand, under any id.
    var restored = rng.choice(world.ever) else continue
    if rng.chance(0.3) { restored.id = rng.between(-20, world.ever.size + 20) }
    returns.push(world.put_back(restored))
  }

  expect world.ever.size > 300
  expect Return.all.all(ending => returns.count(each => each == ending) >= 10)
}

// Undoing its withdrawals can leave the tree in another shape, which no answer may depend on.
test "a failed revision doesn't change which of several equal opponents is named" (
  picks: List<u8>,
) {
  var map = RisingMap<Int, Int>.new()
  level = List.filled_by(40, key => map.record(key / 2, :exactly, 5))
  strongest = map.record(50, :exactly, 9)
  before = copy map
  too_low = Entry<Int, Int> { key: 50, relation: :exactly, value: 0 }
  expect map.revise(picks.map(pick => level[pick % 40]), [too_low], :refuse) fails :opposed(0, _)
  for key in 0..=strongest.key {
    for value in [4, 6] { expect answer(map, key, value) == answer(before, key, value) }
  }
}

// Returns the new observation, or else its opponent.
fn answer(take map: RisingMap<Int, Int>, key: Int, value: Int) -> Seen {
  map.record(key, :exactly, value) catch e { e.opposing }
}
