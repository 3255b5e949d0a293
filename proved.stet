// Laws that span several calls, or that compare the map's answers with the truth behind them. This
// file is only here for its proofs, and the package's users can't import it.
//
// `x == x` says that x holds no NaN.

part curves

import ./ids { no_id }
import ./rising { Bounds, Bracket, Entry, Observation, OnConflict, Relation, RisingMap }

// The real values, at whichever keys exist.
pub type Truth<K: Owned, V: Owned> = List<Point<K, V>>
pub data Point<K, V> { key: K, value: V }

spec fn is_true_of<K: Ordered + Copy + Owned, V: Ordered + Copy + Owned>(
  seen: Observation<K, V>,
  real: V,
) -> Bool {
  match seen.relation {
    :exactly => real == seen.value
    :at_least => real >= seen.value
    :at_most => real <= seen.value
  }
}

spec fn is_true<K: Ordered + Copy + Owned, V: Ordered + Copy + Owned>(
  seen: Observation<K, V>,
  truth: Truth<K, V>,
) -> Bool {
  any real in truth { real.key == seen.key and is_true_of(seen, real.value) }
}

// The real values never fall, and every current observation of them is true.
spec fn describes<K: Ordered + Copy + Owned, V: Ordered + Copy + Owned>(
  known: RisingMap<K, V>,
  truth: Truth<K, V>,
) -> Bool {
  never_falls(truth) and every seen: Observation<K, V> {
    if known.has(seen) { is_true(seen, truth) }
  }
}

spec fn never_falls<K: Ordered + Copy + Owned, V: Ordered + Copy + Owned>(
  truth: Truth<K, V>,
) -> Bool {
  every a in truth {
    a == a and every b in truth {
      if a.key <= b.key { a.value <= b.value }
    }
  }
}

spec fn allows<V: Ordered + Copy + Owned>(bounds: Bounds<V>, value: V) -> Bool {
  (bounds.lower else value) <= value <= (bounds.upper else value)
}

proof fn real_values_are_within_bounds<K: Ordered + Copy + Owned, V: Ordered + Copy + Owned>(
  known: RisingMap<K, V>,
  truth: Truth<K, V>,
) {
  require describes(known, truth)
  claim every real in truth { allows(known.bounds(real.key), real.value) }
}

// Keys up to the start of a bracket really fall short, and those from its end on really don't.
proof fn brackets_are_never_wrong<K: Ordered + Copy + Owned, V: Ordered + Copy + Owned>(
  known: RisingMap<K, V>,
  truth: Truth<K, V>,
  target: V,
) {
  require describes(known, truth), target == target

  spec bracket = known.bracket(target)
  claim every real in truth {
    if bracket.after is some(short) and real.key <= short { real.value < target }
  }

  claim every real in truth {
    if bracket.no_later_than is some(reached) and real.key >= reached { real.value >= target }
  }
}

// The map still describes the truth afterward, so this holds for any number of observations.
fn the_truth_is_never_refused<K: Ordered + Copy + Owned, V: Ordered + Copy + Owned>(
  edit known: RisingMap<K, V>,
  truth: Truth<K, V>,
  seen: Observation<K, V>,
) -> Int? {
  claim if describes(old known, truth) and is_true(seen, truth) {
    result is some(id) and known.has(Observation { ..seen, id }) and describes(known, truth)
  }

  added = known.record(seen.key, seen.relation, seen.value) catch _ { return none }
  added.id
}

// However wrong the map was, true entries get in, and no true observation is lost to them.
fn the_truth_is_never_overruled<K: Ordered + Copy + Owned, V: Ordered + Copy + Owned>(
  edit known: RisingMap<K, V>,
  truth: Truth<K, V>,
  entries: [Entry<K, V>],
) -> Bool {
  spec are_true = never_falls(truth)
    and every entry in entries { is_true(entry.with_id(no_id), truth) }

  claim if are_true { result }
  claim every seen: Observation<K, V> {
    if are_true and (old known).has(seen) and is_true(seen, truth) { known.has(seen) }
  }

  _ = known.revise([], entries, :overrule) catch _ { return false }
  true
}

fn just_the_values_within_bounds_are_accepted<K: Ordered + Copy + Owned, V: Ordered + Copy + Owned>(
  edit known: RisingMap<K, V>,
  key: K,
  value: V,
) -> Bool {
  require key == key, value == value
  claim result == allows((old known).bounds(key), value)

  _ = known.record(key, :exactly, value) catch _ { return false }
  true
}

fn just_the_unopposed_are_accepted<K: Ordered + Copy + Owned, V: Ordered + Copy + Owned>(
  edit known: RisingMap<K, V>,
  key: K,
  relation: Relation,
  value: V,
) -> Bool {
  require key == key, value == value
  claim result == (old known).opponents(key, relation, value).is_empty()

  // Naming one opponent saves the prover a long search.
  spec opponents = known.opponents(key, relation, value)
  prove if not opponents.is_empty() { opponents.has(opponents[0]) and known.has(opponents[0]) }

  _ = known.record(key, relation, value) catch _ { return false }
  true
}

proof fn bounds_never_cross_or_fall<K: Ordered + Copy + Owned, V: Ordered + Copy + Owned>(
  known: RisingMap<K, V>,
  smaller: K,
  larger: K,
) {
  require smaller == smaller, larger == larger, smaller <= larger
  claim if known.bounds(smaller).lower is some(low) and known.bounds(larger).upper is some(high) {
    low <= high
  }

  claim if known.bounds(smaller).lower is some(low) {
    known.bounds(larger).lower is some(later) and low <= later
  }

  claim if known.bounds(larger).upper is some(high) {
    known.bounds(smaller).upper is some(earlier) and earlier <= high
  }
}

// The bounds of a key in doubt allow values on both sides of the target.
proof fn doubt_follows_from_bounds<K: Ordered + Copy + Owned, V: Ordered + Copy + Owned>(
  known: RisingMap<K, V>,
  target: V,
  key: K,
) {
  require target == target, key == key

  spec bounds = known.bounds(key)
  spec is_reached = bounds.lower is some(lower) and lower >= target
  spec falls_short = bounds.upper is some(upper) and upper < target
  claim known.bracket(target).is_in_doubt(key) == not (is_reached or falls_short)
}

// A measurement settles its key and all those on one side of it. `propose` claims that the other
// side has at most half of the candidates in doubt.
fn measuring_settles_one_side<K: Ordered + Copy + Owned, V: Ordered + Copy + Owned>(
  edit known: RisingMap<K, V>,
  target: V,
  key: K,
  value: V,
) -> Bool {
  require target == target, key == key, value == value
  claim result == allows((old known).bounds(key), value)
  claim every other: K {
    if result and other == other {
      known.bracket(target).is_in_doubt(other)
        == ((old known).bracket(target).is_in_doubt(other)
          and if value >= target { other < key } else { other > key })
    }
  }

  _ = known.record(key, :exactly, value) catch _ { return false }
  true
}

// However strong an observation was, the answers are as they were before once it's withdrawn.
fn withdrawing_undoes_recording<K: Ordered + Copy + Owned, V: Ordered + Copy + Owned>(
  edit known: RisingMap<K, V>,
  key: K,
  relation: Relation,
  value: V,
) {
  claim every probe: K {
    if probe == probe { known.bounds(probe) == (old known).bounds(probe) }
  }

  claim every target: V {
    if target == target { known.bracket(target) == (old known).bracket(target) }
  }

  claim every seen: Observation<K, V> { known.has(seen) == (old known).has(seen) }

  // Doing nothing would meet those claims too.
  claim RisingMap.record called
  claim after RisingMap.record(_, _, _, _) returned _ { RisingMap.withdraw returned true }

  added = known.record(key, relation, value) catch _ { return }
  _ = known.withdraw(added)
}

// Withdrawing an observation and putting it straight back is never refused, and changes no answer.
fn putting_back_undoes_withdrawing<K: Ordered + Copy + Owned, V: Ordered + Copy + Owned>(
  edit known: RisingMap<K, V>,
  seen: Observation<K, V>,
) -> Bool {
  claim result == (old known).has(seen)
  claim every other: Observation<K, V> { known.has(other) == (old known).has(other) }
  claim every probe: K {
    if probe == probe { known.bounds(probe) == (old known).bounds(probe) }
  }

  claim every target: V {
    if target == target { known.bracket(target) == (old known).bracket(target) }
  }

  if not known.withdraw(seen) { return false }
  known.put_back(seen) catch _ { false }
}

// However much a mistake overruled, nothing is lost. Once its entries are withdrawn, all that they
// overruled goes back, and the map has the observations that it started with.
fn overruling_can_be_undone<K: Ordered + Copy + Owned, V: Ordered + Copy + Owned>(
  edit known: RisingMap<K, V>,
  entries: [Entry<K, V>],
) {
  spec before = old known

  claim every seen: Observation<K, V> { known.has(seen) == before.has(seen) }

  // Doing nothing would meet that claim too.
  claim RisingMap.revise called

  revision = known.revise([], entries, :overrule) catch _ { return }
  spec revised = known
  for at, mistake in revision.recorded {
    invariant every seen: Observation<K, V> {
      known.has(seen) == revised.keeps(seen, revision.recorded[..at])
    }

    _ = known.withdraw(mistake)
  }

  for at, overruled in revision.overruled {
    invariant every seen: Observation<K, V> {
      known.has(seen)
        == (before.keeps(seen, revision.overruled) or revision.overruled[..at].has(seen))
    }

    _ = known.put_back(overruled) catch _ { return }
  }
}

// So `has` and `withdraw` return false for an observation that was built by hand around a NaN.
proof fn nan_is_never_current<K: Ordered + Copy + Owned, V: Ordered + Copy + Owned>(
  known: RisingMap<K, V>,
  seen: Observation<K, V>,
) {
  claim if known.has(seen) { seen == seen }
}

// Every call returns, whatever the map holds, unless it's given NaN, and even then if that's in an
// observation to look for or withdraw. The claims are here, and not on each call, so that they also
// rule out a `require` that turns a valid argument away.
fn every_call_returns<K: Ordered + Copy + Owned, V: Ordered + Copy + Owned>(
  edit map: RisingMap<K, V>,
  call: Call<K, V>,
) {
  claim never panics except [rising.out_of_ids, "deep recursion"]
  claim terminates

  is_valid = match call {
    :has(_) | :withdraw(_) => true
    :revise(_, entries, _) => entries.all(entry => entry == entry)
    else => call == call
  }

  if is_valid { make_call(edit map, call) }
}

fn make_call<K: Ordered + Copy + Owned, V: Ordered + Copy + Owned>(
  edit map: RisingMap<K, V>,
  call: Call<K, V>,
) {
  // A call that returns had no NaN anywhere in a key, a value, a target or a candidate.
  claim if call is :record(_, _, _) | :bounds(_) | :bracket(_) | :propose(_, _) { call == call }
  claim if call is :opponents(_, _, _) | :put_back(_) { call == call }
  claim if call is :revise(_, entries, _) { entries == entries }
  claim if call is :is_in_doubt(_, key) { key == key }

  match call {
    :new => map = RisingMap.new()
    :record(key, relation, value) => _ = map.record(key, relation, value) catch _ {}
    :withdraw(seen) => _ = map.withdraw(seen)
    :put_back(seen) => _ = map.put_back(seen) catch _ { false }
    :has(seen) => _ = map.has(seen)
    :opponents(key, relation, value) => _ = map.opponents(key, relation, value)
    :revise(withdrawals, entries, choice) => _ = map.revise(withdrawals, entries, choice) catch _ {}
    :bounds(key) => _ = map.bounds(key)
    :bracket(target) => _ = map.bracket(target)
    :is_in_doubt(bracket, key) => _ = bracket.is_in_doubt(key)
    :propose(target, candidates) => _ = map.propose(target, candidates)
    :observations => _ = map.observations()
  }
}

pub type Call<K: Owned, V: Owned> =
  | new
  | record(K, Relation, V)
  | withdraw(Observation<K, V>)
  | put_back(Observation<K, V>)
  | has(Observation<K, V>)
  | opponents(K, Relation, V)
  | revise(List<Observation<K, V>>, List<Entry<K, V>>, OnConflict)
  | bounds(K)
  | bracket(V)
  | is_in_doubt(Bracket<K>, K)
  | propose(V, List<K>)
  | observations

// Generic code is proved for the types that it's given, so the rest of this file just names every
// law with each type. A new law needs a line here, and a new call needs a case in Call.

pub data Inputs<K: Ordered + Copy + Owned, V: Ordered + Copy + Owned> {
  map: RisingMap<K, V>,
  truth: Truth<K, V>,
  seen: Observation<K, V>,
  entries: List<Entry<K, V>>,
  less: V,
  call: Call<K, V>,
}

pub fn use_with_int(inputs: Inputs<Int, Int>) { use_every_law(inputs) }
pub fn use_with_text(inputs: Inputs<Text, Text>) { use_every_law(inputs) }
pub fn use_with_floats(inputs: Inputs<F64, F64>) { use_every_law(inputs) }
pub fn use_with_moments(inputs: Inputs<Moment, Moment>) { use_every_law(inputs) }
pub fn use_with_log_times(inputs: Inputs<Int, Moment>) { use_every_law(inputs) }

pub type Triple = (Int, F64, Text)

pub fn use_with_tuples(inputs: Inputs<Triple, Triple>) { use_every_law(inputs) }

pub type Words = List<Text>

// The prover is slow to compare lists, so they get each call's own claims, but not the other laws.
pub fn use_with_lists(edit map: RisingMap<Words, Words>, call: Call<Words, Words>) {
  every_call_returns(edit map, call)
}

fn use_every_law<K: Ordered + Copy + Owned, V: Ordered + Copy + Owned>(inputs: Inputs<K, V>) {
  // This gives the lemmas their types.
  proof use_every_lemma(inputs)

  var map = copy inputs.map
  seen = inputs.seen
  every_call_returns(edit map, inputs.call)
  _ = the_truth_is_never_refused(edit map, inputs.truth, seen)
  _ = the_truth_is_never_overruled(edit map, inputs.truth, inputs.entries)
  _ = just_the_values_within_bounds_are_accepted(edit map, seen.key, seen.value)
  _ = just_the_unopposed_are_accepted(edit map, seen.key, seen.relation, seen.value)
  _ = measuring_settles_one_side(edit map, inputs.less, seen.key, seen.value)
  withdrawing_undoes_recording(edit map, seen.key, seen.relation, seen.value)
  _ = putting_back_undoes_withdrawing(edit map, seen)
  overruling_can_be_undone(edit map, inputs.entries)
}

proof fn use_every_lemma<K: Ordered + Copy + Owned, V: Ordered + Copy + Owned>(
  inputs: Inputs<K, V>,
) {
  spec map = inputs.map
  spec key = inputs.seen.key
  spec value = inputs.seen.value
  spec less = inputs.less

  // No proof needs these steps, but a lemma that isn't called would be proved only for Int.
  if key == key and value == value and less == less and less < value {
    bounds_never_cross_or_fall(map, key, key)
    doubt_follows_from_bounds(map, value, key)
    nan_is_never_current(map, inputs.seen)
    if describes(map, inputs.truth) {
      real_values_are_within_bounds(map, inputs.truth)
      brackets_are_never_wrong(map, inputs.truth, value)
    }

    if allows(map.bounds(key), value) { no_bounds_are_tighter(map, key, value) }
    if map.bracket(value).is_in_doubt(key) { no_bracket_is_narrower(map, value, less, key) }
    if map.bracket(value).no_later_than is none {
      an_open_bracket_may_never_close(map, value, less, key)
    }
  }
}
