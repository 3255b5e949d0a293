// Laws that span several calls, or that compare the map's answers with the truth behind them. This
// file is only here for its proofs, and the package's users can't import it.

import ./rising { Bracket, Observation, Relation, RisingMap }

type Known = RisingMap<Int, Int>
type Seen = Observation<Int, Int>

// The real values, at whichever keys exist.
type Truth = Map<Int, Int>

spec fn is_true(seen: Seen, truth: Truth) -> Bool {
  truth.get(seen.key) is some(real) and match seen.relation {
    :exactly => real == seen.value
    :at_least => real >= seen.value
    :at_most => real <= seen.value
  }
}

// The real values never fall, and every current observation of them is true.
spec fn describes(known: Known, truth: Truth) -> Bool {
  (every a, at_a in truth {
    every b, at_b in truth {
      if a <= b { at_a <= at_b }
    }
  })
    and every seen: Seen {
      if known.has(seen) { is_true(seen, truth) }
    }
}

spec fn allows(known: Known, key: Int, value: Int) -> Bool {
  bounds = known.bounds(key)
  (bounds.lower else value) <= value <= (bounds.upper else value)
}

pub proof fn real_values_are_within_bounds(known: Known, truth: Truth, key: Int) {
  require describes(known, truth), truth.has(key)
  claim allows(known, key, truth[key])
}

// Keys up to the start of a bracket really fall short, and those from its end on really don't.
pub proof fn brackets_are_never_wrong(known: Known, truth: Truth, target: Int, key: Int) {
  require describes(known, truth), truth.has(key)
  claim if known.bracket(target).after is some(short) and key <= short { truth[key] < target }
  claim if known.bracket(target).no_later_than is some(reached) and key >= reached {
    truth[key] >= target
  }
}

// The map still describes the truth afterward, so this holds for any number of observations.
pub fn the_truth_is_never_refused(edit known: Known, truth: Truth, seen: Seen) -> Int? {
  claim if describes(old known, truth) and is_true(seen, truth) {
    result is some(id) and known.has(Observation { ..seen, id }) and describes(known, truth)
  }

  added = known.record(seen.key, seen.relation, seen.value) catch _ { return none }
  added.id
}

// So no bounds could be tighter: each value within them fits with all the current observations.
pub fn just_the_values_within_bounds_are_accepted(edit known: Known, key: Int, value: Int) -> Bool {
  claim result == allows(old known, key, value)

  _ = known.record(key, :exactly, value) catch _ { return false }
  true
}

pub proof fn bounds_never_cross_or_fall(known: Known, smaller: Int, larger: Int) {
  require smaller <= larger
  claim if known.bounds(smaller).lower is some(low) and known.bounds(larger).upper is some(high) {
    low <= high
  }

  claim if known.bounds(smaller).lower is some(low) {
    known.bounds(larger).lower is some(later) and low <= later
  }

  claim if known.bounds(larger).upper is some(high) {
    known.bounds(smaller).upper is some(earlier) and earlier <= high
  }
}

// So no bracket could be narrower: the bounds of a key in doubt allow values on both sides.
pub proof fn doubt_follows_from_bounds(known: Known, target: Int, key: Int) {
  spec bounds = known.bounds(key)
  claim known.bracket(target).is_in_doubt(key)
    == ((bounds.lower else target - 1) < target <= (bounds.upper else target))
}

// However strong an observation was, the answers are as they were before once it's withdrawn.
pub fn withdrawing_undoes_recording(edit known: Known, key: Int, relation: Relation, value: Int) {
  claim every probe: Int { known.bounds(probe) == (old known).bounds(probe) }
  claim every target: Int { known.bracket(target) == (old known).bracket(target) }
  claim every seen: Seen { known.has(seen) == (old known).has(seen) }

  // Doing nothing would meet those claims too.
  claim RisingMap.record called
  claim after RisingMap.record(_, _, _, _) returned _ { RisingMap.withdraw returned true }

  added = known.record(key, relation, value) catch _ { return }
  _ = known.withdraw(added)
}

// Every call returns, whatever the map holds, unless it's given NaN. The claims are here, and not
// on each call, so that they also rule out a `require` that turns a valid argument away.
fn every_call_returns<K: Ordered + Copy + Owned, V: Ordered + Copy + Owned>(
  edit map: RisingMap<K, V>,
  call: Call<K, V>,
) {
  claim never panics except [rising.out_of_ids, "deep recursion"]
  claim terminates

  if call == call { make_call(edit map, call) }
}

fn make_call<K: Ordered + Copy + Owned, V: Ordered + Copy + Owned>(
  edit map: RisingMap<K, V>,
  call: Call<K, V>,
) {
  // A call that returns had no NaN anywhere in a key, a value, a target or a candidate.
  claim if call is :record(_, _, _) | :bounds(_) | :bracket(_) | :propose(_, _) { call == call }
  claim if call is :is_in_doubt(_, key) { key == key }

  match call {
    :new => map = RisingMap.new()
    :record(key, relation, value) => _ = map.record(key, relation, value) catch _ {}
    :withdraw(seen) => _ = map.withdraw(seen)
    :has(seen) => _ = map.has(seen)
    :bounds(key) => _ = map.bounds(key)
    :bracket(target) => _ = map.bracket(target)
    :is_in_doubt(bracket, key) => _ = bracket.is_in_doubt(key)
    :propose(target, candidates) => _ = map.propose(target, candidates)
    :observations => _ = map.observations()
  }
}

pub type Call<K: Owned, V: Owned> =
  | new
  | record(K, Relation, V)
  | withdraw(Observation<K, V>)
  | has(Observation<K, V>)
  | bounds(K)
  | bracket(V)
  | is_in_doubt(Bracket<K>, K)
  | propose(V, List<K>)
  | observations

// Generic code is proved for the types that it's given, so these make every call with each.
pub fn use_with_int(edit map: RisingMap<Int, Int>, call: Call<Int, Int>) {
  every_call_returns(edit map, call)
}

pub fn use_with_text(edit map: RisingMap<Text, Text>, call: Call<Text, Text>) {
  every_call_returns(edit map, call)
}

pub fn use_with_moments(edit map: RisingMap<Moment, Moment>, call: Call<Moment, Moment>) {
  every_call_returns(edit map, call)
}

pub fn use_with_log_times(edit map: RisingMap<Int, Moment>, call: Call<Int, Moment>) {
  every_call_returns(edit map, call)
}

pub type Triple = (Int, F64, Text)

pub fn use_with_tuples(edit map: RisingMap<Triple, Triple>, call: Call<Triple, Triple>) {
  every_call_returns(edit map, call)
}

pub fn use_with_floats(edit map: RisingMap<F64, F64>, call: Call<F64, F64>) {
  every_call_returns(edit map, call)
}
