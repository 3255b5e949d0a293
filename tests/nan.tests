// NaN has no place in the order, so giving one to a map is the caller's mistake.

import rising { Entry, Observation, OnConflict, RisingMap }
import ./panics { panics }

test "NaN is refused by each call, even inside a tuple or a list" {
  nan = 0.0 / 0.0
  expect_refused(1.0, nan)
  expect_refused((1.0, 1), (nan, 1))

  // Ordering these would stop at their first parts, and never meet the NaN.
  expect_refused((1, 1.0), (2, nan))
  expect_refused<List<F64>>([1.0, 1.0], [2.0, nan])
}

// `bad` is like `good`, but holds a NaN.
fn expect_refused<T: Ordered + Copy + Owned>(good: T, bad: T) {
  // An empty map has nothing to compare it with, and has to refuse it all the same.
  var map = RisingMap<T, T>.new()
  expect_each_call_panics(map, good, bad)
  expect map.put_back(Observation {
    id: 1,
    key: good,
    relation: :exactly,
    value: good,
  }) fails :unknown_id(1)

  seen = map.record(good, :exactly, good) catch _ { panic("the map was empty") }
  expect_each_call_panics(map, good, bad)

  // An observation that was built by hand around a NaN just isn't current.
  for made_up in [Observation { ..seen, key: bad }, Observation { ..seen, value: bad }] {
    expect not map.has(made_up) and not map.withdraw(made_up)
    expect map.revise([made_up], [], :refuse) fails :not_current(_)
  }

  expect map.observations() == [seen]
}

fn expect_each_call_panics<T: Ordered + Copy + Owned>(map: RisingMap<T, T>, good: T, bad: T) {
  for (key, value) in [(bad, good), (good, bad)] {
    expect panics(() => {
      var scratch = copy map
      _ = scratch.record(key, :exactly, value) catch _ {}
    })

    // Whether this id is unknown or in use, the panic comes first.
    expect panics(() => {
      var scratch = copy map
      _ = scratch.put_back(Observation { id: 1, key, relation: :exactly, value }) catch _ {}
    })

    expect panics(() => { _ = map.opponents(key, :exactly, value) })
    expect panics(() => {
      var scratch = copy map
      _ = scratch.revise([], [Entry { key, relation: :exactly, value }], :overrule) catch _ {}
    })
  }

  expect panics(() => { _ = map.bounds(bad) })
  expect panics(() => { _ = map.bracket(bad) })
  expect panics(() => { _ = map.bracket(good).is_in_doubt(bad) })
  expect panics(() => { _ = map.propose(bad, []) })
  expect panics(() => { _ = map.propose(good, [bad]) })
  expect panics(() => { _ = map.propose(good, [good, bad]) })
}

test "one NaN among the candidates is refused, wherever it is" {
  var map = RisingMap<F64, F64>.new()
  _ = map.record(1.0, :exactly, 10.0)
  _ = map.record(4.0, :exactly, 40.0)
  var candidates: List<F64> = [0.0, 2.0, 5.0]
  expect map.propose(20.0, candidates) == 2.0
  candidates.insert(each(0..=3), 0.0 / 0.0)
  expect panics(() => { _ = map.propose(20.0, candidates) })
}

test "NaN in an entry panics, even if the revision would fail before it came to that entry" {
  choice = each(OnConflict.all)
  stale = Observation<F64, F64> { id: 1, key: 1.0, relation: :exactly, value: 1.0 }
  withdrawals = List.filled(each(0, 1), stale)
  entries = [(1.0, 5.0), (2.0, 4.0), (3.0, 0.0 / 0.0)].map(((key, value)) => Entry {
    key,
    relation: :exactly,
    value,
  })

  expect panics(() => {
    var map = RisingMap<F64, F64>.new()
    _ = map.revise(withdrawals, entries, choice) catch _ {}
  })
}
