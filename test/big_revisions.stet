// Asks for opponents, makes revisions and undoes one, in a map of a million observations. It checks
// every answer, and prints the times. Each job would take hours if its calls read the whole map, or
// found the same opponents again for each entry, so one that takes a minute fails.

import random
import rising { Entry, Observation, OnConflict, RisingMap }

const count = 1_000_000
const repeats = 100_000

type Numbers = RisingMap<Int, Int>

data WrongAnswer { job: Text }
data TooSlow { job: Text }

fn timed<E>(job: Str, is_right: fn() -> Bool fails E) fails E | WrongAnswer | TooSlow {
  start = Clock.monotonic()
  if not is_right() { fail WrongAnswer { job } }
  elapsed = Clock.monotonic() - start
  Console.print("{job}: {elapsed.ms()} ms")
  if elapsed > 1m { fail TooSlow { job } }
}

fn repeatedly<E>(is_right: fn() -> Bool fails E) -> Bool fails E {
  for _ in 0..repeats {
    if not is_right() { return false }
  }

  true
}

// Whether a revision fails because `opposing` opposes the entry at `position`.
fn is_refused(
  edit map: Numbers,
  withdrawals: [Observation<Int, Int>],
  entries: [Entry<Int, Int>],
  position: Int,
  opposing: Observation<Int, Int>,
) -> Bool {
  _ = map.revise(withdrawals, entries, :refuse) catch e { return e == :opposed(position, opposing) }
  false
}

fn is_id_in_use(edit map: Numbers, seen: Observation<Int, Int>) -> Bool {
  _ = map.put_back(seen) catch e { return e == :id_in_use(seen.id) }
  false
}

fn main() {
  var map = Numbers.new()
  all = List.filled_by(count, n => map.record(n, :exactly, n))
  high = Entry<Int, Int> { key: 0, relation: :at_least, value: count }
  low = Entry<Int, Int> { key: count, relation: :at_most, value: -1 }

  timed("100,000 lists of three ceilings", () => repeatedly(() => {
    map.opponents(500_000, :at_least, 500_003) == all[500_000..500_003]
  }))

  timed("100,000 lists of three floors", () => repeatedly(() => {
    map.opponents(500_000, :exactly, 499_997) == all[499_998..500_001]
  }))

  timed("100,000 refusals", () => repeatedly(() => is_refused(edit map, [], [high], 0, all[0])))
  timed("100,000 refusals with two withdrawals", () => repeatedly(() => {
    is_refused(edit map, all[count - 2..], [low], 0, all[count - 3])
  }))

  timed("100,000 revisions that overrule one", () => {
    var trial = copy map
    for n in 0..repeats {
      revision = trial.revise([], [Entry { key: n, relation: :exactly, value: n - 1 }], :overrule)
      if revision.overruled != [all[n]] { return false }
    }

    true
  })

  // Every withdrawal opposes every entry, and only the last entry has an opponent that stays.
  timed("a refusal with a million withdrawals and a million entries", () => {
    entries = List.filled(count, Entry { ..high, value: count - 1 }) + [high]
    is_refused(edit map, all[..count - 1], entries, count, all[count - 1])
  })

  timed("listing the same million as before", () => map.observations() == all)
  timed("a list of a million opponents", () => map.opponents(0, :at_least, count) == all)
  timed("a million entries that each oppose the same million", () => {
    var trial = copy map
    trial.revise([], List.filled(count, low), :overrule).overruled == all and trial.size == count
  })

  timed("one entry that overrules a million", () => {
    map.revise([], [high], :overrule).overruled == all and map.size == 1
  })

  var shuffled = copy all, rng = random.new(1)
  rng.shuffle(edit shuffled)
  timed("withdrawing that entry, and putting back the million in a shuffled order", () => {
    if not map.withdraw(map.observations()[0]) { return false }
    for seen in shuffled {
      if not map.put_back(seen) { return false }
    }

    map.observations() == all
  })

  timed("a million ids that are in use at another key", () => {
    for seen in shuffled {
      if not is_id_in_use(edit map, Observation { ..seen, key: -1, value: -1 }) { return false }
    }

    true
  })
}
