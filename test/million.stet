// Runs a million observations through each call, in the orders that would hurt a tree that didn't
// balance itself. It checks every answer, and prints the times.

import random
import rising { Bounds, Bracket, Observation, RisingMap }

const count = 1_000_000

data WrongAnswer { call: Text, key: Int }

fn timed<E>(label: Str, work: fn() fails E) fails E {
  start = Clock.monotonic()
  work()
  Console.print("  {label}: {(Clock.monotonic() - start).micros() * 1000 / count} ns each")
}

// The value at each even key is the key itself, and the odd keys aren't observed.
fn run(order: Str, keys: [Int]) {
  Console.print(order)
  var map = RisingMap<Int, Int>.new(), recorded = List<Observation<Int, Int>>()
  timed("record", () => for key in keys { recorded.push(map.record(key, :exactly, key)) })
  timed(
    "bounds",
    () => for key in keys {
      expected = Bounds<Int> { lower: if key > 0 { key - 2 } else { none }, upper: key }
      if map.bounds(key - 1) != expected { fail WrongAnswer { call: "bounds", key } }
    },
  )
  timed(
    "bracket",
    () => for key in keys {
      expected = Bracket<Int> { after: if key > 0 { key - 2 } else { none }, no_later_than: key }
      if map.bracket(key) != expected { fail WrongAnswer { call: "bracket", key } }
    },
  )
  if map.observations().size != count { fail WrongAnswer { call: "observations", key: 0 } }
  timed(
    "withdraw",
    () => for seen in recorded {
      if not map.withdraw(seen) { fail WrongAnswer { call: "withdraw", key: seen.key } }
    },
  )

  // The map is empty again, so every candidate is in doubt.
  timed("propose, per candidate", () => {
    if map.propose(0, keys) != count - 2 { fail WrongAnswer { call: "propose", key: count - 2 } }
  })
}

fn main() {
  var keys = List.filled_by(count, i => i * 2), rng = random.new(1)
  run("rising keys", keys)
  run("falling keys", keys.reversed())
  rng.shuffle(edit keys)
  run("shuffled keys", keys)
}
