// A copy allocates what its original holds, so copying measures a map. test/memory.sh measures a
// whole program, which would also show spare room that a copy leaves behind.

import rising { Entry, Observation, RisingMap }
import sim

type Numbers = RisingMap<Int, Int>

fn bytes_held(map: Numbers) -> Int {
  var copies = List<Numbers>()
  copies.reserve(1)
  sim.bytes_allocated(() => copies.push(copy map))
}

// How much more a map holds than a new one does, with the same observations and no withdrawals.
fn extra_bytes(map: Numbers) -> Int {
  var fresh = Numbers.new()
  for seen in map.observations() {
    _ = fresh.record(seen.key, seen.relation, seen.value) catch _ { panic("they were consistent") }
  }

  bytes_held(map) - bytes_held(fresh)
}

// Keeps `count` observations, whose ids are `gap` apart.
fn thinned(count: Int, gap: Int) -> Numbers {
  var map = Numbers.new()
  for n in 0..count * gap {
    seen = map.record(n, :exactly, n) catch _ { panic("the values rise") }
    if n % gap != 0 { _ = map.withdraw(seen) }
  }

  map
}

// The size of one block of ids depends on the build, so test/memory.sh checks it for a real one.
fn block_bytes() -> Int { extra_bytes(thinned(2, gap: 64)) }

type Key = Int where 0 <= it < 20

type Step =
  | record(Key)
  | record_and_withdraw(times: u8)
  | withdraw(u8)
  | put_back(u8)
  | overrule(Key, Key)
  | try_to_revise(u8, Key, Key)

test "a map holds no more than its current observations need, whatever it has been through" (
  steps: List<Step>,
) {
  limit_each = block_bytes()
  var map = Numbers.new()
  var ever: List<Observation<Int, Int>> = [map.record(0, :exactly, 0)]
  for step in steps {
    match step {
      :record(key) => ever.push(map.record(key, :exactly, key) catch e { e.opposing })
      :record_and_withdraw(times) => for _ in 0..times {
        expect map.withdraw(map.record(0, :at_least, -1))
      }
      :withdraw(pick) => _ = map.withdraw(ever[Int(pick) % ever.size])
      :put_back(pick) => _ = map.put_back(ever[Int(pick) % ever.size]) catch _ { false }
      :overrule(key, value) =>
        ever.append(map.revise([], [Entry { key, relation: :exactly, value }], :overrule).recorded)
      :try_to_revise(pick, key, value) => {
        entry = Entry<Int, Int> { key, relation: :exactly, value }
        _ = map.revise([ever[Int(pick) % ever.size]], [entry], :refuse) catch _ {}
      }
    }

    expect extra_bytes(map) <= map.size * limit_each
  }
}

test "ids cost the most once they're 64 apart, and nothing once they're withdrawn" {
  var map = thinned(50, gap: each(64, 100, 256))

  // The map itself has room for one block of ids.
  expect block_bytes() > 0 and extra_bytes(map) == 49 * block_bytes()
  for seen in map.observations() { expect map.withdraw(seen) }
  expect extra_bytes(map) == 0
}
