#!/bin/sh
# Times withdrawing against the package at a90ccdd, which kept no set of ids, and fails if it takes
# more than 4/3 as long. Run it from the project's top. It takes some minutes.
set -eu
. test/support/program.sh

mkdir "$work/baseline"
git -C "$package" archive a90ccdd | tar -x -C "$work/baseline"
stet add "$work/baseline" baseline/rising > /dev/null

cat > src/main.stet <<'END'
import random
import baseline/rising as baseline
import local/rising as current

type Baseline = baseline.RisingMap<Int, Int>
type Current = current.RisingMap<Int, Int>

// A map is left with `kept` observations, which are one in `stride` of those that it recorded.
data History { kept: Int, stride: Int, is_shuffled: Bool, is_copied: Bool }

fn main() -> u8 {
  var histories: List<History> = [
    History { kept: 1_000_000, stride: 10, is_shuffled: true, is_copied: false },
  ]
  for stride in [1, 10, 64] {
    for is_shuffled in [false, true] {
      // The limit of 4/3 doesn't apply to this history.
      if stride == 64 and is_shuffled { continue }
      for is_copied in [false, true] {
        histories.push(History { kept: 300_000, stride, is_shuffled, is_copied })
      }
    }
  }

  var slow_count = 0
  for history in histories {
    (old_time, new_time) = times_after(history)
    is_slow = new_time * 3 > old_time * 4
    verdict = if is_slow { "TOO SLOW" } else { "ok" }
    Console.print("{history}: {new_time.ms()} ms against {old_time.ms()} ms, {verdict}")
    slow_count += Int(is_slow)
  }

  if slow_count == 0 { 0 } else { 1 }
}

fn times_after(history: History) -> (Duration, Duration) {
  var keys = List.filled_by(history.kept * history.stride, n => n), rng = random.new(1)
  if history.is_shuffled { rng.shuffle(edit keys) }

  // They're built one after the other, so that their nodes aren't mixed in memory.
  var old_map = Baseline.new(), new_map = Current.new()
  for i, n in keys {
    seen = old_map.record(n, :exactly, n) catch _ { panic("the values rise") }
    if i % history.stride != 0 { _ = old_map.withdraw(seen) }
  }

  for i, n in keys {
    seen = new_map.record(n, :exactly, n) catch _ { panic("the values rise") }
    if i % history.stride != 0 { _ = new_map.withdraw(seen) }
  }

  if not history.is_copied { return times_to_empty(edit old_map, edit new_map) }
  var old_copy = copy old_map, new_copy = copy new_map
  times = times_to_empty(edit old_copy, edit new_copy)
  if old_map.observations().size != history.kept or new_map.observations().size != history.kept {
    panic("emptying a copy changed its original")
  }

  times
}

// Withdraws everything, in order of key. The maps take turns, so a busy machine slows them alike.
fn times_to_empty(edit old_map: Baseline, edit new_map: Current) -> (Duration, Duration) {
  turn = 10_000
  (old_list, new_list) = (old_map.observations(), new_map.observations())
  var old_time = 0s, new_time = 0s
  for at in 0..old_list.size by turn {
    start = Clock.monotonic()
    for seen in old_list[at..at + turn] { _ = old_map.withdraw(seen) }
    middle = Clock.monotonic()
    for seen in new_list[at..at + turn] { _ = new_map.withdraw(seen) }
    old_time += middle - start
    new_time += Clock.monotonic() - middle
  }

  if new_map.size != 0 or not new_map.observations().is_empty() { panic("the map isn't empty") }
  (old_time, new_time)
}
END
stet build -o timer > /dev/null
./timer
