// Finds where noon begins in a log of a million records, each of which is slow to read. Later
// records never have earlier times, so each one that's read says something about all the others.

import rising { RisingMap }

const record_count = 1_000_000
const noon = 12 * 3600

// Stands in for the slow read, and returns seconds since midnight. The log gets busier as it goes.
fn read_time(position: Size) -> Int { position.isqrt() * 86 }

fn main() {
  var times = RisingMap<Size, Int>.new()
  _ = times.record(0, :at_least, 0)
  _ = times.record(record_count - 1, :at_most, 24 * 3600)

  // A stale index gives a wrong hint, which comes to light when a real read contradicts it.
  hint = times.record(600_000, :at_most, 40_000)
  measured = read_time(500_000)
  _ = times.record(500_000, :exactly, measured) catch e {
    Console.print("The time of record 500000 is refused, as {e}")
    _ = times.withdraw(hint)
    times.record(500_000, :exactly, measured)
  }

  // A read can only start at a block of 1,000 records.
  block_starts = List.filled_by(record_count / 1000, block => Size(block * 1000))
  while times.propose(noon, block_starts) is some(position) {
    seen = times.record(position, :exactly, read_time(position))
    Console.print("Read {seen}")
  }

  bracket = times.bracket(noon)
  if bracket.after is some(before) and bracket.no_later_than is some(by_then) {
    Console.print("Noon begins after record {before}, and no later than record {by_then}")
  }

  bounds = times.bounds(300_000)
  if bounds.lower is some(earliest) and bounds.upper is some(latest) {
    Console.print("Record 300000 was never read, but its time is from {earliest} to {latest}")
  }
}
