// Checks that the program's peak memory levels off, however many observations come and go.
// test/memory.sh builds and runs it.

import io
import rising { RisingMap }

const count = 200_000
const id_bytes = 48  // README.md says that withdrawals add at most this for each that stays.
const tolerance_kb = 1_000_000 / 1024

data WrongSize { size: Int }
data MemoryGrew { from_kb: Int, to_kb: Int }

// Builds a map with this many withdrawals after each observation that stays, and returns the most
// memory that the program has used so far, in KB.
fn peak_after(withdrawals: Int) -> Int {
  var map = RisingMap<Int, Int>.new()
  for n in 0..count {
    _ = map.record(n, :exactly, n)
    for _ in 0..withdrawals { _ = map.withdraw(map.record(n, :exactly, n)) }
  }

  if map.size != count { fail WrongSize { size: map.size } }
  status = io.read_text("/proc/self/status")
  line = status.lines().first_where(line => line.starts_with("VmHWM:")) else panic("no peak")
  peak = line.words().get(1)?.to_int() else panic("the peak isn't a number")
  Console.print("{withdrawals} withdrawals after each: {peak} KB")
  peak
}

fn check_growth(from_kb: Int, to_kb: Int, allowed_kb: Int) {
  if to_kb > from_kb + allowed_kb + tolerance_kb { fail MemoryGrew { from_kb, to_kb } }
}

fn main() {
  plain = peak_after(0)
  thinned = peak_after(63)
  check_growth(plain, thinned, allowed_kb: count * id_bytes / 1024)
  check_growth(thinned, peak_after(255), allowed_kb: 0)
}
