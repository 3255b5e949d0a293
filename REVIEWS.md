# Reviews

## 2027-01-09, at 237ac5e
No wrong answer, lost observation or unexpected panic was found. There's one bug, a small one, about speed.

### Bug: withdrawing is more than a third slower in a map that has had many withdrawals
**Input.** A million observations are left of ten million, and they're withdrawn in order of key. Build this as an importer with `stet build`, against this commit and against a90ccdd, the last before `put_back`.

```stet
import random
import local/rising { RisingMap }

fn main() {
  var map = RisingMap<Int, Int>.new(), keys = List.filled_by(10_000_000, i => i), rng = random.new(1)
  rng.shuffle(edit keys)
  for i, key in keys {
    seen = map.record(key, :exactly, key)
    if i % 10 != 0 { _ = map.withdraw(seen) }
  }

  kept = map.observations()
  start = Clock.monotonic()
  for seen in kept { _ = map.withdraw(seen) }
  Console.print("{(Clock.monotonic() - start).ms()} ms")
}
```

**Right answer.** At most 1.33 times the old time. The ticket "Put an observation back" says that recording, withdrawing and revising "may get up to a third slower".

**What it did.** Over 12 runs of each, the best time went from 432 to 718 ms, and the median from 669 to 965 ms. Single runs are noisy, so I also put both versions in one program, taking turns every 1,000 withdrawals:

| Left in the map | Keys were recorded | Withdrawn, in order of key, from | Times the old time |
|-|-|-|-|
| all of 1,000,000 | shuffled | the map | 1.2 |
| 1,000,000, one in 10 | shuffled | the map | 1.7 |
| 300,000, one in 64 | shuffled | the map | 2.0 |
| 1,000,000, one in 64 | in order | the map | 1.2 |
| 1,000,000, one in 64 | in order | a copy of it | 2.9 |

The answers were right, and a withdrawal still took about a microsecond at most.

### For the owner to decide
README.md or NOTES.md already names each of these. I tried them, and they could hurt a user.
- **Should an observation know its map?** A map withdrew its own observation when given another map's equal one, and put back one that only another map had held. After I went back to an earlier copy, it also put back an abandoned observation, and the rightful holder of that id then failed with `:id_in_use`. The ticket allows this for `put_back`, but a mix-up changes the bounds with no warning.
- **Is `:opposed` right for putting back?** The ticket lists only the two failures about ids. It works as README.md says, and I'd keep it, since the spec refuses contradictions.
- **Do very long values matter?** With one Text of a megabyte as the highest value, 10,000 records of short ones took 8 s, against 16 ms without it. A key of that size cost nothing.
- **Should a type's limits count?** A map of Bools proposes a key to measure for the target `false`, which every key reaches. That wastes a measurement.
- **Are the limits on importers acceptable?** Each stops a check or a proof, so none gives a wrong answer. One function can't pass on the failures of two types of map, a whole `Bounds<Text>` can't be printed, and a claim about a map of `List<List<Int>>` isn't proved.

### What I tried
All of it was as an importer, in optimized builds.
- About 9 million random steps of every call, against a plain list that I wrote, with hand-built observations and ids at Int's limits. There were 18 types, including Bool, `()`, u64, i128, F32, Decimal, Duration, arrays, Frozen, Box, nested lists and a user's record.
- A million equal observations, overruled, refused and then put back in a shuffled order. No job took over 3 s.
- Undoing a revision that had withdrawals, in reverse order.
- Two million rounds of recording, overruling, withdrawing and every ending of `put_back`, with long Texts. Peak memory stayed at 14 MB.
- NaN inside a list and a Frozen, and with a bad id. Each panicked. A Bracket that's built by hand around NaN doesn't: `is_in_doubt(1.0)` returns true. No map returns such a bracket.
- README.md's three examples, and printing the failures of `put_back` for five kinds of map.
- Two slips, planted in a scratch copy, that only floats would show: a failed revision that changes the sign of a zero, and `put_back` missing a NaN. `stet prove` failed for each.
