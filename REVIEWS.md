# Reviews

## 2027-01-09, at 237ac5e
No wrong answer, lost observation or unexpected panic was found. There's one bug, a small one, about speed.

### Bug: withdrawing is more than a third slower in a map that has had many withdrawals
**Input.** A million observations are left of ten million, and they're withdrawn in order of key. Build this as an importer with `stet build`, against this commit and against a90ccdd, the last before `put_back`.

```stet
import random
import local/rising { RisingMap }

fn main() {
  var map = RisingMap<Int, Int>.new(), keys = List.filled_by(10_000_000, i => i), rng = random.new(1)
  rng.shuffle(edit keys)
  for i, key in keys {
    seen = map.record(key, :exactly, key)
    if i % 10 != 0 { _ = map.withdraw(seen) }
  }

  kept = map.observations()
  start = Clock.monotonic()
  for seen in kept { _ = map.withdraw(seen) }
  Console.print("{(Clock.monotonic() - start).ms()} ms")
}
```

**Right answer.** At most 1.33 times the old time. The ticket "Put an observation back" says that recording, withdrawing and revising "may get up to a third slower".

**What it did.** Over 12 runs of each, the best time went from 432 to 718 ms, and the median from 669 to 965 ms. Single runs are noisy, so I also put both versions in one program, taking turns every 1,000 withdrawals:

| Left in the map | Keys were recorded | Withdrawn, in order of key, from | Times the old time |
|-|-|-|-|
| all of 1,000,000 | shuffled | the map | 1.2 |
| 1,000,000, one in 10 | shuffled | the map | 1.7 |
| 300,000, one in 64 | shuffled | the map | 2.0 |
| 1,000,000, one in 64 | in order | the map | 1.2 |
| 1,000,000, one in 64 | in order | a copy of it | 2.9 |

The answers were right, and a withdrawal still took about a microsecond at most.

### For the owner to decide
README.md or NOTES.md already names each of these. I tried them, and they could hurt a user.
- **Should an observation know its map?** A map withdrew its own observation when given another map's equal one, and put back one that only another map had held. After I went back to an earlier copy, it also put back an abandoned observation, and the rightful holder of that id then failed with `:id_in_use`. The ticket allows this for `put_back`, but a mix-up changes the bounds with no warning.
- **Is `:opposed` right for putting back?** The ticket lists only the two failures about ids. It works as README.md says, and I'd keep it, since the spec refuses contradictions.
- **Do very long values matter?** With one Text of a megabyte as the highest value, 10,000 records of short ones took 8 s, against 16 ms without it. A key of that size cost nothing.
- **Should a type's limits count?** A map of Bools proposes a key to measure for the target `false`, which every key reaches. That wastes a measurement.
- **Are the limits on importers acceptable?** Each stops a check or a proof, so none gives a wrong answer. One function can't pass on the failures of two types of map, a whole `Bounds<Text>` can't be printed, and a claim about a map of `List<List<Int>>` isn't proved.

### What I tried
All of it was as an importer, in optimized builds.
- About 9 million random steps of every call, against a plain list that I wrote, with hand-built observations and ids at Int's limits. There were 18 types, including Bool, `()`, u64, i128, F32, Decimal, Duration, arrays, Frozen, Box, nested lists and a user's record.
- A million equal observations, overruled, refused and then put back in a shuffled order. No job took over 3 s.
- Undoing a revision that had withdrawals, in reverse order.
- Two million rounds of recording, overruling, withdrawing and every ending of `put_back`, with long Texts. Peak memory stayed at 14 MB.
- NaN inside a list and a Frozen, and with a bad id. Each panicked. A Bracket that's built by hand around NaN doesn't: `is_in_doubt(1.0)` returns true. No map returns such a bracket.
- README.md's three examples, and printing the failures of `put_back` for five kinds of map.
- Two slips, planted in a scratch copy, that only floats would show: a failed revision that changes the sign of a zero, and `put_back` missing a NaN. `stet prove` failed for each.

## 2027-01-09, at 06c5b38
A second review of the same code, which looked where the first didn't. It found no wrong answer, lost observation or unexpected panic. There's one new bug, which stops an importer's release. The bug about speed, above, is still open.

### Bug: a claim that has nothing to do with the map can stop an importer's release
**Input.** Run `stet new . tool empty` and `stet add DIR local/rising`, put this in src/main.stet, and run `stet release`.

```stet
import local/rising { RisingMap }

fn main() {
  var map = RisingMap<[F64; 3], Int>.new()
  _ = map.record([1.0, 2.0, 3.0], :exactly, 2)
  Console.print("{map.size}")
  Console.print("{half(10)}")
}

fn half(n: Size) -> Int {
  claim result <= n

  n / 2
}
```

**Right answer.** It's released, and prints 1 and 5. The only claim is about halving a number. Rule 8 in NOTES.md says "Whatever my keys and values are, the package's proofs don't stop my release, unless a claim of mine relies on them." README.md says that an importer has none of the package's claims to prove "unless one of its own relies on them".

**What it did.** It built nothing, and ended with `release: FAILED: the claim at deps/local.rising/tree.stet:64 isn't proved.` `stet prove --thorough` fails there too. The program is released if that claim is deleted or made a `tested claim`, so the user has to give up a proof of unrelated code. With the package at a90ccdd, before `put_back`, it's released as it stands.

- It also fails with `half` in another module, which doesn't import the package.
- It also fails with `List<F64>` keys, if `revise` is called in place of `record`. Then it names lines 145, 290 and 313 of tree.stet.
- With Int keys it's released, but `stet prove -v` shows that it had to prove the package's claims.

The first review's "limits on importers" were about a claim on a map. Here there's none.

### For the owner to decide
- **May withdrawals add a bounded amount of memory?** The ticket says that "a map's memory mustn't grow with the number of withdrawals". I built a map of 200,000 Int observations, and recorded and withdrew 0, 9, 63 or 255 others after each. Peak memory was 15, 17, 24 and 24 MB, and at a90ccdd it was 15 MB each time. It levels off, so I don't count it as a bug, but README.md's "keeps nothing for the observations that have been withdrawn" doesn't prepare a user for it.
- **Should a map survive a restart?** Nothing asks for that, or says that it can't. A record that holds an `Observation` can't be declared `is Json`. I saved the fields, but `put_back` into a new map fails with `:unknown_id`. Recording them again gives other ids, and `withdraw` then returns false for one that I'd kept.

### What I tried
All of it was as an importer, apart from the demo and the package's own release.
- Real releases, with and without claims, and with `must only panic explicitly`. With a claim on a function that makes most of the calls, these keys were released: Date, u64, `(F64, F64)`, `[u8; 16]` and `List<Int>`.
- 1.6 million random steps against my own plain list, checking the listing, bounds, bracket and proposal after each. The types included Date, Char, a distinct Text with NULs and emoji, a ranged Int, a recursive record and a record with private fields. Another 160,000 steps each in JavaScript and Wasm builds agreed too, with Ints beyond 2^53.
- 500 tasks that record, withdraw and put back in one shared map.
- 2,000 failed revisions, with many withdrawals, among 2,000 ties with both zeros. The named opponent and the signs in bounds and brackets never changed.
- Values that are arrays of up to 64 KB. None ran out of stack.
- A search by `propose` among a million shuffled Texts, which took 20 measurements and under 2 s. Recording, overruling and putting back a million Texts took 30 s in all.
- Recording and revising against a90ccdd, in six jobs, on tiny maps and on one with many withdrawals. The best of 12 runs was 1.03 to 1.28 times the old time, which the ticket allows.
- The demo, and `stet release --no-tests` of the package in a scratch clone. Both worked.
