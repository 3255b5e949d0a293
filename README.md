# rising
An ordered map whose values may never fall as keys rise. Bigger parcels never cost less, and later log positions never have earlier times, so a few known points say a lot about the rest. Record what you've seen, and the map gives the tightest bounds at every key, and refuses whatever contradicts it.

Add it to a program with `stet add DIR local/rising`, where DIR is this folder.

```stet
import local/rising { RisingMap }

fn main() {
  var cents = RisingMap<Int, Int>.new()  // Prices, by grams.
  _ = cents.record(500, :exactly, 420)
  _ = cents.record(2000, :at_most, 900)
  quote = cents.record(1000, :at_least, 600)
  Console.print("{cents.bounds(1500)}")

  _ = cents.record(1200, :exactly, 550) catch e {
    Console.print("Refused, as {e}")  // e.opposing is the quote.
  }

  _ = cents.withdraw(quote)
  Console.print("{cents.bounds(1500)}")

  // From what weight does a parcel cost 500 or more, and which should we ask about next?
  Console.print("{cents.bracket(500)}")
  if cents.propose(500, [250, 750, 1000, 1500]) is some(grams) { Console.print("Try {grams}") }
}
```
```text
Bounds { lower: some(600), upper: some(900) }
Refused, as it contradicts observation 3: at least 600 at 1000
Bounds { lower: some(420), upper: some(900) }
Bracket { after: some(500), no_later_than: none }
Try 1000
```

demo/main.stet is a longer program, which searches a log for a time. Build it with `stet build demo/main.stet -o tmp/demo`.

| Call | What it does |
|-|-|
| `record(key, relation, value)` | Records that the value at a key is `:exactly`, `:at_least` or `:at_most` this one, and returns the `Observation`. If the values would have to fall, it fails with a `Contradiction`, whose `opposing` observation is one that sets the broken bound. Values may stay level. |
| `withdraw(observation)` | Takes one back, so that any that it made redundant count again. Returns false if it wasn't current. Recording the same thing twice makes two observations, which are withdrawn separately. |
| `bounds(key)` | Returns the `lower` and `upper` bound, both inclusive. A side that nothing limits is none. |
| `bracket(target)` | Says that the first key whose value is at least the target is `after` one key and `no_later_than` another. Either may be none, and without the second the target may never be reached. The bracket's `is_in_doubt(key)` is true strictly between them. |
| `propose(target, candidates)` | Returns the middle one of the candidates that are in doubt, or none if there are none. They may be unsorted, and repeats count once. |
| `has(observation)`, `observations()`, `size` | Read the current observations. The list is in order of key, and then of age. |

An observation is a plain value, and doesn't know which map it came from. So it works on a copy of its map, but it also withdraws another map's observation whose id, key, relation and value are all the same. Every map numbers its own from 1, so keep track of which map each is from.

Keys and values can be of any type that has `<` and owns its data, such as numbers, Moments, Texts or tuples. NaN has no place in the order, so recording one or asking the map about one panics. Check floats from outside first. A function that records in maps of different types can pass on the `Contradiction` of only one of them, and has to catch the others.

`propose` sorts its candidates, `observations` copies everything, and the other calls take time logarithmic in the number of observations. With a million Int observations, those took 0.2 to 0.8 microseconds for keys in order, and 2 to 4 for shuffled keys (test/million.stet).

## What's proved
For maps of Int to Int and of Text to Text, and for calls that return:
- No two current observations contradict each other. An observation is refused only if a current one opposes it. That one is named, and nothing changes.
- Recording adds just that observation, and withdrawing removes just that one. `has`, `observations` and `size` agree on which are current.
- Each bound is the strongest that any current observation sets at that key, so one that was redundant counts again when it's the strongest left.
- A bracket rules out exactly the keys that some current observation shows to fall short of the target, or to reach it.
- A key is proposed exactly when some candidate is in doubt. It's one of those, and at most half of them lie on either side of it.
- The tree that holds the observations stays balanced.

For maps of Int to Int, also (proved.stet):
- If the real values never fall and the observations are true, then the real values are within the bounds, no bracket is wrong, and no true observation is refused.
- An exact value is accepted exactly when it's within its key's bounds, and a key is in doubt exactly when its bounds allow values on both sides of the target.
- Recording an observation and then withdrawing it leaves every bound and bracket as it was.

## What's only tested
- That some rising curve really attains each bound and each end of a bracket, and that no other proposal has a better worst case. The tests list every curve of a small world.
- That the opponent that's named is the strongest one, and that the smaller of two middle candidates is proposed.
- Floats, the text of messages, and speed.

Refusing NaN, and overflow of the map's counters, are checked at run time.
