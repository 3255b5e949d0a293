# rising
This Stet package is an ordered map whose values may never fall as keys rise. Bigger parcels never cost less, and later log positions never have earlier times, so a few known points say a lot about the rest. You record what you've seen, and the map gives you the tightest bounds at every key, and refuses whatever contradicts what it knows. It can also tell you which key to measure next, to find where a value is first reached.

## Using it
Add the package to your program with `stet add DIR local/rising`, where DIR is this folder. Then put this example in src/main.stet, and run it with `stet run src/main.stet`. It prints the lines below it.

```stet
import local/rising { RisingMap }

fn main() {
  var cents = RisingMap<Int, Int>.new()  // Prices, by grams.
  _ = cents.record(500, :exactly, 420)
  _ = cents.record(2000, :at_most, 900)
  quote = cents.record(1000, :at_least, 600)
  Console.print("{cents.bounds(1500)}")

  _ = cents.record(1200, :exactly, 550) catch e {
    Console.print("Refused, as {e}")  // e.opposing is the quote.
  }

  _ = cents.withdraw(quote)
  Console.print("{cents.bounds(1500)}")

  // From what weight does a parcel cost 500 or more, and which should we ask about next?
  Console.print("{cents.bracket(500)}")
  if cents.propose(500, [250, 750, 1000, 1500]) is some(grams) { Console.print("Try {grams}") }
}
```
```text
Bounds { lower: some(600), upper: some(900) }
Refused, as it contradicts observation 3: at least 600 at 1000
Bounds { lower: some(420), upper: some(900) }
Bracket { after: some(500), no_later_than: none }
Try 1000
```

Each thing that you record is an *observation*, and it's *current* until it's withdrawn. The map gives each one an id, counting from 1. Two observations *oppose* each other if both could only be true by a value falling, or by a key having two values. The *strongest* opponent is the one whose value is furthest on the wrong side.

| Call | What it does |
|-|-|
| `record(key, relation, value)` | It records that the value at a key is `:exactly`, `:at_least` or `:at_most` this one, and returns the `Observation`. Values may stay level. If they would have to fall, it fails with a `Contradiction`, whose `opposing` is the strongest opponent. Recording the same thing twice makes two observations, which are withdrawn separately. |
| `bounds(key)` | It returns the `lower` and `upper` bound, both inclusive. A side that nothing limits is none. |
| `bracket(target)` | It says that the first key whose value is at least the target is `after` one key and `no_later_than` another. Either may be none, and without the second the target may never be reached. The bracket's `is_in_doubt(key)` is true strictly between them. |
| `propose(target, candidates)` | It returns the middle one of the candidates that are in doubt, or the smaller of two middle ones, or none if none is in doubt. The candidates may be unsorted, and repeats count once. |
| `withdraw(observation)` | It takes an observation back, so that any that it made redundant count again. It returns false if the observation wasn't current. |
| `opponents(key, relation, value)` | It lists every current observation that opposes this one, redundant ones too, in order of key and then of age. It changes nothing, and the list is empty exactly when `record` would accept. |
| `revise(withdrawals, entries, on_conflict)` | It withdraws some observations and records new entries, all or none. See [Correcting a map](#correcting-a-map). |
| `put_back(observation)` | It makes a withdrawn or overruled observation current again, under its own id, or returns false if it's already current. See [Undoing a mistake](#undoing-a-mistake). |
| `has(observation)`, `observations()`, `size` | These read the current observations. The list is in order of key, and then of age. |

Keys and values can be numbers, Moments, Texts, tuples and more. Read [Limits](#limits) before you use floats, lists or arrays, or copy or save a map.

demo/main.stet is a longer program, which searches a log for a time. Run it from this folder with `stet run demo/main.stet`.

## Correcting a map
When prices change, the new ones contradict the old. `opponents` shows all that's in the way, and `revise` makes the whole correction or none of it.

```stet
import local/rising { Entry, RisingMap }

fn main() {
  var cents = RisingMap<Int, Int>.new()
  _ = cents.record(500, :exactly, 420)
  old_price = cents.record(1000, :exactly, 600)
  _ = cents.record(1000, :at_most, 650)
  _ = cents.record(2000, :exactly, 900)
  Console.print("In the way: {cents.opponents(1000, :exactly, 680)}")

  new_prices = [
    Entry { key: 3000, relation: :exactly, value: 950 },
    Entry { key: 1000, relation: :exactly, value: 680 },
  ]
  _ = cents.revise([old_price], new_prices, :refuse) catch e {
    Console.print("Nothing changed, as {e}")
  }

  revision = cents.revise([old_price], new_prices, :overrule)
  Console.print("Recorded {revision.recorded}, and overruled {revision.overruled}")
}
```
```text
In the way: [exactly 600 at 1000, at most 650 at 1000]
Nothing changed, as entry 1 contradicts observation 3: at most 650 at 1000
Recorded [exactly 950 at 3000, exactly 680 at 1000], and overruled [at most 650 at 1000]
```

Either list may be empty, or in any order. A repeated withdrawal counts once, and a repeated entry makes two observations. A revision fails with the first `RevisionError` that applies, and then leaves the map as it was and uses no ids. Positions count from 0.

| Failure | What it means |
|-|-|
| `:not_current(withdrawal)` | This is the first withdrawal that isn't current. |
| `:entries_contradict(position, earlier)` | The entry at `position` is the first that contradicts an earlier one, and the one at `earlier` opposes it most strongly. |
| `:opposed(position, opposing)` | Under `:refuse` only. The entry at `position` is the first that's opposed by an observation that isn't being withdrawn, and of those, `opposing` opposes it most strongly. |

Otherwise it returns a `Revision`, whose `recorded` has the new observations, under consecutive ids in the order of the entries. Under `:overrule`, every other observation that opposes an entry is withdrawn too, and is listed in `overruled`, in order of key and then of age. An exact one goes whole, and none comes back by itself if the entry is later withdrawn.

## Undoing a mistake
Withdraw the mistake first, and then put back what it overruled, in any order. Each observation has its old id and its old place in the list, so those that you kept can be withdrawn again.

```stet
import local/rising { Entry, RisingMap }

fn main() {
  var cents = RisingMap<Int, Int>.new()
  _ = cents.record(500, :exactly, 420)
  kept = cents.record(1000, :exactly, 600)
  _ = cents.record(2000, :exactly, 900)

  // This should have been 680.
  typo = cents.revise([], [Entry { key: 1000, relation: :exactly, value: 6800 }], :overrule)
  Console.print("Overruled {typo.overruled}")
  _ = cents.put_back(kept) catch e { Console.print("Not yet, as {e}") }

  for mistake in typo.recorded { _ = cents.withdraw(mistake) }
  for seen in typo.overruled { _ = cents.put_back(seen) }
  Console.print("Back to {cents.observations()}")
  Console.print("Withdrawn: {cents.withdraw(kept)}")
}
```
```text
Overruled [exactly 600 at 1000, exactly 900 at 2000]
Not yet, as it contradicts observation 4: exactly 6800 at 1000
Back to [exactly 420 at 500, exactly 600 at 1000, exactly 900 at 2000]
Withdrawn: true
```

`overruled` leaves out the withdrawals that a revision was asked to make, so put those back too. Putting back uses no new id, and changes nothing unless it returns true. It fails with the first `PutBackError` that applies.

| Failure | What it means |
|-|-|
| `:unknown_id(id)` | The map has never given out this id. |
| `:id_in_use(id)` | A different current observation has this id. |
| `:opposed(opposing)` | It contradicts a current observation, and `opposing` opposes it most strongly. |

## What's proved
The prover has shown that the rules in this section hold for every input, for the types of key and value that are listed at its end.

Each call does what it says:
- A call that isn't given NaN returns, with no panic and no endless loop, unless it runs out of memory, stack or ids (see [Panics](#panics)).
- NaN never gets into a map, and a question whose key, value, target or candidates hold one is never answered, even if it's inside a tuple. Those calls panic, as does a revision with NaN in any entry. `has` and `withdraw` just return false.
- No two current observations contradict each other, or share an id. A new observation is refused only if a current one opposes it. One that opposes it most strongly is named, and nothing changes.
- Recording adds just that observation, and withdrawing removes just that one. `has`, `observations` and `size` agree on which are current, and the list is in order of key and then of age.
- Putting back returns false exactly when the observation is current. Otherwise it fails exactly when one of its three reasons applies, and gives the first, with the id or observation that its table describes. When it returns true it has added just that observation, and used no id. When it doesn't, nothing changes.
- A list of opponents has every current observation that opposes, and no other, once each, in order of key and then of age.
- A revision fails exactly when one of the three reasons applies, and gives the first, with the withdrawal, positions or observation that the table above describes. The map then has the same observations, down to the sign of a zero, and has used no ids.
- A revision that succeeds makes every withdrawal, and records every entry under consecutive ids. Under `:overrule` it also withdraws exactly the other observations that oppose an entry, and lists each once, in order. Nothing else comes or goes.
- Each bound is the strongest that any current observation sets at that key, so one that was redundant counts again when it's the strongest left.
- A bracket rules out exactly the keys that some current observation shows to fall short of the target, or to reach it.
- A key is proposed exactly when some candidate is in doubt. It's the middle one of those, or the smaller of two middle ones. Recording its exact value settles it, and all those on one side of it.
- The ids of withdrawn observations aren't kept. Ids are stored in blocks of 64, and a block is freed once none of its ids is in use.
- The tree that holds the observations stays balanced, and is never more than 113 levels deep.

The answers are never wrong:
- If the real values never fall and the observations are true, then the real values are within the bounds, no bracket is wrong, and no true observation is refused by `record`.
- An observation is accepted exactly when its list of opponents is empty.
- An exact value is accepted exactly when it's within its key's bounds, and a key is in doubt exactly when its bounds allow values on both sides of the target.
- Recording an observation and then withdrawing it leaves every bound and bracket as it was.
- Withdrawing an observation and putting it straight back always works, and leaves the same observations, bounds and brackets.

Overruling is safe. These two are proved for a revision with no withdrawals:
- True entries are always accepted, however wrong the map was, and they never overrule a true observation.
- It can be undone. Withdrawing its entries, and then putting back what it overruled in the order listed, leaves the observations that the map started with.

The answers couldn't be tighter. Here a *curve* has a value at every key of its type, never falls, and fits every current observation:
- For each value within a key's bounds, including the bounds themselves, some curve has that value there.
- For each key in a bracket, including `no_later_than`, some curve first reaches the target there. Without `no_later_than`, some curve never reaches it. These two leave out a target that's the least value of its type, such as `""`, which the map doesn't know that every key reaches.

These rules are proved for maps whose keys and values are both Int, both Text, both F64, both Moment or both `(Int, F64, Text)`, and for Int keys with Moment values. Where both are `List<Text>`, only the first group is proved, apart from its rule on proposals. Other types run the same generic code, but these proofs aren't made for them.

## What's only tested
- No other proposal has a better worst case. The tests list every curve of a small world.
- What was overruled can be put back in any order.
- An observation that's put back has your sign of a zero.
- NaN is refused inside a list.
- A failed revision doesn't change which of several equally strong opponents is named later, though it may leave the tree in another shape.
- A revision that needs too many ids fails, and doesn't panic, if one of the three reasons applies.
- Messages have the text that the examples show, and the examples run as shown (test/readme.sh).
- The calls are as fast as [Speed](#speed) says, including that they take logarithmic time. slow/withdrawing.sh times withdrawing against an earlier version.
- A map's memory is bounded by its current observations, and is as large as [Memory](#memory) says (tests/memory.tests and test/memory.sh).
- Programs can be released as [the last of the limits](#when-the-package-can-stop-your-release) says (test/importer.sh, test/unrelated_claim.sh, test/hard_types.sh and slow/importer_types.sh).

## Limits
### Keys and values
Keys and values can be of any type that has `<` and owns its data. Generic types bring two restrictions. A function that records in maps of different types can pass on the `Contradiction`, `RevisionError` or `PutBackError` of only one of them, and has to catch the others. And Stet won't print a whole `Bounds`, `Bracket` or `Revision` that holds a Text or a list, so print its fields.

### Panics
These are checked at run time, and each is a panic:
- You give NaN to `record`, `put_back`, `opponents`, `bounds`, `bracket`, `propose` or `is_in_doubt`, or in an entry to `revise`, even inside a tuple or a list. NaN has no place in the order, so check floats from outside first. An observation that you look for or withdraw may hold one, and then just isn't current.
- You record in a map that has already accepted 2^56 observations, or make a revision that would succeed but for going past that number.
- The program runs out of stack, in a call that recurses down a tree.

### Copying and saving
An observation is a plain value, and doesn't know which map it came from. So it works on a copy of its map, but it also withdraws another map's observation whose id, key, relation and value are all the same. Every map numbers its own from 1, and a copy carries on from its original's count. So keep track of which map each is from, and if you go back to an earlier copy, drop the observations that you recorded since.

Nor does the map know whether it once held the very observation that you put back. It takes one that was built by hand, or that came from another map, as long as the id has been given out and is free, and nothing opposes it. The original then can't be put back until that one is withdrawn.

A map can't be saved and loaded with its ids. You can save each observation's key, relation and value, and record them again in a new map. That restores the bounds, but may give them other ids, so withdraw the new observations and not those from before.

### Speed
Most calls take time that's logarithmic in the number of observations. `opponents` and `revise` take that long for each entry, withdrawal and observation returned. `propose` sorts its candidates, and `observations` copies everything.

These times are for a million Int observations (test/million.stet and test/big_revisions.stet).

| Job | Time |
|-|-|
| One logarithmic call, with keys in order | 0.2 to 0.8 microseconds |
| One logarithmic call, with shuffled keys | 2 to 4 microseconds |
| A small revision | Up to 3 microseconds |
| Overruling the whole million | 1 to 2 seconds |
| Putting them back in a shuffled order | 2 to 3 seconds |

Values are copied at each level of the tree, so a very long one slows the calls around it. One Text of a megabyte, as the highest value, took `record` from 1 microsecond to 300.

### Memory
A map's memory is bounded by its current observations, however many have been withdrawn. Withdrawals do leave gaps between the ids in use, which can cost up to 48 bytes more for each current observation. 200,000 Int observations take about 15 MB, or 24 MB if 63 others were recorded and withdrawn after each. More withdrawals than that add nothing.

### When the package can stop your release
A program that has nothing of its own to prove is released, whatever its keys and values are. Tests, `require`, `tested claim` and `claim never uses` don't count as something to prove.

Once it has any other `claim`, a `proved require`, a `prove` step or an `invariant`, even one that has nothing to do with the map, Stet proves some of this package's claims again for your keys and values. Those are the ones that keep a map sound, in the calls that you make, and any that your own claims rely on. That can take about a minute the first time. Your release stops exactly when the prover can't finish one of them, and the message then names a line in deps/. This is the price of letting your claims assume that any map they're given is sound.

With every call and an unrelated claim, the prover finishes for the types in slow/importer_types.sh. They include numbers, Texts, tuples and records as keys and values, and `[F64; 3]`, `List<F64>` and `List<List<Int>>` as keys. It doesn't finish for `[F64; 3]` as values, for `List<List<F64>>` as keys, or for a record that holds a list of itself. Other mixtures of lists, arrays and floats may go either way, and `stet prove --thorough` tells you.

If your release is stopped, do one of these:
- Use a tuple or a record in place of the array or list, such as `(F64, F64, F64)`.
- Move your proved code into a package of its own that doesn't use the map, and run `stet prove` there.
- Make each of your claims a `tested claim`, and remove the other lines that need a proof.

## Working on the package
Run `stet test` as you work. A change is ready when `stet prove --thorough` and `stet test --thorough --scripts` pass. Each kind of check has its own place.

| Place | What goes there | What runs it |
|-|-|-|
| Beside the code | Claims about one call or one type. Their terms and lemmas are in the specs.stet and lemmas.stet of rising/ and tree/. | `stet prove` |
| proved.stet and curves.stet | Laws that span several calls, and the types that everything is proved for. | `stet prove` |
| rising.tests, tree.tests and ids.tests | Each module's own tests, which can see its private names. | `stet test` |
| tests/ | Tests that use the package as an importer does, with a file for each topic or model. | `stet test` |
| test/ | Scripts for what only a built program shows, such as a release, memory or a million observations. | `stet test --scripts` |
| slow/ | Scripts that take minutes. | You do, from this folder, after changing a claim, a proof or `withdraw`. |
| bench/ | Programs that have to be measured in an optimized build. | A script in test/ |

The scripts that import the package share test/support/program.sh. A new call needs a line there, and a case in proved.stet's `Call`.

Some proof steps are only needed for an importer's types. `stet prove --prune` removes those unless a comment is directly above them, so run slow/importer_types.sh after it.
