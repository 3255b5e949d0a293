# Notes

## Open questions
- May withdrawing take 1.1 to 1.5 times as long as at a90ccdd in a large map that recorded its keys in a shuffled order, and kept only one in 64? Every other history that was tried keeps within the 4/3 that's allowed. In this one each id has a block to itself, which has to be fetched from far away in memory. slow/withdrawing.sh leaves it out.

## Rules that must always hold
1. The bounds that I'm given for a key are never wrong, and are the tightest that my current observations justify.
2. My observations never contradict each other. One that would, whether it's new or being put back, is refused and changes nothing. Unless its id is refused first, I'm told of a current one that it really opposes.
3. An observation that fits with the others is never refused, unless I put it back under an id that was never given out, or that another current one has.
4. Withdrawing an observation takes away that one alone. Those that it had made redundant count again.
5. The key at which a target is first reached is inside the bracket that I'm given, and my observations justify no narrower one.
6. I'm never sent to measure a key that can't narrow the bracket, and I'm always given one if any of my candidates can. Measuring it settles at least half of those in doubt.
7. A call that I give no NaN always returns, unless it needs more ids than remain of the map's 2^56. A NaN is never recorded or put back, and never gets a bound, a bracket, a proposal or a list of opponents.
8. The package's proofs don't stop my release unless a claim of mine relies on them, with one limit. If my program has anything of its own to prove, then the package's claims on its types are proved again for my keys and values, and my release stops if the prover can't finish that. README.md lists types for which it can and can't. I can then use other types, move my proved code into a package of its own, or make my claims `tested`.
9. A revision happens whole or not at all. After a failure the map is exactly as it was, and has used no ids.
10. Overruling withdraws exactly the observations that oppose an entry, and I'm told of every one. Afterwards no two observations contradict each other.
11. A list of opponents has every current observation that opposes, and no other.
12. Withdrawing an observation and putting it straight back leaves the same observations, bounds and brackets.
13. Putting back adds that observation alone, uses no new id, and changes nothing unless it returns true.
14. No two current observations share an id.
15. A map's memory is bounded by its current observations, however many have been withdrawn.

## Other rules
- A target is reached at the first key whose value is at least the target.
- The proposal is the middle candidate in doubt. Of two middle candidates, it's the smaller.
- A type's own limits aren't knowledge. With no observation to say so, the map doesn't report that a `u8` is at least 0, or that no Int lies between 4 and 5, and it proposes keys even for a target that every value reaches.
- An observation is a plain value that doesn't know its map or copy. It's current wherever its id, key, relation and value all match.
- When several observations or earlier entries oppose a new one equally strongly, any of them may be named, but the same calls always name the same one.
- A revision fails for the first of these that applies: a withdrawal isn't current, the entries contradict each other, or, under *refuse*, an observation that stays opposes an entry.
- NaN in an entry panics before any of those is looked for. Running out of ids panics only if none of them applies.
- Opponents and revisions may take the logarithm of the map's size for each entry, withdrawal and observation returned, even when they fail.
- Putting back does the first of these that applies: it panics for NaN, returns false if the observation is current, or fails because the id was never given out, the id is in use, or a current observation opposes it.
- What's put back is the value that I pass, so it has my sign of a zero. If an equal one is current, that keeps its own.
- Putting back works in a map that has run out of ids.
