# Notes

## Open questions
None.

## Rules that must always hold
1. The bounds that I'm given for a key are never wrong, and are the tightest that my current observations justify.
2. The key at which a target is first reached is inside the bracket that I'm given, and my observations justify no narrower one.
3. I'm never sent to measure a key that can't narrow the bracket, and I'm always given one if any of my candidates can. Measuring it settles at least half of those in doubt.
4. My current observations never contradict each other, and never share an id.
5. An observation is refused only if a current one really opposes it, and I'm told which, or if I put it back under an id that was never given out or is in use.
6. A change happens whole or not at all. If recording, revising or putting back fails, or putting back returns false, the map is exactly as it was, and has used no ids.
7. A list of opponents has every current observation that opposes, and no other. Overruling withdraws exactly the opponents of its entries, and I'm told of every one.
8. Withdrawing an observation takes away that one alone, and those that it had made redundant count again. Putting one back adds that one alone, and uses no new id. Doing one straight after the other leaves the same observations, bounds and brackets.
9. A call that I give no NaN always returns, unless it needs more ids than remain of the map's 2^56. A NaN is never recorded or put back, and never gets a bound, a bracket, a proposal or a list of opponents.
10. A map's memory is bounded by its current observations, however many have been withdrawn.
11. The package's proofs don't stop my release unless a claim of mine relies on them, with one limit. If my program has anything of its own to prove, then the package's claims on its types are proved again for my keys and values, and my release stops if the prover can't finish that. README.md lists types for which it can and can't, and what I can do about it.

## Other rules
- A type's own limits aren't knowledge. With no observation to say so, the map doesn't report that a `u8` is at least 0, or that no Int lies between 4 and 5, and it proposes keys even for a target that every value reaches.
- When several observations or earlier entries oppose a new one equally strongly, any of them may be named, but the same calls always name the same one.
- NaN in an entry, or in an observation that's being put back, panics before any reason to fail is looked for.
- A revision that fails may take as long as one that succeeds.
- Putting back works in a map that has run out of ids.
- Withdrawing may take a third longer than it did at a90ccdd, or half as long again if the keys were recorded in a shuffled order and only one in 64 was kept.
