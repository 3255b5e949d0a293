# Notes

## Open questions
- **Does "reached" mean "equaled"?** The map may jump past a target, so a target is taken to be reached at the first key whose value is at least the target.
- **Which key is best to measure?** The spec doesn't say what "narrow" is measured in, and keys have an order but no distances. So the proposal is the key that leaves the fewest of the caller's candidates in doubt, in the worst case.
- **Do a type's own limits count as knowledge?** They don't here. With no observation to say so, the map doesn't report that a `u8` is at least 0, or that no Int lies between 4 and 5. So it proposes keys to measure even for a target that every value reaches, such as `false`.
- **Should a map refuse another map's observation?** It does unless the id, key, relation and value all match a current one, which is then withdrawn. The same goes for a copy: after going back to an earlier one, an observation from the abandoned map can withdraw an equal one that's recorded later. To tell maps apart, `new` would need a name from its caller or a random number, and to tell copies apart, `record` would. The spec asks for neither.

## Rules that must always hold
1. The bounds that I'm given for a key are never wrong, and are the tightest that my current observations justify.
2. My observations never contradict each other. One that would is refused and changes nothing, and I'm told of a current one that it really opposes.
3. An observation that fits with the others is never refused.
4. Withdrawing an observation takes away that one alone. Those that it had made redundant count again.
5. The key at which a target is first reached is inside the bracket that I'm given, and my observations justify no narrower one.
6. I'm never sent to measure a key that can't narrow the bracket, and I'm always given one if any of my candidates can. Measuring it settles at least half of those in doubt.
7. A call that I give no NaN always returns, until the map has accepted 2^56 observations. A NaN is never recorded, and never gets a bound, a bracket or a proposal.
8. Whatever my keys and values are, the package's proofs don't stop my release, unless a claim of mine relies on them.

## Other rules
- When several observations oppose a new one equally strongly, any of them may be named, but the same calls always name the same one.
- Of two middle candidates, the smaller is proposed.
