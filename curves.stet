// Proves that no bound could be tighter and no bracket narrower. For each answer that they leave
// open, it builds a whole curve that gives that answer, and that could be the real one.

part of proved

// A curve that stays as near as the bounds allow to `low` before the key `step`, and to `high` from
// there on.
type Curve<K: Ordered + Copy + Owned, V: Ordered + Copy + Owned> {
  known: RisingMap<K, V>,
  low: V,
  step: K,
  high: V,
}

spec fn Curve.at(self, key: K) -> V {
  wanted = if key < @step { @low } else { @high }
  if key != key { return wanted }
  bounds = @known.bounds(key)
  if bounds.lower is some(lower) and wanted < lower { return lower }
  if bounds.upper is some(upper) and wanted > upper { return upper }
  wanted
}

// Over all the keys of its type, it never falls, and every current observation is true of it.
spec fn Curve.could_be_real(self) -> Bool {
  (every a: K {
    every b: K {
      if a == a and b == b and a <= b { @at(a) <= @at(b) }
    }
  })
    and every seen: Observation<K, V> {
      if @known.has(seen) { is_true_of(seen, @at(seen.key)) }
    }
}

// Any value within a key's bounds could be the real one, including the bounds themselves.
proof fn no_bounds_are_tighter<K: Ordered + Copy + Owned, V: Ordered + Copy + Owned>(
  known: RisingMap<K, V>,
  key: K,
  value: V,
) {
  require key == key, value == value, allows(known.bounds(key), value)

  spec curve = Curve { known, low: value, step: key, high: value }
  claim curve.could_be_real() and curve.at(key) == value

  curve_could_be_real(curve)
}

// Any key inside a bracket could be the first to reach the target, including the bracket's end.
// This needs some value to be `less` than the target, since a type's own limits aren't knowledge.
proof fn no_bracket_is_narrower<K: Ordered + Copy + Owned, V: Ordered + Copy + Owned>(
  known: RisingMap<K, V>,
  target: V,
  less: V,
  first: K,
) {
  require target == target, less == less, first == first, less < target
  require if known.bracket(target).after is some(short) { short < first }
  require if known.bracket(target).no_later_than is some(reached) { first <= reached }

  spec curve = Curve { known, low: less, step: first, high: target }
  claim curve.could_be_real()
  claim every key: K {
    if key == key { (curve.at(key) >= target) == (key >= first) }
  }

  curve_could_be_real(curve)
}

// If a bracket has no end, it could be that the target is never reached.
proof fn an_open_bracket_may_never_close<K: Ordered + Copy + Owned, V: Ordered + Copy + Owned>(
  known: RisingMap<K, V>,
  target: V,
  less: V,
  step: K,
) {
  require target == target, less == less, step == step, less < target
  require known.bracket(target).no_later_than is none

  spec curve = Curve { known, low: less, step, high: less }
  claim curve.could_be_real()
  claim every key: K {
    if key == key { curve.at(key) < target }
  }

  curve_could_be_real(curve)
}

proof fn curve_could_be_real<K: Ordered + Copy + Owned, V: Ordered + Copy + Owned>(
  curve: Curve<K, V>,
) {
  require curve.low == curve.low,
    curve.high == curve.high,
    curve.step == curve.step,
    curve.low <= curve.high
  claim curve.could_be_real()

  prove every a: K {
    every b: K {
      if a == a and b == b and a <= b { curve.at(a) <= curve.at(b) }
    }
  } by {
    bounds_never_cross_or_fall(curve.known, a, b)
    bounds_never_cross_or_fall(curve.known, a, a)
    bounds_never_cross_or_fall(curve.known, b, b)
  }
}
