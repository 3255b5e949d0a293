#!/bin/sh
# Adds the package to a new program, as a user would. Generic code is proved again for a user's
# types, so only this shows whether they can ship it.
set -eu
. test/support/program.sh

# Proves the program, and says whether that took any of the package's claims.
proves_our_claims() {
  stet prove --thorough -v > proof.txt 2>&1 || { cat proof.txt >&2; exit 1; }
  grep '^deps/local.rising/.*: proved' proof.txt
}

# A program that claims nothing has none of our claims to prove, so no type can stop its release.
cat > src/main.stet <<END
import local/rising { RisingMap }

data Version { major: Int, minor: Int, patch: Int, tags: List<Text> }
Version is Ordered

fn main() {
  _ = use_every_call(Version { major: 1, minor: 0, patch: 0, tags: ["rc"] }, 7)
}
$use_every_call
END
if proves_our_claims; then
  echo "A program that claims nothing had to prove those claims."
  exit 1
fi

# A program can rest a claim of its own on ours, which are then proved for its types.
cat > src/main.stet <<'END'
import local/rising { Entry, Observation, RisingMap }

data Version { major: Int, minor: Int, patch: Int, tags: List<Text> }
Version is Ordered

fn main() {
  _ = pin(Version { major: 1, minor: 0, patch: 0, tags: ["rc"] }, 7)
  _ = pin<List<Text>, List<Text>>(["usr"], ["bin"])
  _ = pin(0.5, 1.5)
  var map = RisingMap<Version, Int>.new()
  _ = force(edit map, Version { major: 1, minor: 0, patch: 0, tags: ["rc"] }, 7)
  for seen in map.observations() { _ = bounce(edit map, seen) }
}

fn bounce(edit map: RisingMap<Version, Int>, seen: Observation<Version, Int>) -> Bool {
  claim result == (old map).has(seen)

  map.withdraw(seen) and (map.put_back(seen) catch _ { false })
}

fn force(edit map: RisingMap<Version, Int>, key: Version, value: Int) -> Bool {
  claim result

  _ = map.revise([], [Entry { key, relation: :exactly, value }], :overrule) catch _ { return false }
  true
}

fn pin<K: Ordered + Copy + Owned, V: Ordered + Copy + Owned>(key: K, value: V) -> RisingMap<K, V> {
  claim result.bounds(key).lower == value and result.bounds(key).upper == value

  var map = RisingMap<K, V>.new()
  _ = map.record(key, :exactly, value) catch _ {}
  map
}
END
if ! proves_our_claims > /dev/null; then
  echo "The report lists none of our claims, so the check above can't have seen them either."
  exit 1
fi
