#!/bin/sh
# Releases programs whose only claim has nothing to do with the map. Any claim makes a release prove
# the claims on the package's types again, for the program's own keys and values.
set -eu

package=$PWD
program=$(mktemp -d)
trap 'rm -rf "$program"' EXIT
cd "$program"
stet new . tool empty > /dev/null
stet add "$package" local/rising > /dev/null

half='
pub fn half(n: Size) -> Int {
  claim result <= n

  n / 2
}'

expect_released() {
  stet release > release.txt 2>&1 || { cat release.txt >&2; exit 1; }
  printed=$(out/main | paste -s -d " ")
  [ "$printed" = "1 5" ] || { echo "With $1, it printed: $printed"; exit 1; }
}

cat > src/main.stet <<END
import local/rising { RisingMap }

fn main() {
  var map = RisingMap<[F64; 3], Int>.new()
  _ = map.record([1.0, 2.0, 3.0], :exactly, 2)
  Console.print("{map.size}")
  Console.print("{half(10)}")
}
$half
END
expect_released "arrays of floats"

echo "$half" > src/halves.stet
cat > src/main.stet <<END
import local/rising { RisingMap }
import ./halves { half }

fn main() {
  var map = RisingMap<[F64; 3], Int>.new()
  _ = map.record([1.0, 2.0, 3.0], :exactly, 2)
  Console.print("{map.size}")
  Console.print("{half(10)}")
}
END
expect_released "the claim in another module"
rm src/halves.stet

cat > src/main.stet <<END
import local/rising { Entry, RisingMap }

fn main() {
  var map = RisingMap<List<F64>, Int>.new()
  _ = map.revise([], [Entry { key: [1.0, 2.0, 3.0], relation: :exactly, value: 2 }], :overrule)
  Console.print("{map.size}")
  Console.print("{half(10)}")
}
$half
END
expect_released "lists of floats"

cat > src/main.stet <<END
import local/rising { Entry, RisingMap }

fn main() {
  var map = RisingMap<List<List<Int>>, Int>.new()
  key: List<List<Int>> = [[1]]
  seen = map.record(key, :exactly, 7)
  _ = map.has(seen)
  _ = map.bounds(key)
  _ = map.bracket(7).is_in_doubt(key)
  _ = map.propose(7, [key])
  _ = map.observations()
  _ = map.opponents(key, :exactly, 7)
  _ = map.withdraw(seen)
  _ = map.put_back(seen)
  _ = map.revise([seen], [Entry { key, relation: :exactly, value: 7 }], :overrule)
  Console.print("{map.size}")
  Console.print("{half(10)}")
}
$half
END
expect_released "lists of lists"
