#!/bin/sh
# Releases a program whose values the prover can't finish with, in two of the ways that README.md
# gives. slow/importer_types.sh tries the third, which is to use a tuple.
set -eu

package=$PWD
work=$(mktemp -d)
trap 'rm -rf "$work"' EXIT
mkdir "$work/program" "$work/halves"
cd "$work/program"
stet new . tool empty > /dev/null
stet add "$package" local/rising > /dev/null

half='
pub fn half(n: Size) -> Int {
  claim result <= n

  n / 2
}'

# Takes the module that has `half`.
expect_released() {
  cat > src/main.stet <<END
import local/rising { RisingMap }
import $1 { half }

fn main() {
  var map = RisingMap<Int, [F64; 3]>.new()
  _ = map.record(2, :exactly, [1.0, 2.0, 3.0])
  Console.print("{map.size} {half(10)}")
}
END
  stet release > release.txt 2>&1 || { cat release.txt >&2; exit 1; }
  [ "$(out/main)" = "1 5" ] || { echo "With $1, it printed: $(out/main)"; exit 1; }
}

echo "$half" | sed 's/claim/tested claim/' > src/halves.stet
expect_released ./halves
rm src/halves.stet

# In a package of its own, the claim is still proved.
cp "$package/package.stet" "$work/halves"
printf 'pub module\n%s\n' "$half" > "$work/halves/halves.stet"
(cd "$work/halves" && stet prove 2>&1 | grep -q '^Proved  *1 claim')
stet add "$work/halves" local/halves > /dev/null
expect_released local/halves
