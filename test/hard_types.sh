#!/bin/sh
# Releases a program whose values the prover can't finish with, in two of the ways that README.md
# gives. slow/importer_types.sh tries the third, which is to use a tuple.
set -eu
. test/support/program.sh

array_values='var map = RisingMap<Int, [F64; 3]>.new()
  _ = map.record(2, :exactly, [1.0, 2.0, 3.0])'

echo "$half" | sed 's/claim/tested claim/' > src/halves.stet
write_program "$array_values" 'import ./halves { half }'
expect_released "a tested claim"
rm src/halves.stet

# In a package of its own, the claim is still proved.
mkdir "$work/halves"
cp "$package/package.stet" "$work/halves"
printf 'pub module\n%s\n' "$half" > "$work/halves/halves.stet"
(cd "$work/halves" && stet prove 2>&1 | grep -q '^Proved  *1 claim')
stet add "$work/halves" local/halves > /dev/null
write_program "$array_values" 'import local/halves { half }'
expect_released "the claim in another package"
