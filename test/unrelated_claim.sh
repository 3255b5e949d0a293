#!/bin/sh
# Releases programs whose only claim has nothing to do with the map. Any claim makes a release prove
# the claims on the package's types again, for the program's own keys and values.
set -eu
. test/support/program.sh

array_keys='var map = RisingMap<[F64; 3], Int>.new()
  _ = map.record([1.0, 2.0, 3.0], :exactly, 2)'

write_program "$array_keys" "$half"
expect_released "arrays of floats"

echo "$half" > src/halves.stet
write_program "$array_keys" 'import ./halves { half }'
expect_released "the claim in another module"
rm src/halves.stet

list_keys='var map = RisingMap<List<F64>, Int>.new()
  _ = map.revise([], [rising.Entry { key: [1.0, 2.0, 3.0], relation: :exactly, value: 2 }], :overrule)'

write_program "$list_keys" "$half"
expect_released "lists of floats"

write_program 'map = use_every_call<List<List<Int>>, Int>([[1]], 7)' "$half" "$use_every_call"
expect_released "lists of lists"
