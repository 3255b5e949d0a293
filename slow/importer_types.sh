#!/bin/sh
# Proves a program that makes every call and has one unrelated claim, for each shape of key and
# value that README.md says is released. Run it from the project's top. It takes some minutes.
set -eu
. test/support/program.sh

records='
pub data Version { major: Int, weight: F64, tags: List<Text> }
Version is Ordered

pub data Point { x: F64, y: F64 }
Point is Ordered'
version='Version { major: 1, weight: 1.0, tags: ["rc"] }'
point='Point { x: 1.0, y: 1.0 }'

status=0

# Takes the types of the key and the value, and an example of each.
check() {
  write_program "map = use_every_call<$1>($2)" "$records" "$half" "$use_every_call"
  if stet prove --thorough > proof.txt 2>&1; then
    echo "$1: ok"
  else
    echo "$1: $(grep '^prove:' proof.txt | tail -n 1)"
    status=1
  fi
}

check 'Int, Moment' '1, Moment.epoch()'
check 'F64, F64' '1.0, 7.0'
check 'Text, Text' '"a", "b"'
check '(Int, F64, Text), (Int, F64, Text)' '(1, 1.0, "a"), (7, 7.0, "b")'
check 'List<Text>, List<Text>' '["a"], ["b"]'
check '(F64, F64, F64), (F64, F64, F64)' '(1.0, 2.0, 3.0), (1.0, 2.0, 3.0)'
check 'Version, Version' "$version, $version"
check '[u8; 16], List<Int>' '[1; 16], [1]'
check '[Int; 3], [Int; 3]' '[1, 2, 3], [1, 2, 3]'
check '[F64; 3], Int' '[1.0, 2.0, 3.0], 7'
check '[F64; 2], F64' '[1.0, 2.0], 7.0'
check 'List<F64>, Int' '[1.0], 7'
check 'List<F64>, List<F64>' '[1.0], [7.0]'
check 'List<(F64, Text)>, (F32, List<Int>)' '[(1.0, "a")], (7.0, [7])'
check 'List<List<Int>>, Int' '[[1]], 7'
check 'List<List<Text>>, Text' '[["a"]], "b"'
check 'Int, List<List<Int>>' '1, [[7]]'
check 'List<List<Int>>, List<List<Int>>' '[[1]], [[7]]'
check 'Point, List<Point>' "$point, [$point]"
exit $status
