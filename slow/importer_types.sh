#!/bin/sh
# Proves a program that makes every call and has one unrelated claim, for each shape of key and
# value that README.md says is released. Run it from the project's top. It takes some minutes.
set -eu

package=$PWD
program=$(mktemp -d)
trap 'rm -rf "$program"' EXIT
cd "$program"
stet new . tool empty > /dev/null
stet add "$package" local/rising > /dev/null

status=0

# Takes the types of the key and the value, and an example of each.
check() {
  cat > src/main.stet <<END
import local/rising { Entry, RisingMap }

pub data Version { major: Int, weight: F64, tags: List<Text> }
Version is Ordered

fn main() {
  use_every_call<$1>($2)
  Console.print("{half(10)}")
}

fn half(n: Size) -> Int {
  claim result <= n

  n / 2
}

fn use_every_call<K: Ordered + Copy + Owned, V: Ordered + Copy + Owned>(key: K, value: V) {
  var map = RisingMap<K, V>.new()
  seen = map.record(key, :exactly, value) catch e { e.opposing }
  _ = map.has(seen)
  _ = map.bounds(key)
  _ = map.bracket(value).is_in_doubt(key)
  _ = map.propose(value, [key])
  _ = map.observations()
  _ = map.opponents(key, :exactly, value)
  _ = map.revise([seen], [Entry { key, relation: :exactly, value }], :overrule) catch _ {}
  _ = map.withdraw(seen)
  _ = map.put_back(seen) catch _ { false }
}
END
  if stet prove --thorough > proof.txt 2>&1; then
    echo "$1: ok"
  else
    echo "$1: $(grep '^prove:' proof.txt | tail -n 1)"
    status=1
  fi
}

version='Version { major: 1, weight: 1.0, tags: ["rc"] }'

check 'Int, Moment' '1, Moment.epoch()'
check 'F64, F64' '1.0, 7.0'
check 'Text, Text' '"a", "b"'
check '(Int, F64, Text), (Int, F64, Text)' '(1, 1.0, "a"), (7, 7.0, "b")'
check 'List<Text>, List<Text>' '["a"], ["b"]'
check '(F64, F64, F64), (F64, F64, F64)' '(1.0, 2.0, 3.0), (1.0, 2.0, 3.0)'
check 'Version, Version' "$version, $version"
check '[u8; 16], List<Int>' '[1; 16], [1]'
check '[Int; 3], [Int; 3]' '[1, 2, 3], [1, 2, 3]'
check '[F64; 3], Int' '[1.0, 2.0, 3.0], 7'
check '[F64; 2], F64' '[1.0, 2.0], 7.0'
check 'List<F64>, Int' '[1.0], 7'
check 'List<F64>, List<F64>' '[1.0], [7.0]'
check 'List<(F64, Text)>, (F32, List<Int>)' '[(1.0, "a")], (7.0, [7])'
check 'List<List<Int>>, Int' '[[1]], 7'
check 'List<List<Text>>, Text' '[["a"]], "b"'
check 'Int, List<List<Int>>' '1, [[7]]'
exit $status
