# What the scripts that import the package have in common. Source it from the project's top. It
# makes an empty program, adds the package to it as a user would, and leaves you in its folder.

package=$PWD
work=$(mktemp -d)
trap 'rm -rf "$work"' EXIT
mkdir "$work/program"
cd "$work/program"
stet new . tool empty > /dev/null
stet add "$package" local/rising > /dev/null

# A function whose claim has nothing to do with the map.
half='
pub fn half(n: Size) -> Int {
  claim result <= n

  n / 2
}'

# Makes every call, and returns a map with one observation. A new call needs a line here.
use_every_call='
fn use_every_call<K: Ordered + Copy + Owned, V: Ordered + Copy + Owned>(
  key: K,
  value: V,
) -> RisingMap<K, V> {
  var map = RisingMap<K, V>.new()
  seen = map.record(key, :exactly, value)
  _ = map.has(seen)
  _ = map.bounds(key)
  _ = map.bracket(value).is_in_doubt(key)
  _ = map.propose(value, [key])
  _ = map.observations()
  _ = map.opponents(key, :exactly, value)
  _ = map.withdraw(seen)
  _ = map.put_back(seen)
  _ = map.revise([seen], [rising.Entry { key, relation: :exactly, value }], :overrule)
  map
}'

# Writes a program that prints the size of `map`, and half of 10. The first argument is the code
# that makes `map`. The others go above main, and one of them has to declare or import `half`.
write_program() {
  make_map=$1
  shift
  {
    echo 'import local/rising { RisingMap }'
    printf '%s\n' "$@" '' 'fn main() {' "  $make_map" '  Console.print("{map.size} {half(10)}")' '}'
  } > src/main.stet
}

# Releases that program, and expects its map to have one observation. Takes a name for the case.
expect_released() {
  stet release > release.txt 2>&1 || { echo "With $1:" >&2; cat release.txt >&2; exit 1; }
  printed=$(out/main)
  [ "$printed" = "1 5" ] || { echo "With $1, it printed: $printed" >&2; exit 1; }
}
