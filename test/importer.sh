#!/bin/sh
# Adds the package to a new program, as a user would. Generic code is proved again for a user's
# types, so only this shows whether they can ship it.
set -eu

package=$PWD
program=$(mktemp -d)
trap 'rm -rf "$program"' EXIT
cd "$program"
stet new . tool empty > /dev/null
stet add "$package" local/rising > /dev/null

# A program whose keys hold a list can be proved, as its release requires.
cat > src/main.stet <<'END'
import local/rising { RisingMap }

data Version { major: Int, minor: Int, patch: Int, tags: List<Text> }
Version is Ordered

fn main() {
  var schemas = RisingMap<Version, Int>.new()
  _ = schemas.record(Version { major: 1, minor: 0, patch: 0, tags: ["rc"] }, :exactly, 7)
}
END
stet prove --thorough
