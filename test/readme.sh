#!/bin/sh
# Runs each example in README.md, and expects it to print the lines that are shown below it.
set -eu
. test/support/program.sh

# Prints the nth block of README.md that's in a language.
block() {
  awk -v language="$1" -v n="$2" '
    /^```/ { is_wanted = $0 == "```" language && ++seen == n; next }
    is_wanted
  ' "$package/README.md"
}

count=$(grep -c '^```stet$' "$package/README.md")
for n in $(seq "$count"); do
  block stet "$n" > src/main.stet
  stet run src/main.stet > printed.txt
  block text "$n" | diff - printed.txt
done
