#!/bin/sh
# Measures memory in an optimized build. A .stet script would get a development build, in which a
# block of ids takes 80 bytes and not 48.
set -eu

if [ ! -r /proc/self/status ]; then
  echo "This system doesn't report a program's peak memory." > "$SKIP_FILE"
  exit 0
fi

work=$(mktemp -d)
trap 'rm -rf "$work"' EXIT
stet build bench/memory.stet -o "$work/memory" > /dev/null
"$work/memory"
