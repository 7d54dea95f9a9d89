#!/bin/sh
# Runs README.md's examples in order, and compares what they print with what it shows.
set -eu

parcels() { "$PROGRAM" "$@"; }

sed -n 's/^    //p' "$(dirname "$0")/../README.md" > shown
grep -q '^\$ parcels merge' shown
sed -n 's/^\$ //p' shown | while read -r command; do
  printf '$ %s\n' "$command"
  eval "$command" 2>&1 < /dev/null || true
done > printed
diff shown printed
