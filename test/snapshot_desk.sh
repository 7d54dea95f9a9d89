#!/bin/sh
# A snapshot that's being read can't be a desk, for its own office or another.
set -eu

"$PROGRAM" init
"$PROGRAM" --office other init
mkdir ann
printf 'owner Ada\ncorner a 0 0\ncorner b 10 0\ncorner c 0 10\n' > ann/west.parcel
"$PROGRAM" commit ann -m import

# Runs a shell command inside `run`, where it has to be turned down without waiting.
is_turned_down() {
  code=0
  "$PROGRAM" run timeout 20 sh -ec "$1" 2> err || code=$?
  test "$code" = 2 || { echo "exit $code from: $1"; exit 1; }
  grep -qx "parcels: a desk has to be outside the office's folder" err
}

is_turned_down '"$PROGRAM" --office other commit "$PARCELS_SNAPSHOT" -m copy'
