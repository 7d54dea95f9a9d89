#!/bin/sh
# A snapshot that's being read can't be a desk, for its own office or another.
set -eu

"$PROGRAM" init
"$PROGRAM" --office other init
mkdir ann
printf 'owner Ada\ncorner a 0 0\ncorner b 10 0\ncorner c 0 10\n' > ann/west.parcel
"$PROGRAM" commit ann -m import

# Runs a shell command inside `run`, where it has to be turned down without waiting.
is_turned_down() {
  code=0
  "$PROGRAM" run timeout 20 sh -ec "$1" 2> err || code=$?
  test "$code" = 2 || { echo "exit $code from: $1"; exit 1; }
  grep -qx "parcels: ${2:-a desk has to be outside the office's folder}" err
}

for command in status checkout "commit -m copy"; do
  for office in office other; do
    engine="\"\$PROGRAM\" --office \"$PWD/$office\" $command"
    is_turned_down "$engine"' "$PARCELS_SNAPSHOT"'
    is_turned_down 'cd "$PARCELS_SNAPSHOT"; '"$engine ."
    is_turned_down 'ln -sfn "$PARCELS_SNAPSHOT" link; unset PARCELS_SNAPSHOT; '"$engine link/"

    # The inner run has a snapshot of its own, and is given the outer one's.
    is_turned_down '"$PROGRAM" --office other run '"$engine"' "$PARCELS_SNAPSHOT"'
  done
done

# Making an office locks its folder too.
is_turned_down '"$PROGRAM" --office "$PARCELS_SNAPSHOT" init' "a snapshot can't become an office"

# A copy of a snapshot is an ordinary desk, even under the same name.
mkdir -p kept/snapshots
"$PROGRAM" run sh -ec '
  cp -R "$PARCELS_SNAPSHOT" kept/snapshots
  test "$("$PROGRAM" --office other commit kept/snapshots/* -m copy)" = "saved change 1"'
