#!/bin/sh
# Sends output to a full disk.
set -eu

meets_full_disk() {
  code=0
  "$PROGRAM" "$@" > /dev/full 2> err || code=$?
  test "$code" = 3 || { echo "exit $code from: $*"; exit 1; }
  grep -q 'the disk is full' err
}

"$PROGRAM" init
mkdir ann
printf 'owner Ada\ncorner a 0 0\ncorner b 10 0\ncorner c 0 10\n' > ann/west.parcel
meets_full_disk commit ann -m import
grep -q 'change 1 is saved' err
test ! -e ann/.commit.json
test "$("$PROGRAM" status ann)" = "nothing to commit"
