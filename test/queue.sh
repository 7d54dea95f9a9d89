#!/bin/sh
# Commits wait their turn among three loops of reports, on an office of COUNT parcels. Then a waiter
# is suspended, and another is killed.
set -eu
count=${COUNT:-5000}

"$PROGRAM" init
mkdir town
awk -v count="$count" -v folder=town -f "$(dirname "$0")/lots.awk"
"$PROGRAM" commit town -m import
"$PROGRAM" checkout ann lot0

jobs=""
trap 'touch stop; wait' EXIT
: > finished
for loop in 1 2 3; do
  while [ ! -e stop ]; do "$PROGRAM" report > "report$loop"; tail -n 1 "report$loop" >> finished; done &
  jobs="$jobs $!"
done

# Only the reports that got in ahead of a commit are counted, which are those of the change before.
for change in 2 3 4 5 6 7; do
  sleep 0.3
  echo "# $change" >> ann/lot0.parcel
  earlier=$(wc -l < finished)
  test "$("$PROGRAM" commit ann -m note)" = "saved change $change"
  ahead=$(tail -n "+$((earlier + 1))" finished | grep -vc "change $change " || true)
  echo "$ahead reports finished ahead of change $change"
  test "$ahead" -le 10
done

touch stop
for job in $jobs; do wait "$job"; done

exec 9< office
flock 9
"$PROGRAM" report > /dev/null 9<&- &
killed=$!
"$PROGRAM" report > suspended 9<&- &
suspended=$!
trap 'kill -CONT "$suspended" 2> /dev/null || true' EXIT
sleep 1
kill -KILL "$killed"
kill -STOP "$suspended"
exec 9<&-

echo "# last" >> ann/lot0.parcel
test "$(timeout 60 "$PROGRAM" commit ann -m note)" = "saved change 8"
kill -CONT "$suspended"
wait "$suspended"
grep -q 'total at change 8' suspended
