#!/bin/sh
# Takes a town of SIDE by SIDE parcels through each command.
set -eu
side=${SIDE:-100}
count=$((side * side))

mkdir town
awk -v side="$side" '
  function corner(x, y) { printf "corner c%d-%d %d %d\n", x, y, 500000 + 20 * x, 6000000 + 30 * y > file }
  BEGIN {
    for (x = 0; x < side; x++) for (y = 0; y < side; y++) {
      file = "town/lot" x "-" y ".parcel"
      print "owner Holder " x > file
      corner(x, y); corner(x + 1, y); corner(x + 1, y + 1); corner(x, y + 1)
      close(file)
    }
  }'

"$PROGRAM" init
"$PROGRAM" commit town -m import
test "$("$PROGRAM" checkout ann --neighbors lot1-1)" = "checked out 9 parcels at change 1"
sed -i 's/c1-1 500020/c1-1 500021/' ann/*.parcel
"$PROGRAM" status ann > /dev/null
test "$("$PROGRAM" commit ann -m fence)" = "saved change 2"

"$PROGRAM" report | tail -n 1 | grep -q " $((count * 600)).00\$"
"$PROGRAM" report --at 1 | tail -n 1 | grep -q " $((count * 600)).00\$"
test "$("$PROGRAM" plot | grep -c '<polygon')" = "$count"
test "$("$PROGRAM" run sh -c 'ls "$PARCELS_SNAPSHOT"' | wc -l)" = "$count"
test "$("$PROGRAM" log | grep -c ' lot')" = $((count + 4))
test "$("$PROGRAM" show 1 | grep -c '^adds')" = "$count"
test "$("$PROGRAM" checkout bob --all | tr -d ,)" = "checked out $count parcels at change 2"
"$PROGRAM" verify

# A second copy of some streets is refused, with each parcel's twin named.
mkdir twins
awk 'FNR == 1 { close(file); file = FILENAME; sub(/^bob./, "twins/twin-", file) } { print > file }' bob/lot1*.parcel
code=0
"$PROGRAM" commit twins -m again 2> err || code=$?
test "$code" = 1
test "$(grep -c '^  \(lot[0-9-]*\) and twin-\1 overlap$' err)" = "$(ls twins | wc -l)"
test "$(grep -c overlap err)" = "$(ls twins | wc -l)"

# Undoing the fence move, and then the whole import and its undo, leaves the town as it was written.
test "$("$PROGRAM" undo 2 -m wrong)" = "saved change 3"
test "$("$PROGRAM" undo 1 -m clear)" = "saved change 4"
test -z "$(ls office/parcels)"
test "$("$PROGRAM" undo 4 -m restore)" = "saved change 5"
diff -r -x '.*' town office/parcels
