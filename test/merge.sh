#!/bin/sh
# Merges a tenth of an office of COUNT parcels, and then an outline of 20,000 corners.
set -eu
count=${COUNT:-10000}

"$PROGRAM" init
mkdir ann
awk -v count="$count" -v folder=ann -f "$(dirname "$0")/lots.awk"
"$PROGRAM" commit ann -m import
"$PROGRAM" checkout bob --all
sed -i 's/Ada/Cy/' ann/*0.parcel
"$PROGRAM" commit ann -m sales
sed -i 's/ 7$/ 8/' bob/*0.parcel
chmod 640 bob/lot0.parcel

"$PROGRAM" merge bob > out
test "$(grep -c '^merged lot' out)" = $((count / 10))
test "$(stat -c %a bob/lot0.parcel)" = 640
test "$("$PROGRAM" merge bob)" = "up to date at change 2"
test "$("$PROGRAM" commit bob -m resurvey)" = "saved change 3"
test "$("$PROGRAM" report | grep -c ' Cy  *3  *20.00$')" = $((count / 10))

# Prints a road with a comment above each corner. In every four sides, it has a bend in those that
# $1 lists.
road() {
  awk -v bent="$1" 'BEGIN {
    print "owner County"
    for (i = 0; i < 19998; i++) {
      printf "# Iron pin\ncorner r%d %d 100\n", i, 2 * i
      if (index(bent, i % 4)) printf "# Bend %d\ncorner m%d %d 101\n", i, i, 2 * i + 1
    }
    print "corner end 40000 50\ncorner start 0 50"
  }'
}

export PARCELS_OFFICE=county
"$PROGRAM" init
mkdir cy
road none > cy/road.parcel
"$PROGRAM" commit cy -m road
"$PROGRAM" checkout di road
road 0,1 > cy/road.parcel
"$PROGRAM" commit cy -m bends
road 1,2 > di/road.parcel
"$PROGRAM" merge di
road 0,1,2 | cmp - di/road.parcel
