#!/bin/sh
# Takes the built program through a surveyor's day, on a real disk.
set -eu

"$PROGRAM" init
mkdir ann
printf 'owner Ada\ncorner a 0 0\ncorner b 10 0\ncorner c 0 10\n' > ann/west.parcel
printf 'owner Bo\ncorner b 10 0\ncorner d 10 10\ncorner c 0 10\n' > ann/east.parcel
test "$("$PROGRAM" commit ann -m import)" = "saved change 1"

"$PROGRAM" checkout bob --neighbors west
sed -i 's/c 0 10/c 0 12/' bob/west.parcel
code=0
"$PROGRAM" commit bob -m half 2> err || code=$?
test "$code" = 1
grep -q 'east has c at 0.000 10.000' err

sed -i 's/c 0 10/c 0 12/' bob/east.parcel
test "$("$PROGRAM" commit bob -m fence)" = "saved change 2"
cmp bob/east.parcel office/parcels/east.parcel
cmp bob/west.parcel office/parcels/west.parcel
