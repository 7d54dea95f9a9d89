#!/bin/sh
# Kills a real commit just after it takes effect, and runs it again once a colleague has undone it.
set -eu

"$PROGRAM" init
mkdir ann
printf 'owner Ada\ncorner a 0 0\ncorner b 10 0\ncorner c 0 10\n' > ann/west.parcel
"$PROGRAM" commit ann -m import

sed -i 's/Ada/Cy/' ann/west.parcel
mkfifo paused
"$PROGRAM" --pause-after 6 commit ann -m sale > paused &
read -r step < paused
kill -9 $!
wait $! || true
test "$step" = "installing west"

"$PROGRAM" checkout bob west
sed -i 's/Cy/Ada/' bob/west.parcel
test "$("$PROGRAM" commit bob -m undo)" = "saved change 3"

"$PROGRAM" commit ann -m sale > out
grep '^nothing to commit' out
cmp bob/west.parcel office/parcels/west.parcel

# She can still make the sale again on purpose.
"$PROGRAM" checkout ann
sed -i 's/Ada/Cy/' ann/west.parcel
test "$("$PROGRAM" commit ann -m sale)" = "saved change 4"
