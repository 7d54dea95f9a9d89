#!/bin/sh
# Takes the built program through a surveyor's day, on a real disk.
set -eu

"$PROGRAM" init
mkdir ann
printf 'owner Ada\ncorner a 0 0\ncorner b 10 0\ncorner c 0 10\n' > ann/west.parcel
printf 'owner Bo\ncorner b 10 0\ncorner d 10 10\ncorner c 0 10\n' > ann/east.parcel
test "$("$PROGRAM" commit ann -m import)" = "saved change 1"

"$PROGRAM" checkout bob --neighbors west
sed -i 's/c 0 10/c 0 12/' bob/west.parcel
code=0
"$PROGRAM" commit bob -m half 2> err || code=$?
test "$code" = 1
grep -q 'east has c at 0.000 10.000' err

sed -i 's/c 0 10/c 0 12/' bob/east.parcel
test "$("$PROGRAM" commit bob -m fence)" = "saved change 2"
cmp bob/east.parcel office/parcels/east.parcel
cmp bob/west.parcel office/parcels/west.parcel

# A program's snapshot holds still across a commit that's made while it runs.
sed -i 's/c 0 12/c 0 14/' bob/*.parcel
"$PROGRAM" run sh -ec '
  "$PROGRAM" commit bob -m again
  test "$PARCELS_CHANGE" = 2
  cd "$PARCELS_SNAPSHOT"
  test "$(cat *.parcel | grep -c "c 0 12")" = 2'
test -z "$(ls office/snapshots)"
"$PROGRAM" run --at 1 sh -c 'cmp "$PARCELS_SNAPSHOT/west.parcel" ann/west.parcel'
"$PROGRAM" run sh -c 'test "$PARCELS_SNAPSHOT/west.parcel" -ef office/parcels/west.parcel'

# Its input, other descriptors and exit code are passed through.
code=0
echo 7 | "$PROGRAM" run sh -c 'read code; exit "$code"' || code=$?
test "$code" = 7
"$PROGRAM" run sh -c 'echo passed >&5' 5> other
test "$(cat other)" = passed

# A process that it leaves behind keeps the snapshot, even if the engine is killed.
mkfifo go done
"$PROGRAM" run sh -c '
  (read line < go; ls "$PARCELS_SNAPSHOT" > done) &
  kill -9 $PPID' || true
"$PROGRAM" report > /dev/null
echo > go
test "$(wc -l < done)" = 2
flock office/snapshots/* true
"$PROGRAM" report > /dev/null
test -z "$(ls office/snapshots)"

# A program that writes through the links is caught, and nobody is shown its work.
code=0
"$PROGRAM" run sh -c 'cd "$PARCELS_SNAPSHOT"; chmod u+w *; echo "# x" >> west.parcel' 2> err || code=$?
test "$code" = 3
grep -q 'snapshot was altered' err
if "$PROGRAM" report; then exit 1; fi
"$PROGRAM" verify --repair
cmp bob/west.parcel office/parcels/west.parcel
grep -q '# x' office/set-aside/*/west.parcel

# The longest name that a file can have is checked out, brought up to date and retired.
long=$(printf '%0248d' 7).parcel
printf 'owner Cy\ncorner x 50 0\ncorner y 60 0\ncorner z 50 10\n' > "bob/$long"
"$PROGRAM" commit bob -m long
"$PROGRAM" checkout cy --all
echo '# sold' >> "bob/$long"
"$PROGRAM" commit bob -m sale
"$PROGRAM" checkout cy
cmp "bob/$long" "cy/$long"
echo retired > "cy/$long"
"$PROGRAM" commit cy -m gone
test "$(ls -A cy | wc -l)" = 3
