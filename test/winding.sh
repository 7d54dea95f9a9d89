#!/bin/sh
# Commits outlines for which comparing every pair of edges, or of parcels, would take far too long.
set -eu
count=${COUNT:-20000}

# Writes the parcel $1, of 20,000 corners. It has a saw of long, slanting teeth on one side, and a
# straight back at the easting $2. Its middle tooth is pushed $3 meters north.
saw() {
  awk -v name="$1" -v back="$2" -v push="$3" 'BEGIN {
    print "owner Ada"
    for (i = 0; i < 19998; i++) {
      east = i % 2 * 90000000
      if (i == 9999 && push > 0) printf "corner pushed %d %.3f\n", east, east + i + push
      else printf "corner s%d %d %d\n", i, east, east + i
    }
    printf "corner %s-top %d 95000000\ncorner %s-bottom %d -1\n", name, back, name, back
  }' > "saws/$1.parcel"
}

faults() {
  code=0
  "$PROGRAM" commit saws -m saws 2> err || code=$?
  test "$code" = 1 && tail -n +2 err
}

"$PROGRAM" init
mkdir saws
saw left -1 3
test "$(faults)" = "  left crosses or touches itself"
saw left -1 0.001
saw right 99000000 0
test "$(faults)" = "  left and right overlap"
saw left -1 0
test "$("$PROGRAM" commit saws -m saws)" = "saved change 1"

# Chevrons that lie one inside the next, so that they all span nearly the same rectangle.
mkdir chevrons
awk -v count="$count" '
  function west(i) { printf "corner w%d -9000000 %d\n", i, i > file }
  function peak(i) { printf "corner p%d %d %d\n", i, -7000000 + i, 5000000 + 9 * i > file }
  function east(i) { printf "corner e%d %d %d\n", i, -5000000 + i, i > file }
  BEGIN {
    for (i = 0; i < count; i++) {
      file = "chevrons/lot" i ".parcel"
      print "owner Bo" > file
      west(i); peak(i); east(i); east(i + 1); peak(i + 1); west(i + 1)
      close(file)
    }
  }'
test "$("$PROGRAM" commit chevrons -m chevrons)" = "saved change 2"
