#!/bin/sh
# Surveyors fight over one corner while readers watch and commits are killed at arbitrary times.
set -eu

"$PROGRAM" init
mkdir first
printf 'owner Ada\ncorner a 0 0\ncorner b 10 0\ncorner c 0 100\n' > first/west.parcel
printf 'owner Bo\ncorner b 10 0\ncorner d 10 10\ncorner c 0 100\n' > first/east.parcel
"$PROGRAM" commit first -m import > /dev/null

# Each commit moves corner c one meter north of where it was checked out.
survey() {
  for round in $(seq 40); do
    desk="desk-$1-$round"
    "$PROGRAM" checkout "$desk" --all > /dev/null
    north=$(sed -n 's/^corner c 0 //p' "$desk/west.parcel")
    sed -i "s/^corner c 0 $north\$/corner c 0 $((north + 1))/" "$desk"/*.parcel
    for copy in "$desk"/*.parcel; do echo "# surveyed at $desk" >> "$copy"; done
    limit=60
    if [ $((round % 2)) = 0 ]; then limit=$(printf '0.%03d' $((round / 2))); fi
    code=0
    timeout --foreground -s KILL "$limit" "$PROGRAM" commit "$desk" -m "$desk" > "$desk.out" 2>&1 || code=$?
    case $code in
      0) grep -q '^saved' "$desk.out" ;;
      1) grep -q 'since being checked out: east, west' "$desk.out" ;;
      124 | 137) test "$limit" != 60 ;;
      *) cat "$desk.out"; exit 1 ;;
    esac
  done
}

watch() {
  for round in $(seq 60); do
    "$PROGRAM" run sh -ec '
      for name in west east; do
        grep -qx "corner c 0 $((99 + PARCELS_CHANGE))" "$PARCELS_SNAPSHOT/$name.parcel"
        sleep 0.01
      done'
  done
}

jobs=""
for surveyor in ann bob cy di; do survey "$surveyor" & jobs="$jobs $!"; done
for reader in 1 2; do watch & jobs="$jobs $!"; done
failed=0
for job in $jobs; do wait "$job" || failed=1; done
test "$failed" = 0

# Every change that was reported is in the history, under the number that was reported.
for out in $(grep -l '^saved' desk-*.out); do
  "$PROGRAM" show "$(sed -n 's/^saved change //p' "$out")" > shown
  grep -qx "  ${out%.out}" shown
done

"$PROGRAM" verify
