#!/bin/sh
# Sends output to a full disk.
set -eu

meets_full_disk() {
  code=0
  "$PROGRAM" "$@" > /dev/full 2> err || code=$?
  test "$code" = 3 || { echo "exit $code from: $*"; exit 1; }
  grep -q 'the disk is full' err
}

"$PROGRAM" init
mkdir ann
printf 'owner Ada\ncorner a 0 0\ncorner b 10 0\ncorner c 0 10\n' > ann/west.parcel
meets_full_disk commit ann -m import
grep -q 'change 1 is saved' err
test ! -e ann/.commit.json
test "$("$PROGRAM" status ann)" = "nothing to commit"

# Every command that the help lists is tried, so a new one has to be added here.
sed -i 's/Ada/Bo/' ann/west.parcel
for command in $("$PROGRAM" --help | sed -n 's/^  \([a-z][a-z]*\).*/\1/p'); do
  meets_full_disk "$command" --help
  case $command in
    init) "$PROGRAM" init > /dev/full ;;
    checkout) meets_full_disk checkout bob --all ;;
    merge | status) meets_full_disk "$command" ann ;;
    commit) meets_full_disk commit ann -m sale; grep -q 'change 2 is saved' err ;;
    undo) meets_full_disk undo 2 -m wrong; grep -q 'change 3 is saved' err ;;
    log | report | plot | verify) meets_full_disk "$command" ;;
    show) meets_full_disk show 1 ;;
    run) "$PROGRAM" run true > /dev/full ;;
    drill) mkdir scratch; meets_full_disk drill scratch ;;
    *) echo "$command isn't tried"; exit 1 ;;
  esac
done

# These save nothing, and don't say that they did. The last would otherwise be refused with 1.
echo retired > bob/wset.parcel
for arguments in "commit ann -m again" "undo 2 -m again" "status bob"; do
  meets_full_disk $arguments
  if grep 'is saved' err; then exit 1; fi
done

test "$("$PROGRAM" verify)" = "the parcel files match the history, up to change 3"
