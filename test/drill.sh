#!/bin/sh
# Runs the crash drill, which kills real processes on a real disk.
set -eu

mkdir scratch
"$PROGRAM" drill scratch > out
grep -q '^naming the intent  *none of it' out
grep -q '^installing north  *all of it' out
grep -q '^updating the desk  *all of it' out
grep -q '^passed' out
test -z "$(ls -A scratch)"
