#!/bin/sh
# Runs the examples through the built program, $PROGRAM. It starts in an empty folder.
set -eu
examples=$(dirname "$0")/../examples

"$PROGRAM" "$examples/cable-repair.sheet" > repair.txt
grep -qF 'Now grounded: cable SA1/SA2.' repair.txt

code=0
"$PROGRAM" "$examples/backfeed-trap.sheet" > trap.txt 2> trap.err || code=$?
test "$code" = 1
grep -qF 'to ground through GA, by way of T1, Q1, ST1, QT, ST2, QC, LC, LA.' trap.txt
