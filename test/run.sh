#!/bin/sh
# Runs the built program, $PROGRAM, on real files.
set -eu

printf 'motor rotor\ngear pinion 3 teeth\n' > drive
"$PROGRAM" drive > report
grep -qF 'pinion (3 teeth)' report

code=0
"$PROGRAM" missing 2> errors || code=$?
[ "$code" = 2 ]
grep -qF 'no such file or folder' errors
