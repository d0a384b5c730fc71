#!/bin/sh
# Runs the built program, $PROGRAM, on real files.
set -eu

cat > drive <<'END'
speeds 100 to 1000 rpm
margin 5%
motor rotor
gear pinion 3 teeth
mode frame
at 500 rpm 10 Hz
END
"$PROGRAM" drive > report
grep -qF 'pinion (3 teeth)' report

code=0
"$PROGRAM" missing 2> errors || code=$?
[ "$code" = 2 ]
grep -qF 'no such file or folder' errors
