#!/bin/sh
# Runs the built program, $PROGRAM, on real files.
set -eu

cat > drive <<'END'
speeds 100 to 1000 rpm
margin 5%
motor rotor
gear pinion 3 teeth
mode frame
at 500 rpm 10 Hz
END
"$PROGRAM" drive > report
grep -qF 'pinion (3 teeth)' report

code=0
"$PROGRAM" missing 2> errors || code=$?
[ "$code" = 2 ]
grep -qF 'no such file or folder' errors

# 3 teeth strike at 10 Hz when the motor turns at 200 rpm.
"$PROGRAM" drive --svg map.svg | diff report -
grep -qF '>C1: 200.0 rpm</text>' map.svg
"$PROGRAM" - --svg - < drive | diff map.svg -

# A link to the drive file is no way to overwrite it.
cp drive original
ln -s drive link.svg
code=0
"$PROGRAM" drive --svg link.svg 2> errors || code=$?
[ "$code" = 3 ]
diff original drive
