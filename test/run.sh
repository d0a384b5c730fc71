#!/bin/sh
# Runs the built program, $PROGRAM, on real files.
set -eu

cat > drive <<'END'
speeds 100 to 1000 rpm
margin 5%
motor rotor
gear pinion 3 teeth
mode frame
at 500 rpm 10 Hz
END
"$PROGRAM" drive > report
grep -qF 'pinion (3 teeth)' report

code=0
"$PROGRAM" missing 2> errors || code=$?
[ "$code" = 2 ]
grep -qF 'no such file or folder' errors

# 3 teeth strike at 10 Hz when the motor turns at 200 rpm.
"$PROGRAM" drive --svg map.svg | diff report -
grep -qF '>C1: 200.0 rpm</text>' map.svg
"$PROGRAM" - --svg - < drive | diff map.svg -

# No way of giving the drive file, and no link to it, lets the diagram overwrite it.
cp drive original
ln -s drive link.svg
ln drive hard.svg
by_name() { "$PROGRAM" drive "$@"; }
by_link() { "$PROGRAM" link.svg "$@"; }
by_redirect() { "$PROGRAM" - "$@" < drive; }
by_pipe() { cat drive | "$PROGRAM" - "$@"; }
by_named_pipe() { cat drive | "$PROGRAM" /dev/stdin "$@"; }
changed_in_pipe() { sed 's/margin 5/margin 6/' drive | "$PROGRAM" - "$@"; }
for given in by_name by_link by_redirect by_pipe by_named_pipe changed_in_pipe; do
  for target in drive link.svg hard.svg; do
    code=0
    "$given" --svg "$target" > printed 2> errors || code=$?
    cmp original "$target"
    [ "$code" = 3 ]
  done
done

# A device, a pipe and a link to a new file all take the diagram.
"$PROGRAM" drive --svg /dev/null | diff report -
mkfifo pipe
timeout 60 cat pipe > piped &
"$PROGRAM" drive --svg pipe | diff report -
wait
cmp map.svg piped
ln -s new.svg dangling.svg
"$PROGRAM" drive --svg dangling.svg | diff report -
cmp map.svg new.svg

# So does a stream that the shell adds to a file, since that replaces nothing.
cp original log
"$PROGRAM" drive --svg /dev/stdout >> log
"$PROGRAM" drive --svg /dev/stderr 2>> log | diff report -
cat original map.svg report map.svg | cmp log -
