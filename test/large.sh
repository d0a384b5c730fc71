#!/bin/sh
# Runs a drive that's far larger than a real one: 300 stages, 20 modes of 100 measurements and
# 200 runs.
set -eu

# The first 150 stages slow down by 17/19 and the rest undo that, through ratios of 190 digits.
awk 'BEGIN {
  print "speeds 100 to 3000 rpm\nmargin 0.5%\nmotor s0"
  for (i = 0; i < 300; i++) {
    printf "gear a%d %d teeth\nshaft s%d\n", i, (i < 150 ? 17 : 19), i + 1
    printf "gear b%d %d teeth\nmesh a%d b%d\n", i, (i < 150 ? 19 : 17), i, i
  }
  for (m = 0; m < 20; m++) {
    print "mode m" m
    for (p = 0; p < 100; p++) printf "at %d rpm %d.%02d Hz\n", 100 + 30 * p, 10 + 17 * m, p * 37 % 100
  }
  print "pitch b149 100000000 mm"
  for (r = 0; r < 100; r++) {
    printf "run r%d %d rpm within 50%%\nrun v%d 0.%03d m/s within 50%%\n", r, 200 + 28 * r, r, 150 + r
  }
}' > drive

"$PROGRAM" drive --svg map.svg > report

# The last shaft turns exactly as fast as the motor, so they share a ray.
grep -qE ' 1 +50\.000  s0 \(turning\), s300 \(turning\)$' report

listed=$(grep -cE '^  C[0-9]+ ' report)
[ "$listed" -gt 100 ]
[ "$(grep -c '<circle class="crossing"' map.svg)" = "$listed" ]

[ "$(grep -cE '^  [rv][0-9]+ .* (clear|moved|blocked)$' report)" = 200 ]
placed=$(grep -cE ' (clear|moved)$' report)
[ "$placed" -gt 100 ]
[ "$(grep -c '<line class="set"' map.svg)" = "$placed" ]
[ "$(tail -n 1 map.svg)" = '</svg>' ]

# A drift moves the moved runs and leaves some short of room. It changes no verdict or other table.
{ cat drive; echo 'drift 8 rpm'; } | "$PROGRAM" - > drifting
verdicts() { grep -oE ' (clear|moved|blocked)$' "$1"; }
other_tables() { sed -n '/^Recommended speeds$/,$p' "$1"; }
[ "$(grep ' moved$' drifting)" != "$(grep ' moved$' report)" ]
grep -qE '  room: [0-7]\.[0-9] rpm, less than the drift$' drifting
[ "$(verdicts drifting)" = "$(verdicts report)" ]
[ "$(other_tables drifting)" = "$(other_tables report)" ]
