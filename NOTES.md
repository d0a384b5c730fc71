# Notes

## Open questions about the spec

- **Should a blank line end a shaft, as it does a mode?** Today it doesn't, so if a `shaft` line is
  lost, its wheels join the shaft above. That's refused if it links two wheels on one shaft or locks
  the train. But if the two shafts turn at the same rate and aren't linked directly, it goes
  unnoticed, and the lost shaft isn't named as a cause.

## Rules that must always hold

1. Ratios through the gear train are exact: wheels that mesh, or share a chain, pass exactly the
   same number of teeth.
2. No crossing is missed, even one just outside the speed range whose margin reaches into it.
3. A recommended speed, as it's printed, is outside the margin of every listed crossing.
4. At a recommended speed, nothing shakes within the margin of a natural frequency.
5. Each shaded band names all the parts that cause it, even when several bands merge, and no others.
6. Every speed in the range is either shaded or offered as clear, and never both.
7. A run's set speed, as it's printed in rpm, is in a clear window, and is either its wanted speed
   or within its leeway.
8. A moved run is set from the clear tenth nearest its exact speed up to the drift past that, in the
   direction that it was moved. Of those tenths that are in the same window and within its leeway,
   it gets the one with the most room, and the furthest in a tie. A run is blocked only if no speed
   qualifies.
9. A run names everything that shades its wanted speed, and nothing else.
10. Drift changes no run's verdict, no band or window, and no other table.
11. With no `drift` line, or a drift of 0, a moved run is set on the nearest clear tenth, and drift
    leaves no trace in the report or the diagram.
12. Saving a diagram never replaces a file unless it's empty or begins with `<svg`.
13. Drift never takes a run out of the window of its nearest clear tenth, or leaves it less room
    than it would have there.
14. A set run has a `room` line exactly when a shaded speed is within the drift of its set speed.

## Other rules

- The margin is a share both of a crossing's speed and of a natural frequency, and a speed has to
  keep both distances.
- A natural frequency follows a straight line between measurements, and is held level beyond them.
  A crossing, a near miss, a recommended speed or a set speed that rests on that is marked, but the
  edge of a band or a window isn't.
- Only turning rates and tooth-strike rates count. Their multiples aren't drawn or avoided.
- A ring of gears is accepted if its ratios agree, whether or not it would jam.
- Bands are rounded outward to a tenth of an rpm, and merge unless a tenth lies between them. A
  speed exactly on the margin is risky.
- A band lists each cause once, in order of the slowest tenth that it shades in that band. Of those
  that start on the same tenth, the ones that shade it by a crossing's margin come first, in the
  order of the "Crossings" table: by the crossing's speed, then by mode, then by ray. The rest
  follow by mode, then by ray. Modes go in the file's order, and rays from R1 up.
- A recommended speed is a whole rpm, unless that would be at or past its window's edge. Every
  window gets one, however narrow, and the widest in rpm is marked.
- A range with no clear speed isn't an error: the report says so, and the exit code is 0.
- Where a ray runs along a natural frequency, that whole stretch is one crossing.
- A gear or a sprocket with no `mesh` or `chain` still strikes, as a step sprocket does on its
  chain.
- Every shaft has to be connected to the motor, and a loop's ratios have to agree exactly.
  Directions of turning aren't tracked, and axes are fixed, so there are no planetary stages.
- Names that differ only in case count as the same name when they're declared, and a `mesh`, a
  `chain` or a `pitch` has to spell one as it was declared.
- Names that differ only in their inner spaces or in invisible characters are accepted, as is one
  with a comma.
- Only a blank line or another `mode` line ends a mode. A blank line doesn't end a shaft.
- Measurements may come in any order, but a mode can't have two at one speed.
- The margin is at least 0% and below 100%. The file needs one even if `--margin` replaces it.
- A run's leeway is a share of its exact speed. Like a margin, it's at least 0% and below 100%, and
  `--margin` doesn't replace it.
- A run's speed has no upper limit. Nothing is shaded outside the speed range, so a run that's
  wanted there names no cause, even on a crossing.
- A window of one tenth at an end of the speed range has no room, since its other end is at a band.
- If there's no `pitch`, the mistake is reported at the first run in m/s.
- A `pitch` with no runs leaves the report as it is, and still gives the diagram its scale in m/s.
- `<svg` has to be a file's very first bytes, so an SVG that opens with `<?xml` isn't replaced. Nor
  is a file that can't be read.
- `/dev/stdout`, `/dev/stderr`, `/dev/fd/1` and `/dev/fd/2` count as devices, even if the shell
  sends them to a file. By any other name, that file counts as an ordinary one.
- The speed axis starts at 0, unless the speeds shown start at a third of the highest or more. The
  frequency axis stops a little above the highest mode, and a note names any ray that's above it.
- A band that's too narrow for the diagram's scale is drawn as a hairline.
- A label with no room is shortened, moved further off or left out, and a note counts those left
  out. Its line never passes over another crossing's dot, unless the two dots overlap. The tables
  under the plot are always complete. A band or a recommended speed may be named only there.
- Runs get their labels last, from the room that the other labels leave.
