# Notes

## Rules that must always hold

1. Ratios through the gear train are exact: wheels that mesh, or share a chain, pass exactly the
   same number of teeth.
2. No crossing is missed, even one just outside the speed range whose margin reaches into it.
3. A recommended speed, as it's printed, is outside the margin of every listed crossing, and nothing
   shakes within the margin of a natural frequency there.
4. Each shaded band names all the parts that cause it, even when several bands merge, and no others.
5. Every speed in the range is either shaded or offered as clear, and never both.
6. A run's set speed, as it's printed in rpm, is in a clear window, and is either its wanted speed
   or within its leeway. A run is blocked only if no speed qualifies.
7. A run names everything that shades its wanted speed, and nothing else.
8. Drift decides where a moved run is set, and changes no verdict, band, window or other table. The
   run starts at the clear tenth nearest its exact speed, and may go on by up to the drift, in the
   direction that it was moved. Of those tenths that are in the same window and within its leeway,
   it gets the one with the most room, and the furthest in a tie, so it never has less room than
   where it started. A drift of 0 is the same as none, and leaves no trace in the report or the
   diagram.
9. A set run has a `room` line exactly when a shaded speed is within the drift of its set speed.
10. Saving a diagram never replaces a file unless it's empty or begins with `<svg`.

## Other rules

### The drive file

- A gear or a sprocket with no `mesh` or `chain` still strikes, as a step sprocket does on its
  chain.
- Directions of turning aren't tracked, and axes are fixed, so there are no planetary stages.
- Names that differ only in case count as the same name when they're declared, and a `mesh`, a
  `chain` or a `pitch` has to spell one as it was declared. Names that differ only in their inner
  spaces or in invisible characters are accepted, as is one with a comma.
- Measurements may come in any order, but a mode can't have two at one speed.
- The margin and a run's leeway are each at least 0% and below 100%. The leeway is a share of the
  run's exact speed. `--margin` replaces only the margin, and the file still needs one.
- If there's no `pitch`, the mistake is reported at the first run in m/s.

### The report

- A speed exactly on the margin is risky. Bands merge unless a clear tenth lies between them.
- A band lists each cause once, in order of the slowest tenth that it shades in that band. Of those
  that start on the same tenth, the ones that shade it by a crossing's margin come first, in the
  order of the "Crossings" table: by the crossing's speed, then by mode, then by ray. The rest
  follow by mode, then by ray. Modes go in the file's order, and rays from R1 up.
- Where a ray runs along a natural frequency, that whole stretch is one crossing.
- The edge of a band or a window isn't marked, even where it lies beyond a mode's measurements.
- A recommended speed is a whole rpm, unless that would be at or past its window's edge. Every
  window gets one, however narrow, and the widest in rpm is marked.
- A range with no clear speed isn't an error: the report says so, and the exit code is 0.
- A run's speed has no upper limit. Nothing is shaded outside the speed range, so a run that's
  wanted there names no cause, even on a crossing.
- A window of one tenth at an end of the speed range has no room, since its other end is at a band.

### The diagram

- A `pitch` with no runs shows only in the diagram, as its scale in m/s.
- The speed axis starts at 0, unless the speeds shown start at a third of the highest or more. The
  frequency axis stops a little above the highest mode, and a note names any ray that's above it.
- A band that's too narrow for the diagram's scale is drawn as a hairline.
- A label with no room is shortened, moved further off or left out, and a note counts those left
  out. Its line never passes over another crossing's dot, unless the two dots overlap. Runs get
  their labels last, from the room that the others leave. The tables under the plot are always
  complete, and a band or a recommended speed may be named only there.

### Saving

- `<svg` has to be a file's very first bytes, so an SVG that opens with `<?xml` isn't replaced. Nor
  is a file that can't be read.
- `/dev/stdout`, `/dev/stderr`, `/dev/fd/1` and `/dev/fd/2` count as devices, even if the shell
  sends them to a file. By any other name, that file counts as an ordinary one.
