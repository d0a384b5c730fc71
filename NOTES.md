# Notes

## Open questions about the spec

- **What is the margin a share of?** The spec says "the chosen margin of every listed crossing",
  which is taken as a percentage of the crossing's speed. Engineers also use it for the distance
  between the two frequencies. The program keeps both, since the first alone would recommend a speed
  at which a ray all but touches a natural frequency without crossing it.
- **What is a natural frequency where it wasn't measured?** Between measurements it follows a
  straight line. Below the first and above the last it's held level. A crossing, a near miss or
  a recommended speed that rests on that is marked, but the edge of a band or a window isn't.
- **Do harmonics count?** The spec names only turning rates and tooth-strike rates, so their
  multiples aren't drawn or avoided.
- **Should a ring of three gears be refused?** It's accepted if its ratios agree. Three external
  gears would jam, but a ring with an internal gear turns, and the file can't say which it is.
  Refusing it would need a way to declare an internal gear.
- **Does every band and recommended speed need a label in the picture?** Where they're a few pixels
  apart, as at the slow end of a wide range, some are only in the tables. The alternative is more
  rows of labels above the plot.
- **How different do two names have to be?** Names that differ only in their inner spaces or in
  invisible characters are accepted, as is one with a comma, though a band's causes are then hard to
  tell apart. They could be refused.

## Rules that must always hold

1. Ratios through the gear train are exact: wheels that mesh, or share a chain, pass exactly the
   same number of teeth.
2. No crossing is missed, even one just outside the speed range whose margin reaches into it.
3. A recommended speed, as it's printed, is outside the margin of every listed crossing.
4. At a recommended speed, nothing shakes within the margin of a natural frequency.
5. Each shaded band names all the parts that cause it, even when several bands merge, and no others.
6. Every speed in the range is either shaded or offered as clear, and never both.

## Other rules

- Bands are rounded outward to a tenth of an rpm, and merge unless a tenth lies between them. A
  speed exactly on the margin is risky.
- A recommended speed is a whole rpm, unless that would be at or past its window's edge. Every
  window gets one, however narrow, and the widest in rpm is marked.
- A range with no clear speed isn't an error: the report says so, and the exit code is 0.
- Where a ray runs along a natural frequency, that whole stretch is one crossing.
- A gear or a sprocket with no `mesh` or `chain` still strikes, as a step sprocket does on its
  chain.
- Every shaft has to be connected to the motor, and a loop's ratios have to agree exactly.
  Directions of turning aren't tracked, and axes are fixed, so there are no planetary stages.
- Names that differ only in case count as the same name when they're declared, and a `mesh` or a
  `chain` has to spell one as it was declared.
- Measurements may come in any order, but a mode can't have two at one speed.
- The margin is at least 0% and below 100%. The file needs one even if `--margin` replaces it.
- The diagram never overwrites the drive file, or a file with exactly the text that was read. A
  drive that's changed on its way through a pipe can't be traced to its file.
- The speed axis starts at 0, unless the speeds shown start at a third of the highest or more. The
  frequency axis stops a little above the highest mode, and a note names any ray that's above it.
- A band that's too narrow for the diagram's scale is drawn as a hairline.
- A label with no room is shortened, moved further off or left out, and a note counts those left
  out. Its line never passes over another crossing's dot, unless the two dots overlap. The tables
  under the plot are always complete.
