# Notes

## Open questions about the spec

- **What is the margin a share of?** The spec says "the chosen margin of every listed crossing",
  which is taken as a percentage of the crossing's speed. Engineers also use it for the distance
  between the two frequencies. The program keeps both, since the first alone would recommend a speed
  at which a ray all but touches a natural frequency without crossing it.
- **What is a natural frequency where it wasn't measured?** Between measurements it follows a
  straight line. Below the first and above the last it's held level, and whatever rests on that is
  marked as assumed.
- **Do harmonics count?** The spec names only turning rates and tooth-strike rates, so their
  multiples aren't drawn or avoided.

## Rules that must always hold

1. Ratios through the gear train are exact: wheels that mesh, or share a chain, pass exactly the
   same number of teeth.
2. No crossing is missed, even one just outside the speed range whose margin reaches into it.
3. A recommended speed, as it's printed, is outside the margin of every listed crossing.
4. At a recommended speed, nothing shakes within the margin of a natural frequency.
5. Each shaded band names all the parts that cause it, even when several bands merge, and no others.
6. Every speed in the range is either shaded or offered as clear, and never both.
