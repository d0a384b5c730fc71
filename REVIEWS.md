# Reviews

## 2027-01-07, at 5dcf230, after the drift ticket

**No bug found.** What was tried, all on the built program:

- 4,000 random drives against a separate exact model, with margins from 0% to 99% and drifts from 0
  to the largest allowed. Every band, cause, window and crossing speed agreed. So did the rows of
  all 32,000 runs, about 4,200 of them moved, and where each set speed is drawn.
- The 15 given cases. Odd numbers, names, comments and line ends, numbers of 400 digits, a doubled
  file, the example cut short at every byte, and the program's output piped back into it.
- Saving over the drive file, through a link, to a folder, and after a mistake in the drive file.
- 100,000 measurements (2.6 s), 100 gears against 100 modes (0.6 s) and 5,000 runs (0.6 s).
- Two diagrams, by eye, in a browser.

### For the owner to decide

README.md or NOTES.md allows the first four, but each could hurt a user. The first three use this
drive, with the lines that they give added:

    speeds 100 to 1500 rpm
    motor m
    mode a
      at 0 rpm 10 Hz

1. **A moved run can have less room than the drift, or none, and the report doesn't say so.** With
   `margin 5%`, `run r 625 rpm within 1%` and `drift 8 rpm`, the band ends at 630.0 and the leeway
   stops the run at 631.2. Its row reads "moved", like one that got all 8 rpm, so a team that no
   longer adds a few rpm by hand won't know. Should the row say how much room there is?
2. **The drift can take a run up to the next band, or over it.** With `margin 5%`, a mode `b` at
   11.15 Hz, `run r 625 rpm within 5%` and `drift 8 rpm`, the window is 630.1 to 635.4, and the run
   is set to 635.4, hard against B2. With `margin 1%`, `b` at 10.28 Hz, `run r 605 rpm within 5%`
   and `drift 17 rpm`, it passes over B2 (610.6 to 623.0) and is set to 623.1, though the leeway has
   room up to 635.2. Both are open questions in NOTES.md.
3. **The drift can leave a run nearer a band than it was without it.** With `margin 5%`, `a` changed
   to 23.66 Hz and `run r 1510 rpm within 5%`, the run is set to 1500.0, which is 9.4 rpm above B1.
   With `drift 8 rpm` it's set to 1492.0, only 1.4 rpm above B1. That follows the ticket's words.
4. **A drive file that's changed in a pipe can be overwritten.** On a copy of the example,
   `sed 's/margin 5/margin 6/' d | resonance-map - --svg d` replaces `d` with the diagram, and exits
   with 0. It takes a slip in the command, but the measurements are lost. Should `--svg` refuse to
   replace a file that isn't an SVG?
5. **The `%` may be left out, which neither README.md nor NOTES.md says.** `margin 0.05`, meant as
   5%, is read as 0.05%, and the example's "rush hour" and "metro" both become clear. Only the line
   under the title shows it. `--margin` and `within` do the same. Should the sign be required?

Harmonics, rings of gears and names that look alike behave as NOTES.md says. The owner has already
settled those.

## 2027-01-07, at 30a84b5, a second look

**No bug found.** This review looked where the one above didn't, all on the built program:

- 3,000 random diagrams, with names that look like markup or like labels, long names and other
  scripts. Each is valid XML, and its tables hold the report's text. Each crossing's dot is on a ray
  and a mode, and reads right against both axes. The notes count the labels that were left out and
  the rays above the plot correctly. No label's line does more than graze another crossing's dot.
- 400 of those measured in a browser. No text runs off the page, and the worst overlap is 3 pixels.
  One more by eye, with Hebrew names, runs at both ends of the range and a ray along a mode.
- The options in any order, doubled, empty and malformed. Full and closed streams, a slow named
  pipe, a hard link, `/dev/stdin` as the output, file names that aren't UTF-8, and eight saves to
  one file at once. The exit codes are as README.md says.
- 16 spellings of a number in four kinds of line, the narrowest and highest speed ranges, README.md's
  own drive, and the example with a `mode` or a `shaft` line commented out.
- With the diagram: 20,000 noisy measurements that give 9,984 crossings, a chain of 2,001 sprockets,
  1,000 gear stages and a name of 1 MB. Each took under a second.

### For the owner to decide

No document rules these out, but each could hurt a user. The numbers go on from those above, and
points 8 and 9 use the same small drive, with `margin 5%`.

6. **If a `mode` line is commented out or lost, its measurements join the mode above, with no
   warning.** In the example, put `#` before `mode "landing plate hum"` and leave its three `at`
   lines. "machine bed rock" then zigzags between 17 and 27 Hz, and its band from 1075.9 to 1280.5
   disappears. "rush hour" is called clear at 1245.8, inside that band, and the exit code is 0. The
   diagram draws the zigzag, but the report doesn't list measurements. Should it list them, or
   should a blank line end a mode?
7. **`--svg` overwrites any other drive file.** With two different drives in a folder,
   `resonance-map --svg *.drive` replaces the first with the second's diagram, and exits with 0.
   That's an easier slip than point 4, and the same answer would settle both.
8. **A blocked run's `nearest clear` isn't marked where the mode wasn't measured.** Measure `a` at
   100 and 610 rpm, both 10 Hz, and add `run r 605 rpm`. The report offers "nearest clear: 630.1 rpm"
   with no note, though a run that's set there would say "not measured at this speed". NOTES.md
   leaves a window's edge unmarked, but this one is offered as a speed to use. Should it be marked?
9. **A window far narrower than any drift still gets a recommended speed.** With a mode `b` at
   11.057 Hz, 630.1 rpm is recommended in the window "630.1 to 630.1", a tenth from a band on each
   side. NOTES.md says so, and the ticket keeps the drift out of that table. But the ticket also
   says that a motor drifts by several rpm. Should such a window have a note?
