# Reviews

## 2027-01-07, at 5dcf230, after the drift ticket

**No bug found.** What was tried, all on the built program:

- 4,000 random drives against a separate exact model, with margins from 0% to 99% and drifts from 0
  to the largest allowed. Every band, cause, window and crossing speed agreed. So did the rows of
  all 32,000 runs, about 4,200 of them moved, and where each set speed is drawn.
- The 15 given cases. Odd numbers, names, comments and line ends, numbers of 400 digits, a doubled
  file, the example cut short at every byte, and the program's output piped back into it.
- Saving over the drive file, through a link, to a folder, and after a mistake in the drive file.
- 100,000 measurements (2.6 s), 100 gears against 100 modes (0.6 s) and 5,000 runs (0.6 s).
- Two diagrams, by eye, in a browser.

### For the owner to decide

README.md or NOTES.md allows the first four, but each could hurt a user. The first three use this
drive, with the lines that they give added:

    speeds 100 to 1500 rpm
    motor m
    mode a
      at 0 rpm 10 Hz

1. **A moved run can have less room than the drift, or none, and the report doesn't say so.** With
   `margin 5%`, `run r 625 rpm within 1%` and `drift 8 rpm`, the band ends at 630.0 and the leeway
   stops the run at 631.2. Its row reads "moved", like one that got all 8 rpm, so a team that no
   longer adds a few rpm by hand won't know. Should the row say how much room there is?
2. **The drift can take a run up to the next band, or over it.** With `margin 5%`, a mode `b` at
   11.15 Hz, `run r 625 rpm within 5%` and `drift 8 rpm`, the window is 630.1 to 635.4, and the run
   is set to 635.4, hard against B2. With `margin 1%`, `b` at 10.28 Hz, `run r 605 rpm within 5%`
   and `drift 17 rpm`, it passes over B2 (610.6 to 623.0) and is set to 623.1, though the leeway has
   room up to 635.2. Both are open questions in NOTES.md.
3. **The drift can leave a run nearer a band than it was without it.** With `margin 5%`, `a` changed
   to 23.66 Hz and `run r 1510 rpm within 5%`, the run is set to 1500.0, which is 9.4 rpm above B1.
   With `drift 8 rpm` it's set to 1492.0, only 1.4 rpm above B1. That follows the ticket's words.
4. **A drive file that's changed in a pipe can be overwritten.** On a copy of the example,
   `sed 's/margin 5/margin 6/' d | resonance-map - --svg d` replaces `d` with the diagram, and exits
   with 0. It takes a slip in the command, but the measurements are lost. Should `--svg` refuse to
   replace a file that isn't an SVG?
5. **The `%` may be left out, which neither README.md nor NOTES.md says.** `margin 0.05`, meant as
   5%, is read as 0.05%, and the example's "rush hour" and "metro" both become clear. Only the line
   under the title shows it. `--margin` and `within` do the same. Should the sign be required?

Harmonics, rings of gears and names that look alike behave as NOTES.md says. The owner has already
settled those.
