# Drive Resonance Speed Map

Draws a Campbell diagram for a geared drive. From the shafts, the tooth counts and the structure's
measured natural frequencies, it finds the motor speeds that make the frame hum, names the parts
that cause them, and recommends clear speeds. It also checks the speeds that the drive has to run
at, and moves them within their leeway if that makes them clear.

    stet build -o tmp/resonance-map
    tmp/resonance-map examples/escalator.drive                      # prints the report
    tmp/resonance-map examples/escalator.drive --svg tmp/map.svg    # also saves the diagram
    tmp/resonance-map examples/escalator.drive --margin 8% --svg -  # prints only the diagram

A drive file named `-` is standard input. The exit code is 1 for a mistake in the drive file, 2 for
a wrong option or a file that can't be read, and 3 if the output can't be written.

`--svg` replaces an ordinary file, named directly or through a link, only if it's empty or begins
with `<svg`. Otherwise the file is left as it is, no report is printed, and the exit code is 3.

## The drive file

```
title "Hoist"                 # optional
speeds 150 to 1000 rpm        # the motor's range, to a tenth of an rpm
margin 10%

motor rotor                   # the motor's own shaft
  gear pinion 19 teeth        # a gear or a sprocket is on the shaft above it
shaft "lay shaft"
  gear wheel 83 teeth
  sprocket small 17 teeth
shaft drum
  sprocket large 51 teeth

mesh pinion wheel             # two gears; a worm's starts are its teeth
chain small large             # two or more sprockets

mode "frame sway"             # a natural frequency, with one or more measurements
  at 100 rpm 10.2 Hz
  at 1000 rpm 10.9 Hz

pitch large 38.1 mm           # optional: how far the steps travel for each tooth of this wheel
run rated 1.5 m/s within 5%   # a speed to run at, and its leeway; m/s needs a pitch
run inspection 320 rpm        # the leeway is 0% if it's left out
drift 8 rpm                   # optional: how much room a moved run should get
```

Each name is different, is in quotes if it has a space, and is declared before a `mesh`, a `chain`
or a `pitch` uses it. Indentation doesn't matter. The `%` is needed after `margin`, `within` and
`--margin`, even for 0.

Only a blank line or the next `mode` line ends a mode. A blank line is empty or has only spaces and
tabs, so a comment line ends nothing. An `at` line after a blank one needs a new `mode` line first.
So put a blank line between modes: **where none separates two modes, a lost `mode` line can go
unnoticed,** and its measurements join the mode above.

A blank line doesn't end a shaft, so **a lost `shaft` line can go unnoticed,** and its wheels join
the shaft above. That's refused if it links two wheels on one shaft or locks the train. But if the
two shafts turn at the same rate and aren't linked directly, it's accepted, and the lost shaft isn't
named as a cause.

## Reading the results

- A **ray** (R1, …) is a shaft's turning rate or a wheel's tooth-strike rate. Parts with the same
  rate, such as two gears that mesh, share one.
- A **crossing** (C1, …) is a speed at which a ray meets a natural frequency. One outside the speed
  range is listed if its margin reaches into the range.
- A speed is risky if it's within the margin of a crossing's speed, or if a ray's frequency there is
  within the margin of a natural frequency. Where only the second applies, with no listed crossing
  in that stretch, it's a **near miss**.
- Risky speeds merge into **bands** (B1, …), each listed with all of its causes. The middle of each
  clear window is **recommended**.
- A natural frequency runs straight between its measurements, and is assumed to stay level beyond
  them. That part is dashed, and a crossing, a near miss, or a recommended or set speed there is
  marked.
- A **run's** exact speed is its motor rpm, and its **wanted** speed is that rounded to a tenth.
  It's **clear**, and set there, if the wanted speed is in a clear window. Otherwise it's **moved**
  to the nearest clear tenth within its leeway (the slower in a tie), or is **blocked** if there's
  none. A blocked run doesn't change the exit code. The rpm is the setting, and the m/s is only for
  reading.
- The **drift** is in whole tenths of an rpm, and is 0 if it's left out. A clear speed's **room** is
  its distance to the nearer end of its clear window, not counting an end of the speed range. Room
  beyond the drift, or with no end to count, is taken as the drift.
- A moved run goes on past its nearest clear tenth by up to the drift, in the direction that it was
  moved, and stays in that window and within its leeway. It's set on the tenth with the most room,
  and on the furthest in a tie. **A clear run stays at its wanted speed, even beside a band.** A
  blocked run and its nearest clear speed ignore the drift, and so do the recommended speeds.
- Under a run's verdict is what shades its wanted speed. A blocked run gives the nearest clear
  speed, and a set one the **closest** ray and mode, with their gap as a share of the natural
  frequency. Above that, a set run with less room than the drift has a line such as
  `room: 1.1 rpm, less than the drift`.
- In the diagram, a set speed is a black line with a diamond. A blocked run is a dashed red line
  with a cross, at its wanted speed if that's in the range. A pitch adds a scale in m/s.

Multiples of a rate (harmonics) aren't drawn or avoided. A ring of gears isn't checked for jamming:
it's accepted if its ratios agree.

## What's proved, and what's tested

The proofs start from the drive as it was read: its shafts, teeth, links, measurements, range,
margin, pitch, runs and drift. They cover the results that are worked out from it, but not how those
are printed or drawn. They hold whenever the program finishes, and don't rule out a crash. Proved:

- **Ratios are exact.** Linked wheels pass exactly the same number of teeth, and no other rates
  would do that. A train is refused only if a shaft is cut off from the motor, or if no rates would
  do.
- **Every shaft and wheel is on a ray of its exact rate,** and a ray has no other parts.
- **A mode's curve passes through its measurements,** runs straight between them, is level beyond
  them, and covers every speed whose margin reaches the range.
- **No crossing is missed.** Any speed at which a ray meets a mode is in a listed crossing of that
  pair, if its margin reaches the range. Each listed crossing is real, and its margin does reach.
- **A recommended speed is in its own clear window, and outside the margin of every listed
  crossing.** No ray is within the margin of a natural frequency there.
- **A band has all of its causes, and no others.** Its causes are crossings, and stretches in which
  a ray is within the margin of a mode. None that reaches the range is missed, and each has the ray
  and the mode that it's really between. A stretch with no listed crossing in it is listed as a near
  miss.
- **A band is no wider than its causes,** rounded outward to a tenth of an rpm.
- **The clear windows are exactly the speeds in the range that no band shades,** counted in tenths.
  Each goes on until it meets a band or an end of the range.
- **A run in m/s is turned into motor rpm exactly,** by the pitch and the train's ratios. A run in
  rpm is taken as it's given.
- **A set speed is in a clear window, and is the wanted speed or within the leeway.** Like a
  recommended one, it's outside the margin of every listed crossing, and no ray is within the margin
  of a natural frequency there. **It may still be right beside a band.**
- **A run is moved or blocked only if its wanted speed isn't clear.** It's blocked only if no clear
  tenth is within its leeway. Its "nearest clear" speed is then the nearest there is.
- **A moved run gets the most room that it can,** of the tenths up to the drift past its nearest
  clear one that are in the same window and within the leeway. It's the furthest of them in a tie.
  If two clear tenths are equally near, it starts from the slower.
- **Drift never takes a run out of the window of its nearest clear tenth, or leaves it less room**
  than it would have there.
- **A set run is found to be short of room exactly when a shaded speed is within the drift** of its
  set speed, and its room is then a tenth less than its distance to the nearest one. Printing the
  `room` line is only tested.
- **Drift changes no run's verdict,** no clear run's speed and no blocked run's nearest clear speed.
  That rests on drift leaving the clear windows as they are, which is only tested.
- **A run has every cause that shades its wanted speed, and no others,** each with its band.
- **Saving the diagram replaces an ordinary file only if it was empty or began with `<svg`** when
  it was looked at, just before the save. What another program writes there in between isn't seen.
  That `/dev/stdout` and `/dev/stderr` are printed to, and so replace nothing, is only tested.
- Adding, multiplying, dividing and comparing fractions never rounds or overflows.

Checked on every call: the ratios around a loop agree, or else the train is refused; a mode's
measurements are in order of speed; and reducing a fraction leaves no remainder.

Only tested:

- Reading the drive file and the options.
- That the diagram is saved wherever it may be, and the exit code and message where it may not.
- That parts with the same rate share one ray, that each crossing is listed once and whole, and each
  clear window once, and that the lists are in order.
- That a stretch with a listed crossing isn't also called a near miss.
- That the recommended speed is the middle of its window, and the notes on speeds that weren't
  measured or are outside the range.
- That drift changes no band, no window and no table but the runs', and that a drift of 0 changes
  nothing.
- A set run's closest ray and mode, and that a run's causes come once each, in their band's order.
- Turning the results into the report and the diagram, which includes turning causes into names, and
  writing a run's wanted speed and its m/s.

A slow, separate model (src/model.tests) checks those on small generated drives, with gears, idlers,
chains, branches and loops. It's compared with every row of the report, and with where the diagram
draws each band, recommended speed and crossing. The options, the messages about mistakes, and the
rest of the diagram, with its runs and its scale in m/s, have smaller tests of their own.
