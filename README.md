# Drive Resonance Speed Map

Draws a Campbell diagram for a geared drive. From the shafts, the tooth counts and the structure's
measured natural frequencies, it finds the motor speeds that make the frame hum, names the parts
that cause them, and recommends clear speeds.

    stet build -o tmp/resonance-map
    tmp/resonance-map examples/escalator.drive                      # prints the report
    tmp/resonance-map examples/escalator.drive --svg tmp/map.svg    # also saves the diagram
    tmp/resonance-map examples/escalator.drive --margin 8% --svg -  # prints only the diagram

A drive file named `-` is standard input. The exit code is 1 for a mistake in the drive file, 2 for
a wrong option or a file that can't be read, and 3 if the output can't be written.

## The drive file

```
title "Hoist"                 # optional
speeds 150 to 1000 rpm        # the motor's range, to a tenth of an rpm
margin 10%

motor rotor                   # the motor's own shaft
  gear pinion 19 teeth        # a gear or a sprocket is on the shaft above it
shaft "lay shaft"
  gear wheel 83 teeth
  sprocket small 17 teeth
shaft drum
  sprocket large 51 teeth

mesh pinion wheel             # two gears; a worm's starts are its teeth
chain small large             # two or more sprockets

mode "frame sway"             # a natural frequency, with one or more measurements
  at 100 rpm 10.2 Hz
  at 1000 rpm 10.9 Hz
```

Each name is different, is in quotes if it has a space, and is declared before a `mesh` or a `chain`
uses it. Indentation doesn't matter.

## Reading the results

- A **ray** (R1, …) is a shaft's turning rate or a wheel's tooth-strike rate. Parts with the same
  rate, such as two gears that mesh, share one.
- A **crossing** (C1, …) is a speed at which a ray meets a natural frequency. One outside the speed
  range is listed if its margin reaches into the range.
- A speed is risky if it's within the margin of a crossing's speed, or if a ray's frequency there is
  within the margin of a natural frequency. Where only the second applies, with no listed crossing
  in that stretch, it's a **near miss**.
- Risky speeds merge into **bands** (B1, …), each listed with all of its causes. The middle of each
  clear window is **recommended**.
- A natural frequency runs straight between its measurements, and is assumed to stay level beyond
  them. That part is dashed, and a crossing or a recommended speed there is marked.

## What's proved, and what's tested

Proved, for the rays and natural frequency curves that the program has built:

- A recommended speed is in the speed range, and outside the margin of every listed crossing.
- At a recommended speed, no ray is within the margin of a natural frequency.
- The search along a ray and a curve finds exactly the speeds at which they meet.
- Merging bands loses no cause and adds none, and every listed crossing is a cause of some band.
- The clear windows are exactly the speeds in the range that no band shades.
- Adding, multiplying, dividing and comparing fractions never rounds or overflows.

Checked on every run: linked wheels pass exactly the same number of teeth. A train in which they
can't is refused.

Only tested: reading the drive file, building the rays and the curves, choosing which crossings to
list, that bands are no wider than they need be, turning causes into names, and the printed report
and diagram. The report's crossings, bands, causes and windows are compared with a slow, separate
model on generated drives.
