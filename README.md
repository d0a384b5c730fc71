# Drive Resonance Speed Map

A geared drive, such as an escalator's, shakes its frame each time that a shaft turns or a tooth
strikes. At some motor speeds, that shaking meets one of the frame's natural frequencies, and the
frame hums. This command finds those speeds, names the parts that cause them, and recommends clear
ones. It also checks the speeds that the drive has to run at, and moves them within their leeway if
that makes them clear.

You describe the shafts, the tooth counts and the measured frequencies in a text file. The command
prints a report, and can save a Campbell diagram, which plots the frequencies against motor speed.

## Try it

Build the command, and run it on the example escalator:

    stet build -o tmp/resonance-map
    tmp/resonance-map examples/escalator.drive --svg tmp/map.svg

That saves the diagram in tmp/map.svg, which a browser can open, and prints the report. Here is part
of it, with `...` where lines are left out:

```
Escalator 4, upper drive
Motor speeds 200.0 to 1500.0 rpm, margin 5%

Running speeds
  Run         Wanted rpm  Set rpm    m/s  Result
  ...
  rated            958.3    958.3  0.500  clear
                                          closest: motor rotor (R7) against machine bed rock, 14.6% apart
  ...
  metro           1437.5        -      -  blocked
                                          in B5: step sprocket (R4) against truss bounce
                                          nearest clear: 1375.0 rpm
  ...

Recommended speeds
     rpm      Clear window  Notes
   249.0    200.0 to 297.6  not measured at this speed: landing plate hum
   429.0    351.7 to 506.7
   633.0    562.5 to 703.9
   962.0   848.4 to 1075.8  widest window
  1328.0  1280.6 to 1375.0

Speeds to avoid
  Band               rpm  Causes
  ...
  B5    1375.1 to 1500.0  step sprocket (R4) against truss bounce
                          motor rotor (R7) against landing plate hum
...
```

So the rated speed of 0.5 m/s needs 958.3 rpm, which is clear. The "metro" speed needs 1437.5 rpm,
where the step sprocket's teeth make the truss bounce, and no clear speed is within its leeway.

## The drive file

A drive file says one thing on each line, and `#` starts a comment. This one has every kind of line:

```
title "Hoist"                 # optional
speeds 150 to 1000 rpm        # the motor's range, to a tenth of an rpm
margin 10%                    # how far to keep from each natural frequency and each crossing

motor rotor                   # the motor's own shaft
  gear pinion 19 teeth        # a gear or a sprocket is on the shaft above it
shaft "lay shaft"
  gear wheel 83 teeth
  sprocket small 17 teeth
shaft drum
  sprocket large 51 teeth

mesh pinion wheel             # two gears; a worm's starts are its teeth
chain small large             # two or more sprockets

mode "frame sway"             # a natural frequency, with one or more measurements
  at 100 rpm 10.2 Hz
  at 1000 rpm 10.9 Hz

pitch large 38.1 mm           # optional: how far the steps travel for each tooth of this wheel
run rated 1.5 m/s within 5%   # a speed to run at, and its leeway; m/s needs a pitch
run inspection 320 rpm        # the leeway is 0% if it's left out
drift 8 rpm                   # optional: how much room a moved run should get
```

Each name is different, is in quotes if it has a space, and is declared before a `mesh`, a `chain`
or a `pitch` uses it. Indentation doesn't matter. The `%` is needed after `margin` and `within`,
even for 0. Every shaft has to be connected to the motor, and the ratios around a loop have to agree
exactly.

Only a blank line or the next `mode` line ends a mode. A blank line is empty or has only spaces and
tabs, so a comment line ends nothing. An `at` line after a blank one needs a new `mode` line first.

## Reading the results

### Risky and clear speeds

- A **ray** (R1, …) is a shaft's turning rate or a wheel's tooth-strike rate. Parts with the same
  rate, such as two gears that mesh, share one.
- A **mode** is a natural frequency. It runs straight between its measurements, and is assumed to
  stay level beyond them. The diagram dashes that part, and the report marks a crossing, a near
  miss, or a recommended or set speed there.
- A **crossing** (C1, …) is a speed at which a ray meets a mode. One outside the speed range is
  listed if its margin reaches into the range.
- A speed is risky if it's within the margin of a crossing's speed, or if a ray's frequency there is
  within the margin of a natural frequency. Where only the second applies, with no listed crossing
  in that stretch, it's a **near miss**.
- Risky speeds merge into shaded **bands** (B1, …). Each is listed with all of its **causes**, and a
  cause is one ray against one mode.
- The speeds that the bands leave are the **clear windows**. The middle of each is **recommended**.

### Runs

A run's exact speed is its motor rpm, and its **wanted** speed is that rounded to a tenth. Each run
gets one of three verdicts:

- It's **clear** if its wanted speed is in a clear window, and it's set there.
- Otherwise it's **moved** to the nearest clear tenth within its leeway, or to the slower in a tie.
- It's **blocked** if there's no such tenth.

The rpm is the setting, and the m/s is only for reading. Under the verdict is what shades the wanted
speed. A blocked run then gives the nearest clear speed. A set one gives the **closest** ray and
mode, with their gap as a share of the natural frequency.

In the diagram, a set speed is a black line with a diamond. A blocked run is a dashed red line with
a cross, at its wanted speed if that's in the range. A pitch adds a scale in m/s.

### Drift and room

A motor doesn't hold its speed exactly, and the **drift** says how far it may wander. It's in whole
tenths of an rpm, and is 0 if it's left out. A clear speed's **room** is its distance to the nearer
end of its clear window, not counting an end of the speed range. Room beyond the drift, or with no
end to count, is taken as the drift.

A moved run goes on past its nearest clear tenth by up to the drift, in the direction that it was
moved, and stays in that window and within its leeway. It's set on the tenth with the most room, and
on the furthest in a tie. A set run with less room than the drift has a line such as
`room: 1.1 rpm, less than the drift`. A blocked run and its nearest clear speed ignore the drift,
and so do the recommended speeds.

## Options and exit codes

- `--margin 8%` uses that margin in place of the file's. The `%` is needed here too.
- `--svg FILE` saves the diagram, and `--svg -` prints it in place of the report.
- A drive file named `-` is standard input.

`--svg` replaces an ordinary file, named directly or through a link, only if it's empty or begins
with `<svg`. Otherwise the file is left as it is, no report is printed, and the exit code is 3.

The exit code is 1 for a mistake in the drive file, 2 for a wrong option or a file that can't be
read, and 3 if the output can't be written. A blocked run doesn't change it.

## Warnings and limits

- **A set speed may be right beside a band.** A clear run stays at its wanted speed whatever the
  drift, and a moved one may get less room than the drift.
- **A lost `mode` line can go unnoticed** where no blank line separates two modes. Its measurements
  then join the mode above, so put a blank line between modes.
- **A lost `shaft` line can go unnoticed,** since a blank line doesn't end a shaft. Its wheels join
  the shaft above. That's refused if it links two wheels on one shaft or locks the train. But if the
  two shafts turn at the same rate and aren't linked directly, it's accepted, and the lost shaft
  isn't named as a cause.
- Multiples of a rate (harmonics) aren't drawn or avoided.
- A ring of gears isn't checked for jamming. It's accepted if its ratios agree.
- `--svg` looks at a file just before it saves, so it doesn't see what another program writes there
  in between.

## What's proved

The proofs start from the drive as it was read, and cover the results that are worked out from it.
They don't cover how those are printed or drawn. They hold whenever the program finishes, and don't
rule out a crash. `stet prove` checks them.

**The gear train is exact.** Linked wheels pass exactly the same number of teeth, and no other rates
would do that. Every shaft and wheel is on a ray of its exact rate, and a ray has no other parts. A
train is refused only if a shaft is cut off from the motor, or if no rates would do. Adding,
multiplying, dividing and comparing fractions never rounds or overflows.

**No risky speed is missed.** A mode's curve passes through its measurements, runs straight between
them and is level beyond them. Wherever a ray meets that curve, and the margin there reaches the
range, a crossing of that ray and that mode is listed. Each stretch in the range where a ray is
within the margin of a mode is found too, and is a near miss if none of their listed crossings is in
it. Each crossing and each stretch is real, is between the ray and the mode that it names, and does
reach the range, at least by its margin.

**A band has all of its causes, and no others.** It's no wider than they are, rounded outward to a
tenth of an rpm. The clear windows are exactly the tenths in the range that no band shades, and each
goes on until it meets a band or an end of the range.

**A recommended or set speed is clear.** It's in a clear window, which for a recommended speed is
its own. It's outside the margin of every listed crossing, and no ray is within the margin of a
natural frequency there.

**Each run gets the right verdict.** A speed in m/s is turned into motor rpm exactly, and one in rpm
is taken as it's given. A run is set at its wanted speed if that's clear, and otherwise only within
its leeway. It's blocked only if no clear tenth is within its leeway, and its "nearest clear" speed
is then the nearest there is. A run has every cause that shades its wanted speed, each with its
band, and no others.

**A moved run gets the most room that it can,** by the rule under "Drift and room". So drift never
takes it out of the window of its nearest clear tenth, or leaves it less room than it would have
there. A set run is found to be short of room exactly when a shaded speed is within the drift of it,
and its room is then a tenth less than its distance to the nearest one. Given the same clear
windows, drift changes no run's verdict, no clear run's speed and no blocked run's nearest clear
speed.

**Saving the diagram replaces an ordinary file only if it was empty or began with `<svg`** when it
was looked at. The proof leaves out the names of standard output and standard error, such as
`/dev/stdout`.

Three rules are checked on every call. The ratios around a loop agree, or else the train is refused.
A mode's measurements are in order of speed. Reducing a fraction leaves no remainder.

## What's only tested

The following have tests but no proof. `stet test --scripts` runs the tests.

- The drive file and the options are read correctly, and each mistake gets its message and its exit
  code.
- Parts with the same rate share one ray. Each crossing is listed once and whole, each clear window
  is listed once, and the lists are in order. A stretch with a listed crossing isn't also called a
  near miss.
- A recommended speed is the middle of its window. Speeds that weren't measured, or are outside the
  range, get their notes.
- A set run names the closest ray and mode, and a run's causes come once each, in their band's
  order.
- Drift changes no band, no window and no table but the runs', and a drift of 0 changes nothing. The
  proof that drift changes no verdict rests on this.
- The report and the diagram show the results. That includes turning causes into names, and writing
  a run's wanted speed, its m/s and its `room` line.
- The diagram is saved wherever it may be. Standard output and standard error are printed to, and so
  replace nothing.

A slow, separate model works out the answers for small generated drives, with gears, idlers, chains,
branches and loops. src/model.tests compares it with every row of the report, and with where the
diagram draws each band, recommended speed and crossing. The options, the messages about mistakes,
and the rest of the diagram, with its runs and its scale in m/s, have smaller tests of their own.
