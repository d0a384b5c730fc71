// Drive files, and all that the command prints for each.
import server/scenarios { CommandResult, run_command }
import ./main { escalator, hoist, refusal, with_tool }

fn expect_report(drive: Str, expected: Str) {
  with_tool(() => {
    expect run_command("-", input: drive) == CommandResult { stdout: expected }
  })
}

test "the report on a drive that was worked out by hand" with scenarios {
  expected = """
    Hoist
    Motor speeds 150.0 to 1000.0 rpm, margin 10%

    Recommended speeds
        rpm     Clear window  Notes
      165.0   150.0 to 179.9
      380.0   220.1 to 539.9  widest window
      863.0  726.1 to 1000.0  not measured at this speed: frame

    Speeds to avoid
      Band             rpm  Causes
      B1    180.0 to 220.0  pinion, wheel (R3) against frame
      B2    540.0 to 726.0  rotor (R2) against frame
                            pinion, wheel (R3) against cover

    Crossings
      Crossing    rpm     Hz  Band  Cause
      C1        200.0  10.00  B1    pinion, wheel (R3) against frame
      C2        600.0  10.00  B2    rotor (R2) against frame
      C3        660.0  33.00  B2    pinion, wheel (R3) against cover

    Rays
      Ray  Per motor turn  Hz at 1000.0 rpm  Parts
      R1              3/7             7.143  drum (turning)
      R2                1            16.667  rotor (turning)
      R3                3            50.000  pinion (3 teeth), wheel (7 teeth)

    """
  with_tool(() => {
    expect run_command("hoist") == CommandResult { stdout: expected }
    expect run_command("-", input: hoist) == CommandResult { stdout: expected }
  })
}

test "the report on the example escalator and its runs" with scenarios {
  expected = """
    Escalator 4, upper drive
    Motor speeds 200.0 to 1500.0 rpm, margin 5%

    Running speeds
      Run         Wanted rpm  Set rpm    m/s  Result
      standby          383.3    383.3  0.200  clear
                                              closest: drive sprocket, main sprocket (R6) against truss bounce, 14.3% apart
                                              not measured at this speed: landing plate hum
      rated            958.3    958.3  0.500  clear
                                              closest: motor rotor (R7) against machine bed rock, 14.6% apart
      rush hour       1245.8   1280.6  0.668  moved
                                              in B4: drive sprocket, main sprocket (R6) against machine bed rock
                                              closest: drive sprocket, main sprocket (R6) against machine bed rock, 5.0% apart
      metro           1437.5        -      -  blocked
                                              in B5: step sprocket (R4) against truss bounce
                                              nearest clear: 1375.0 rpm
      inspection       320.0    297.6  0.155  moved
                                              in B1: motor rotor (R7) against truss bounce
                                              in B1: drive sprocket, main sprocket (R6) against truss bounce
                                              closest: motor rotor (R7) against truss bounce, 5.0% apart
                                              not measured at this speed: landing plate hum

    Recommended speeds
         rpm      Clear window  Notes
       249.0    200.0 to 297.6  not measured at this speed: landing plate hum
       429.0    351.7 to 506.7
       633.0    562.5 to 703.9
       962.0   848.4 to 1075.8  widest window
      1328.0  1280.6 to 1375.0

    Speeds to avoid
      Band               rpm  Causes
      B1      297.7 to 351.6  motor rotor (R7) against truss bounce
                              drive sprocket, main sprocket (R6) against truss bounce
      B2      506.8 to 562.4  worm, worm wheel (R8) against machine bed rock
      B3      704.0 to 848.3  handrail driver, handrail sprocket (R5) against truss bounce
                              worm, worm wheel (R8) against landing plate hum
      B4    1075.9 to 1280.5  motor rotor (R7) against machine bed rock
                              drive sprocket, main sprocket (R6) against machine bed rock
      B5    1375.1 to 1500.0  step sprocket (R4) against truss bounce
                              motor rotor (R7) against landing plate hum

    Crossings
      Crossing     rpm     Hz  Band  Cause
      C1         313.7   5.23  B1    motor rotor (R7) against truss bounce
      C2         334.5   5.23  B1    drive sprocket, main sprocket (R6) against truss bounce
      C3         534.5  17.82  B2    worm, worm wheel (R8) against machine bed rock
      C4         743.9   5.37  B3    handrail driver, handrail sprocket (R5) against truss bounce
      C5         807.9  26.93  B3    worm, worm wheel (R8) against landing plate hum
      C6        1136.2  18.94  B4    motor rotor (R7) against machine bed rock
      C7        1215.3  19.02  B4    drive sprocket, main sprocket (R6) against machine bed rock
      C8        1451.5   5.59  B5    step sprocket (R4) against truss bounce
      C9        1554.0  25.90  B5    motor rotor (R7) against landing plate hum; outside the speed range; not measured at this speed

    Rays
      Ray  Per motor turn  Hz at 1500.0 rpm  Parts
      R1          46/3185             0.361  main shaft (turning)
      R2         138/8281             0.417  handrail shaft (turning)
      R3             2/49             1.020  gearbox output (turning)
      R4         736/3185             5.777  step sprocket (16 teeth)
      R5          276/637            10.832  handrail driver (30 teeth), handrail sprocket (26 teeth)
      R6            46/49            23.469  drive sprocket (23 teeth), main sprocket (65 teeth)
      R7                1            25.000  motor rotor (turning)
      R8                2            50.000  worm (2 teeth), worm wheel (49 teeth)

    """
  with_tool(() => {
    scenarios.write_file("escalator", escalator)
    expect run_command("escalator") == CommandResult { stdout: expected }
  })
}

test "a drift of 8 rpm changes only the example's moved runs" with scenarios {
  expected = """
    Running speeds
      Run         Wanted rpm  Set rpm    m/s  Result
      standby          383.3    383.3  0.200  clear
                                              closest: drive sprocket, main sprocket (R6) against truss bounce, 14.3% apart
                                              not measured at this speed: landing plate hum
      rated            958.3    958.3  0.500  clear
                                              closest: motor rotor (R7) against machine bed rock, 14.6% apart
      rush hour       1245.8   1288.6  0.672  moved
                                              in B4: drive sprocket, main sprocket (R6) against machine bed rock
                                              closest: drive sprocket, main sprocket (R6) against machine bed rock, 5.6% apart
      metro           1437.5        -      -  blocked
                                              in B5: step sprocket (R4) against truss bounce
                                              nearest clear: 1375.0 rpm
      inspection       320.0    289.6  0.151  moved
                                              in B1: motor rotor (R7) against truss bounce
                                              in B1: drive sprocket, main sprocket (R6) against truss bounce
                                              closest: motor rotor (R7) against truss bounce, 7.5% apart
                                              not measured at this speed: landing plate hum
    """
  with_tool(() => {
    scenarios.write_file("escalator", escalator)
    scenarios.write_file("drifting", concat([escalator, "drift 8 rpm"]))
    var sections = run_command("escalator").stdout.split_text("\n\n").map(each => Text(each))
    sections[1] = expected
    expect run_command("drifting") == CommandResult { stdout: sections.join("\n\n") }
  })
}

test "a near miss blocks a run, with no crossing" with scenarios {
  drive = """
    speeds 100.0 to 2000.0 rpm
    margin 5%
    motor rotor
    mode hum
      at 600 rpm 10.1 Hz
      at 1200 rpm 20.2 Hz
      at 1300 rpm 90 Hz
    run rated 900 rpm within 10%

    """
  expected = """
    Drive resonance speed map
    Motor speeds 100.0 to 2000.0 rpm, margin 5%

    Running speeds
      Run    Wanted rpm  Set rpm  Result
      rated       900.0        -  blocked
                                  in B1: rotor (R1) against hum
                                  nearest clear: 1201.4 rpm

    Recommended speeds
         rpm      Clear window  Notes
       338.0    100.0 to 575.6  not measured at this speed: hum
      1601.0  1201.4 to 2000.0  widest window; not measured at this speed: hum

    Speeds to avoid
      Band              rpm  Causes
      B1    575.7 to 1201.3  rotor (R1) against hum

    Crossings
      None.

    Near misses: within the margin of a natural frequency, away from any listed crossing
                  rpm  Band  Cause
      575.7 to 1201.3  B1    rotor (R1) against hum; reaches beyond the measurements

    Rays
      Ray  Per motor turn  Hz at 2000.0 rpm  Parts
      R1                1            33.333  rotor (turning)

    """
  expect_report(drive, expected)
}

test "a ray that runs along a mode is one crossing" with scenarios {
  drive = """
    speeds 100.0 to 2000.0 rpm
    margin 10%
    motor rotor
    mode hum
      at 600 rpm 10 Hz
      at 1200 rpm 20 Hz

    """
  expected = """
    Drive resonance speed map
    Motor speeds 100.0 to 2000.0 rpm, margin 10%

    Recommended speeds
         rpm      Clear window  Notes
       320.0    100.0 to 539.9  not measured at this speed: hum
      1660.0  1320.1 to 2000.0  widest window; not measured at this speed: hum

    Speeds to avoid
      Band              rpm  Causes
      B1    540.0 to 1320.0  rotor (R1) against hum

    Crossings
      Crossing              rpm              Hz  Band  Cause
      C1        600.0 to 1200.0  10.00 to 20.00  B1    rotor (R1) against hum

    Rays
      Ray  Per motor turn  Hz at 2000.0 rpm  Parts
      R1                1            33.333  rotor (turning)

    """
  expect_report(drive, expected)
}

test "a loop through an idler and a long chain, which one tooth more would lock" with scenarios {
  drive = """
    speeds 100.0 to 200.0 rpm
    margin 5%
    motor rotor
      gear pinion 20 teeth
      sprocket small 10 teeth
    shaft lay
      gear idler 31 teeth
    shaft drum
      gear wheel 40 teeth
      sprocket large 20 teeth
    shaft tensioner
      sprocket jockey 7 teeth
    mesh pinion idler
    mesh idler wheel
    chain small large jockey
    mode panel
      at 100 rpm 90 Hz
      at 200 rpm 91 Hz

    """
  expected = """
    Drive resonance speed map
    Motor speeds 100.0 to 200.0 rpm, margin 5%

    Recommended speeds
        rpm    Clear window  Notes
      150.0  100.0 to 200.0  widest window

    Speeds to avoid
      None.

    Crossings
      None.

    Rays
      Ray  Per motor turn  Hz at 200.0 rpm  Parts
      R1              1/2            1.667  drum (turning)
      R2            20/31            2.151  lay (turning)
      R3                1            3.333  rotor (turning)
      R4             10/7            4.762  tensioner (turning)
      R5               10           33.333  small (10 teeth), large (20 teeth), jockey (7 teeth)
      R6               20           66.667  pinion (20 teeth), idler (31 teeth), wheel (40 teeth)

    """
  expect_report(drive, expected)
  with_tool(() => {
    expect run_command("-", input: drive.replace("large 20", "large 21")) == refusal(
      1,
      "the train is locked: \"idler\" and \"wheel\" are in a loop whose ratios disagree",
    )
  })
}

test "a shallow crossing is named first in its band, since its shading starts first"
    with scenarios {
  drive = """
    speeds 100.0 to 2000.0 rpm
    margin 5%
    motor rotor

      gear fan 2 teeth
    mode level
      at 2000 rpm 24 Hz
      at 0 rpm 24 Hz
    mode shallow
      at 1200 rpm 19.8 Hz
      at 600 rpm 10.2 Hz
    run rated 700 rpm

    """
  expected = """
    Drive resonance speed map
    Motor speeds 100.0 to 2000.0 rpm, margin 5%

    Running speeds
      Run    Wanted rpm  Set rpm  Result
      rated       700.0        -  blocked
                                  in B2: rotor (R1) against shallow
                                  in B2: fan (R2) against level
                                  nearest clear: 581.3 rpm

    Recommended speeds
         rpm      Clear window  Notes
       195.0    100.0 to 290.6  not measured at this speed: shallow
       451.0    321.4 to 581.3  not measured at this speed: shallow
      1308.0  1247.5 to 1367.9  not measured at this speed: shallow
      1756.0  1512.1 to 2000.0  widest window; not measured at this speed: shallow

    Speeds to avoid
      Band               rpm  Causes
      B1      290.7 to 321.3  fan (R2) against shallow
      B2     581.4 to 1247.4  rotor (R1) against shallow
                              fan (R2) against level
      B3    1368.0 to 1512.0  rotor (R1) against level

    Crossings
      Crossing     rpm     Hz  Band  Cause
      C1         306.0  10.20  B1    fan (R2) against shallow; not measured at this speed
      C2         720.0  24.00  B2    fan (R2) against level
      C3         900.0  15.00  B2    rotor (R1) against shallow
      C4        1440.0  24.00  B3    rotor (R1) against level

    Rays
      Ray  Per motor turn  Hz at 2000.0 rpm  Parts
      R1                1            33.333  rotor (turning)
      R2                2            66.667  fan (2 teeth)

    """
  expect_report(drive, expected)
}

test "a window of one tenth at an end of the range has no room" with scenarios {
  drive = """
    speeds 569.9 to 900.0 rpm
    margin 5%
    motor rotor
    mode sway
      at 0 rpm 10 Hz
      at 1000 rpm 10 Hz
    run edge 569.9 rpm
    run low 575 rpm within 2%
    drift 8 rpm

    """
  expected = """
    Drive resonance speed map
    Motor speeds 569.9 to 900.0 rpm, margin 5%

    Running speeds
      Run   Wanted rpm  Set rpm  Result
      edge       569.9    569.9  clear
                                 room: 0.0 rpm, less than the drift
                                 closest: rotor (R1) against sway, 5.0% apart
      low        575.0    569.9  moved
                                 in B1: rotor (R1) against sway
                                 room: 0.0 rpm, less than the drift
                                 closest: rotor (R1) against sway, 5.0% apart

    Recommended speeds
        rpm    Clear window  Notes
      569.9  569.9 to 569.9
      765.0  630.1 to 900.0  widest window

    Speeds to avoid
      Band             rpm  Causes
      B1    570.0 to 630.0  rotor (R1) against sway

    Crossings
      Crossing    rpm     Hz  Band  Cause
      C1        600.0  10.00  B1    rotor (R1) against sway

    Rays
      Ray  Per motor turn  Hz at 900.0 rpm  Parts
      R1                1           15.000  rotor (turning)

    """
  expect_report(drive, expected)
}
