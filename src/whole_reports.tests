// Drive files, and all that the command prints for each.
import server/scenarios { CommandResult, run_command }
import ./main { refusal, with_tool }

fn expect_report(drive: Str, expected: Str) {
  with_tool(() => {
    expect run_command("-", input: drive) == CommandResult { stdout: expected }
  })
}

test "a near miss blocks a run, with no crossing" with scenarios {
  drive = """
    speeds 100.0 to 2000.0 rpm
    margin 5%
    motor rotor
    mode hum
      at 600 rpm 10.1 Hz
      at 1200 rpm 20.2 Hz
      at 1300 rpm 90 Hz
    run rated 900 rpm within 10%

    """
  expected = """
    Drive resonance speed map
    Motor speeds 100.0 to 2000.0 rpm, margin 5%

    Running speeds
      Run    Wanted rpm  Set rpm  Result
      rated       900.0        -  blocked
                                  in B1: rotor (R1) against hum
                                  nearest clear: 1201.4 rpm

    Recommended speeds
         rpm      Clear window  Notes
       338.0    100.0 to 575.6  not measured at this speed: hum
      1601.0  1201.4 to 2000.0  widest window; not measured at this speed: hum

    Speeds to avoid
      Band              rpm  Causes
      B1    575.7 to 1201.3  rotor (R1) against hum

    Crossings
      None.

    Near misses: within the margin of a natural frequency, away from any listed crossing
                  rpm  Band  Cause
      575.7 to 1201.3  B1    rotor (R1) against hum; reaches beyond the measurements

    Rays
      Ray  Per motor turn  Hz at 2000.0 rpm  Parts
      R1                1            33.333  rotor (turning)

    """
  expect_report(drive, expected)
}

test "a ray that runs along a mode is one crossing" with scenarios {
  drive = """
    speeds 100.0 to 2000.0 rpm
    margin 10%
    motor rotor
    mode hum
      at 600 rpm 10 Hz
      at 1200 rpm 20 Hz

    """
  expected = """
    Drive resonance speed map
    Motor speeds 100.0 to 2000.0 rpm, margin 10%

    Recommended speeds
         rpm      Clear window  Notes
       320.0    100.0 to 539.9  not measured at this speed: hum
      1660.0  1320.1 to 2000.0  widest window; not measured at this speed: hum

    Speeds to avoid
      Band              rpm  Causes
      B1    540.0 to 1320.0  rotor (R1) against hum

    Crossings
      Crossing              rpm              Hz  Band  Cause
      C1        600.0 to 1200.0  10.00 to 20.00  B1    rotor (R1) against hum

    Rays
      Ray  Per motor turn  Hz at 2000.0 rpm  Parts
      R1                1            33.333  rotor (turning)

    """
  expect_report(drive, expected)
}

test "a loop through an idler and a long chain, which one tooth more would lock" with scenarios {
  drive = """
    speeds 100.0 to 200.0 rpm
    margin 5%
    motor rotor
      gear pinion 20 teeth
      sprocket small 10 teeth
    shaft lay
      gear idler 31 teeth
    shaft drum
      gear wheel 40 teeth
      sprocket large 20 teeth
    shaft tensioner
      sprocket jockey 7 teeth
    mesh pinion idler
    mesh idler wheel
    chain small large jockey
    mode panel
      at 100 rpm 90 Hz
      at 200 rpm 91 Hz

    """
  expected = """
    Drive resonance speed map
    Motor speeds 100.0 to 200.0 rpm, margin 5%

    Recommended speeds
        rpm    Clear window  Notes
      150.0  100.0 to 200.0  widest window

    Speeds to avoid
      None.

    Crossings
      None.

    Rays
      Ray  Per motor turn  Hz at 200.0 rpm  Parts
      R1              1/2            1.667  drum (turning)
      R2            20/31            2.151  lay (turning)
      R3                1            3.333  rotor (turning)
      R4             10/7            4.762  tensioner (turning)
      R5               10           33.333  small (10 teeth), large (20 teeth), jockey (7 teeth)
      R6               20           66.667  pinion (20 teeth), idler (31 teeth), wheel (40 teeth)

    """
  expect_report(drive, expected)
  with_tool(() => {
    expect run_command("-", input: drive.replace("large 20", "large 21")) == refusal(
      1,
      "the train is locked: \"idler\" and \"wheel\" are in a loop whose ratios disagree",
    )
  })
}

test "a shallow crossing is named first in its band, since its shading starts first"
    with scenarios {
  drive = """
    speeds 100.0 to 2000.0 rpm
    margin 5%
    motor rotor

      gear fan 2 teeth
    mode level
      at 2000 rpm 24 Hz
      at 0 rpm 24 Hz
    mode shallow
      at 1200 rpm 19.8 Hz
      at 600 rpm 10.2 Hz
    run rated 700 rpm

    """
  expected = """
    Drive resonance speed map
    Motor speeds 100.0 to 2000.0 rpm, margin 5%

    Running speeds
      Run    Wanted rpm  Set rpm  Result
      rated       700.0        -  blocked
                                  in B2: rotor (R1) against shallow
                                  in B2: fan (R2) against level
                                  nearest clear: 581.3 rpm

    Recommended speeds
         rpm      Clear window  Notes
       195.0    100.0 to 290.6  not measured at this speed: shallow
       451.0    321.4 to 581.3  not measured at this speed: shallow
      1308.0  1247.5 to 1367.9  not measured at this speed: shallow
      1756.0  1512.1 to 2000.0  widest window; not measured at this speed: shallow

    Speeds to avoid
      Band               rpm  Causes
      B1      290.7 to 321.3  fan (R2) against shallow
      B2     581.4 to 1247.4  rotor (R1) against shallow
                              fan (R2) against level
      B3    1368.0 to 1512.0  rotor (R1) against level

    Crossings
      Crossing     rpm     Hz  Band  Cause
      C1         306.0  10.20  B1    fan (R2) against shallow; not measured at this speed
      C2         720.0  24.00  B2    fan (R2) against level
      C3         900.0  15.00  B2    rotor (R1) against shallow
      C4        1440.0  24.00  B3    rotor (R1) against level

    Rays
      Ray  Per motor turn  Hz at 2000.0 rpm  Parts
      R1                1            33.333  rotor (turning)
      R2                2            66.667  fan (2 teeth)

    """
  expect_report(drive, expected)
}

test "a window of one tenth at an end of the range has no room" with scenarios {
  drive = """
    speeds 569.9 to 900.0 rpm
    margin 5%
    motor rotor
    mode sway
      at 0 rpm 10 Hz
      at 1000 rpm 10 Hz
    run edge 569.9 rpm
    run low 575 rpm within 2%
    drift 8 rpm

    """
  expected = """
    Drive resonance speed map
    Motor speeds 569.9 to 900.0 rpm, margin 5%

    Running speeds
      Run   Wanted rpm  Set rpm  Result
      edge       569.9    569.9  clear
                                 room: 0.0 rpm, less than the drift
                                 closest: rotor (R1) against sway, 5.0% apart
      low        575.0    569.9  moved
                                 in B1: rotor (R1) against sway
                                 room: 0.0 rpm, less than the drift
                                 closest: rotor (R1) against sway, 5.0% apart

    Recommended speeds
        rpm    Clear window  Notes
      569.9  569.9 to 569.9
      765.0  630.1 to 900.0  widest window

    Speeds to avoid
      Band             rpm  Causes
      B1    570.0 to 630.0  rotor (R1) against sway

    Crossings
      Crossing    rpm     Hz  Band  Cause
      C1        600.0  10.00  B1    rotor (R1) against sway

    Rays
      Ray  Per motor turn  Hz at 900.0 rpm  Parts
      R1                1           15.000  rotor (turning)

    """
  expect_report(drive, expected)
}
