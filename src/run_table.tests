// The table of running speeds, as the command prints it.
import server/scenarios { CommandResult, run_command }
import ./main { with_tool }

pub fn swaying(speeds: Str) -> Text {
  "speeds {speeds} rpm\nmargin 10%\nmotor rotor\nmode sway\nat 0 rpm 10 Hz\nat 1000 rpm 10 Hz\n"
}

// Checks that the lines `runs` put this table first in the drive's report, and change nothing else.
fn expect_run_table(drive: Str, runs: Str, expected: Str, command: Str = "-") {
  with_tool(() => {
    (heading, some(tables)) =
      run_command(command, input: drive).stdout.cut_text("\n\n") else panic("a report has tables")
    expect run_command(command, input: drive + runs)
      == CommandResult { stdout: "{heading}\n\n{expected}\n\n{tables}" }
  })
}

test "runs on a tie, on a band's edge and outside the range" with scenarios {
  runs = """
    run tie 600 rpm within 20%
    run tight 600 rpm within 10%
    run fixed 660 rpm
    run half 660.05 rpm
    run over 1000 rpm within 10%
    run under 250 rpm within 10%
    """
  expected = """
    Running speeds
      Run    Wanted rpm  Set rpm  Result
      tie         600.0    539.9  moved
                                  in B1: rotor (R1) against sway
                                  closest: rotor (R1) against sway, 10.0% apart
      tight       600.0        -  blocked
                                  in B1: rotor (R1) against sway
                                  nearest clear: 539.9 rpm
      fixed       660.0        -  blocked
                                  in B1: rotor (R1) against sway
                                  nearest clear: 660.1 rpm
      half        660.1    660.1  clear
                                  closest: rotor (R1) against sway, 10.0% apart
      over       1000.0    900.0  moved
                                  outside the speed range
                                  closest: rotor (R1) against sway, 50.0% apart
      under       250.0        -  blocked
                                  outside the speed range
                                  nearest clear: 300.0 rpm
    """
  expect_run_table(swaying("300.0 to 900.0"), runs, expected)
}

test "a run in a range with no clear speed" with scenarios {
  expected = """
    Running speeds
      Run    Wanted rpm  Set rpm  Result
      rated       600.0        -  blocked
                                  in B1: rotor (R1) against sway
    """
  expect_run_table(swaying("550.0 to 650.0"), "run rated 600 rpm within 50%", expected)
}

test "--margin decides whether a run is clear" with scenarios {
  expected = """
    Running speeds
      Run    Wanted rpm  Set rpm  Result
      rated       560.0    560.0  clear
                                  closest: rotor (R1) against sway, 6.6% apart
    """
  expect_run_table(
    swaying("300.0 to 900.0"),
    "run rated 560 rpm within 2%",
    expected,
    "- --margin 5%",
  )
}

test "runs in m/s, at a speed that wasn't measured and on two crossings" with scenarios {
  drive = """
    speeds 300.0 to 900.0 rpm
    margin 10%
    motor rotor
      sprocket step 2 teeth
    mode sway
      at 450 rpm 10 Hz
      at 800 rpm 10 Hz
    mode hum
      at 0 rpm 20 Hz
      at 1000 rpm 20 Hz

    """
  runs = """
    pitch step 25 mm
    run slow 0.35 m/s
    run rated 0.48 m/s within 10%
    """
  expected = """
    Running speeds
      Run    Wanted rpm  Set rpm    m/s  Result
      slow        420.0    420.0  0.350  clear
                                         closest: rotor (R1) against sway, 30.0% apart
                                         not measured at this speed: sway
      rated       576.0    539.9  0.450  moved
                                         in B2: rotor (R1) against sway
                                         in B2: step (R2) against hum
                                         closest: rotor (R1) against sway, 10.0% apart
    """
  expect_run_table(drive, runs, expected)
}

test "drift moves a run on, and leaves a clear one and a blocked one" with scenarios {
  runs = """
    run tie 600 rpm within 20%
    run high 640 rpm within 10%
    run edge 660.1 rpm within 10%
    run tight 600 rpm within 10%
    drift 12.5 rpm
    """
  expected = """
    Running speeds
      Run    Wanted rpm  Set rpm  Result
      tie         600.0    527.4  moved
                                  in B1: rotor (R1) against sway
                                  closest: rotor (R1) against sway, 12.1% apart
      high        640.0    672.6  moved
                                  in B1: rotor (R1) against sway
                                  closest: rotor (R1) against sway, 12.1% apart
      edge        660.1    660.1  clear
                                  room: 0.0 rpm, less than the drift
                                  closest: rotor (R1) against sway, 10.0% apart
      tight       600.0        -  blocked
                                  in B1: rotor (R1) against sway
                                  nearest clear: 539.9 rpm
    """
  expect_run_table(swaying("300.0 to 900.0"), runs, expected)
}

test "drift applies to a run that's moved in from outside the range" with scenarios {
  runs = "run over 950 rpm within 10%\nrun under 280 rpm within 20%"
  expected = """
    Running speeds
      Run    Wanted rpm  Set rpm  Result
      over        950.0    880.0  moved
                                  outside the speed range
                                  closest: rotor (R1) against sway, 46.6% apart
      under       280.0    320.0  moved
                                  outside the speed range
                                  closest: rotor (R1) against sway, 46.6% apart
    """
  expect_run_table("drift 20 rpm\n" + swaying("300.0 to 900.0"), runs, expected)
}

test "a run's m/s and its notes follow the drift" with scenarios {
  drive = """
    speeds 300.0 to 900.0 rpm
    margin 10%
    motor rotor
      sprocket step 1 teeth
    mode sway
      at 535 rpm 10 Hz
      at 1000 rpm 10 Hz
    pitch step 50 mm

    """
  expected = """
    Running speeds
      Run    Wanted rpm  Set rpm    m/s  Result
      rated       552.0    529.9  0.442  moved
                                         in B1: rotor, step (R1) against sway
                                         closest: rotor, step (R1) against sway, 11.6% apart
                                         not measured at this speed: sway
    """
  expect_run_table(drive, "run rated 0.46 m/s within 10%\ndrift 10 rpm", expected)
}

test "a drift of 0 leaves a moved run on the nearest clear tenth" with scenarios {
  expected = """
    Running speeds
      Run    Wanted rpm  Set rpm  Result
      rated       640.0    660.1  moved
                                  in B1: rotor (R1) against sway
                                  closest: rotor (R1) against sway, 10.0% apart
    """
  expect_run_table(swaying("300.0 to 900.0"), "run rated 640 rpm within 10%\ndrift 0 rpm", expected)
}

// A bare motor with two level modes, at these frequencies.
fn two_modes(low: Str, high: Str) -> Text {
  """
    speeds 100.0 to 1500.0 rpm
    margin 5%
    motor rotor
    mode low
      at 0 rpm {low} Hz
      at 1500 rpm {low} Hz
    mode high
      at 0 rpm {high} Hz
      at 1500 rpm {high} Hz

    """
}

test "a clear or moved run says if it has less room than the drift" with scenarios {
  runs = """
    run up 625 rpm within 5%
    run down 640 rpm within 5%
    run tight 625 rpm within 1%
    run roomy 700 rpm within 5%
    run near 562 rpm
    run enough 561.9 rpm
    drift 8 rpm
    """
  expected = """
    Running speeds
      Run     Wanted rpm  Set rpm  Result
      up           625.0    632.8  moved
                                   in B1: rotor (R1) against low
                                   room: 2.6 rpm, less than the drift
                                   closest: rotor (R1) against high, 5.4% apart
      down         640.0    632.7  moved
                                   in B2: rotor (R1) against high
                                   room: 2.6 rpm, less than the drift
                                   closest: rotor (R1) against high, 5.4% apart
      tight        625.0    631.2  moved
                                   in B1: rotor (R1) against low
                                   room: 1.1 rpm, less than the drift
                                   closest: rotor (R1) against low, 5.2% apart
      roomy        700.0    710.6  moved
                                   in B2: rotor (R1) against high
                                   closest: rotor (R1) against high, 6.2% apart
      near         562.0    562.0  clear
                                   room: 7.9 rpm, less than the drift
                                   closest: rotor (R1) against low, 6.3% apart
      enough       561.9    561.9  clear
                                   closest: rotor (R1) against low, 6.3% apart
    """
  expect_run_table(two_modes("10", "11.15"), runs, expected)
}

test "a run that the drift could carry over a band is short of room" with scenarios {
  runs = """
    run rated 605 rpm within 5%
    drift 17 rpm
    """
  expected = """
    Running speeds
      Run    Wanted rpm  Set rpm  Result
      rated       605.0    608.3  moved
                                  in B1: rotor (R1) against low
                                  room: 2.2 rpm, less than the drift
                                  closest: rotor (R1) against high, 1.3% apart
    """
  expect_run_table(two_modes("10", "10.28"), runs, expected, "- --margin 1% --svg map.svg")
}

test "an end of the speed range takes no room from a run" with scenarios {
  runs = """
    run over 1510 rpm within 5%
    run inside 1485 rpm within 5%
    run under 95 rpm within 20%
    run slow 104 rpm within 20%
    drift 8 rpm
    """
  expected = """
    Running speeds
      Run     Wanted rpm  Set rpm  Result
      over        1510.0   1498.7  moved
                                   outside the speed range
                                   closest: rotor (R1) against high, 5.5% apart
      inside      1485.0   1498.7  moved
                                   in B2: rotor (R1) against high
                                   closest: rotor (R1) against high, 5.5% apart
      under         95.0    100.0  moved
                                   outside the speed range
                                   room: 2.5 rpm, less than the drift
                                   closest: rotor (R1) against low, 7.4% apart
      slow         104.0    100.0  moved
                                   in B1: rotor (R1) against low
                                   room: 2.5 rpm, less than the drift
                                   closest: rotor (R1) against low, 7.4% apart
    """
  expect_run_table(two_modes("1.8", "23.66"), runs, expected)
}
