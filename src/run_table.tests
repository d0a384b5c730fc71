// The table of running speeds, as the command prints it.
import server/scenarios { CommandResult, run_command }
import ./bare_motor { BareMotor, mode }
import ./main { with_tool }

// It's risky from 540.0 to 660.0 rpm.
const sway = BareMotor {
  speeds: "300.0 to 900.0",
  margin: "10%",
  modes: [mode("sway", ["0 rpm 10 Hz", "1000 rpm 10 Hz"])],
}

// Checks that the drive's runs put this table first in its report, and that neither they nor its
// pitch and its drift change anything else.
fn expect_run_table(drive: BareMotor, expected: Str, command: Str = "-") {
  without_runs = BareMotor { ..drive, runs: [] }
  plain = BareMotor { ..without_runs, pitch: none, drift: none }
  with_tool(() => {
    printed = run_command(command, input: plain.source()).stdout
    expect run_command(command, input: without_runs.source()).stdout == printed

    (heading, some(tables)) = printed.cut_text("\n\n") else panic("a report has tables")
    expect run_command(command, input: drive.source())
      == CommandResult { stdout: "{heading}\n\n{expected}\n\n{tables}" }
  })
}

test "runs on a tie, on a band's edge and outside the range" with scenarios {
  drive = BareMotor {
    ..sway,
    runs: [
      "tie 600 rpm within 20%",
      "tight 600 rpm within 10%",
      "fixed 660 rpm",
      "half 660.05 rpm",
      "over 1000 rpm within 10%",
      "under 250 rpm within 10%",
    ],
  }

  expected = """
    Running speeds
      Run    Wanted rpm  Set rpm  Result
      tie         600.0    539.9  moved
                                  in B1: rotor (R1) against sway
                                  closest: rotor (R1) against sway, 10.0% apart
      tight       600.0        -  blocked
                                  in B1: rotor (R1) against sway
                                  nearest clear: 539.9 rpm
      fixed       660.0        -  blocked
                                  in B1: rotor (R1) against sway
                                  nearest clear: 660.1 rpm
      half        660.1    660.1  clear
                                  closest: rotor (R1) against sway, 10.0% apart
      over       1000.0    900.0  moved
                                  outside the speed range
                                  closest: rotor (R1) against sway, 50.0% apart
      under       250.0        -  blocked
                                  outside the speed range
                                  nearest clear: 300.0 rpm
    """
  expect_run_table(drive, expected)
}

test "a run in a range with no clear speed" with scenarios {
  drive = BareMotor { ..sway, speeds: "550.0 to 650.0", runs: ["rated 600 rpm within 50%"] }
  expected = """
    Running speeds
      Run    Wanted rpm  Set rpm  Result
      rated       600.0        -  blocked
                                  in B1: rotor (R1) against sway
    """
  expect_run_table(drive, expected)
}

test "--margin decides whether a run is clear" with scenarios {
  drive = BareMotor { ..sway, runs: ["rated 560 rpm within 2%"] }
  expected = """
    Running speeds
      Run    Wanted rpm  Set rpm  Result
      rated       560.0    560.0  clear
                                  closest: rotor (R1) against sway, 6.6% apart
    """
  expect_run_table(drive, expected, "- --margin 5%")
}

test "runs in m/s, at a speed that wasn't measured and on two crossings" with scenarios {
  drive = BareMotor {
    speeds: "300.0 to 900.0",
    margin: "10%",
    wheels: ["sprocket step 2 teeth"],
    modes: [
      mode("sway", ["450 rpm 10 Hz", "800 rpm 10 Hz"]),
      mode("hum", ["0 rpm 20 Hz", "1000 rpm 20 Hz"]),
    ],
    pitch: "step 25 mm",
    runs: ["slow 0.35 m/s", "rated 0.48 m/s within 10%"],
  }

  expected = """
    Running speeds
      Run    Wanted rpm  Set rpm    m/s  Result
      slow        420.0    420.0  0.350  clear
                                         closest: rotor (R1) against sway, 30.0% apart
                                         not measured at this speed: sway
      rated       576.0    539.9  0.450  moved
                                         in B2: rotor (R1) against sway
                                         in B2: step (R2) against hum
                                         closest: rotor (R1) against sway, 10.0% apart
    """
  expect_run_table(drive, expected)
}

test "drift moves a run on, and leaves a clear one and a blocked one" with scenarios {
  drive = BareMotor {
    ..sway,
    runs: [
      "tie 600 rpm within 20%",
      "high 640 rpm within 10%",
      "edge 660.1 rpm within 10%",
      "tight 600 rpm within 10%",
    ],
    drift: "12.5",
  }

  expected = """
    Running speeds
      Run    Wanted rpm  Set rpm  Result
      tie         600.0    527.4  moved
                                  in B1: rotor (R1) against sway
                                  closest: rotor (R1) against sway, 12.1% apart
      high        640.0    672.6  moved
                                  in B1: rotor (R1) against sway
                                  closest: rotor (R1) against sway, 12.1% apart
      edge        660.1    660.1  clear
                                  room: 0.0 rpm, less than the drift
                                  closest: rotor (R1) against sway, 10.0% apart
      tight       600.0        -  blocked
                                  in B1: rotor (R1) against sway
                                  nearest clear: 539.9 rpm
    """
  expect_run_table(drive, expected)
}

test "drift applies to a run that's moved in from outside the range" with scenarios {
  drive = BareMotor {
    ..sway,
    runs: ["over 950 rpm within 10%", "under 280 rpm within 20%"],
    drift: "20",
  }

  expected = """
    Running speeds
      Run    Wanted rpm  Set rpm  Result
      over        950.0    880.0  moved
                                  outside the speed range
                                  closest: rotor (R1) against sway, 46.6% apart
      under       280.0    320.0  moved
                                  outside the speed range
                                  closest: rotor (R1) against sway, 46.6% apart
    """
  expect_run_table(drive, expected)
}

test "a run's m/s and its notes follow the drift" with scenarios {
  drive = BareMotor {
    speeds: "300.0 to 900.0",
    margin: "10%",
    wheels: ["sprocket step 1 teeth"],
    modes: [mode("sway", ["535 rpm 10 Hz", "1000 rpm 10 Hz"])],
    pitch: "step 50 mm",
    runs: ["rated 0.46 m/s within 10%"],
    drift: "10",
  }

  expected = """
    Running speeds
      Run    Wanted rpm  Set rpm    m/s  Result
      rated       552.0    529.9  0.442  moved
                                         in B1: rotor, step (R1) against sway
                                         closest: rotor, step (R1) against sway, 11.6% apart
                                         not measured at this speed: sway
    """
  expect_run_table(drive, expected)
}

test "a drift of 0 leaves a moved run on the nearest clear tenth" with scenarios {
  drive = BareMotor { ..sway, runs: ["rated 640 rpm within 10%"], drift: "0" }
  expected = """
    Running speeds
      Run    Wanted rpm  Set rpm  Result
      rated       640.0    660.1  moved
                                  in B1: rotor (R1) against sway
                                  closest: rotor (R1) against sway, 10.0% apart
    """
  expect_run_table(drive, expected)
}

test "a clear or moved run says if it has less room than the drift" with scenarios {
  drive = BareMotor {
    speeds: "100.0 to 1500.0",
    margin: "5%",
    modes: [
      mode("low", ["0 rpm 10 Hz", "1500 rpm 10 Hz"]),
      mode("high", ["0 rpm 11.15 Hz", "1500 rpm 11.15 Hz"]),
    ],
    runs: [
      "up 625 rpm within 5%",
      "down 640 rpm within 5%",
      "tight 625 rpm within 1%",
      "roomy 700 rpm within 5%",
      "near 562 rpm",
      "enough 561.9 rpm",
    ],
    drift: "8",
  }

  expected = """
    Running speeds
      Run     Wanted rpm  Set rpm  Result
      up           625.0    632.8  moved
                                   in B1: rotor (R1) against low
                                   room: 2.6 rpm, less than the drift
                                   closest: rotor (R1) against high, 5.4% apart
      down         640.0    632.7  moved
                                   in B2: rotor (R1) against high
                                   room: 2.6 rpm, less than the drift
                                   closest: rotor (R1) against high, 5.4% apart
      tight        625.0    631.2  moved
                                   in B1: rotor (R1) against low
                                   room: 1.1 rpm, less than the drift
                                   closest: rotor (R1) against low, 5.2% apart
      roomy        700.0    710.6  moved
                                   in B2: rotor (R1) against high
                                   closest: rotor (R1) against high, 6.2% apart
      near         562.0    562.0  clear
                                   room: 7.9 rpm, less than the drift
                                   closest: rotor (R1) against low, 6.3% apart
      enough       561.9    561.9  clear
                                   closest: rotor (R1) against low, 6.3% apart
    """
  expect_run_table(drive, expected)
}

test "a run that the drift could carry over a band is short of room" with scenarios {
  drive = BareMotor {
    speeds: "100.0 to 1500.0",
    margin: "5%",
    modes: [
      mode("low", ["0 rpm 10 Hz", "1500 rpm 10 Hz"]),
      mode("high", ["0 rpm 10.28 Hz", "1500 rpm 10.28 Hz"]),
    ],
    runs: ["rated 605 rpm within 5%"],
    drift: "17",
  }

  expected = """
    Running speeds
      Run    Wanted rpm  Set rpm  Result
      rated       605.0    608.3  moved
                                  in B1: rotor (R1) against low
                                  room: 2.2 rpm, less than the drift
                                  closest: rotor (R1) against high, 1.3% apart
    """
  expect_run_table(drive, expected, "- --margin 1% --svg map.svg")
}

test "an end of the speed range takes no room from a run" with scenarios {
  drive = BareMotor {
    speeds: "100.0 to 1500.0",
    margin: "5%",
    modes: [
      mode("low", ["0 rpm 1.8 Hz", "1500 rpm 1.8 Hz"]),
      mode("high", ["0 rpm 23.66 Hz", "1500 rpm 23.66 Hz"]),
    ],
    runs: [
      "over 1510 rpm within 5%",
      "inside 1485 rpm within 5%",
      "under 95 rpm within 20%",
      "slow 104 rpm within 20%",
    ],
    drift: "8",
  }

  expected = """
    Running speeds
      Run     Wanted rpm  Set rpm  Result
      over        1510.0   1498.7  moved
                                   outside the speed range
                                   closest: rotor (R1) against high, 5.5% apart
      inside      1485.0   1498.7  moved
                                   in B2: rotor (R1) against high
                                   closest: rotor (R1) against high, 5.5% apart
      under         95.0    100.0  moved
                                   outside the speed range
                                   room: 2.5 rpm, less than the drift
                                   closest: rotor (R1) against low, 7.4% apart
      slow         104.0    100.0  moved
                                   in B1: rotor (R1) against low
                                   room: 2.5 rpm, less than the drift
                                   closest: rotor (R1) against low, 7.4% apart
    """
  expect_run_table(drive, expected)
}
