import ./bare_motor { BareMotor, mode }

fn BareMotor.report(self) -> Text { text(@survey()) }

// Returns the last column of "Speeds to avoid".
fn BareMotor.listed_causes(self) -> List<Text> { band_table(@survey()).rows.map(row => row[2]) }

// Its ray crosses the mode at 600 rpm.
const humming = BareMotor {
  speeds: "300 to 900",
  margin: "5%",
  modes: [mode("hum", ["0 rpm 10 Hz"])],
}

test "a range with no clear speed says so" {
  drive = BareMotor { speeds: "580 to 620", margin: "5%", modes: [mode("hum", ["600 rpm 10 Hz"])] }
  expect drive.report()
    .contains("Recommended speeds\n  None: no speed in the range is clear at this margin.\n")
}

test "a range with no crossing says so" {
  drive = BareMotor { speeds: "100 to 200", margin: "5%", modes: [mode("hum", ["600 rpm 10 Hz"])] }
  expect drive.report().contains("Speeds to avoid\n  None.\n\nCrossings\n  None.\n")
}

test "a crossing outside the range and the measurements is marked" {
  drive = BareMotor { speeds: "100 to 590", margin: "5%", modes: [mode("hum", ["100 rpm 10 Hz"])] }
  expect drive.report()
    .contains("rotor (R1) against hum; outside the speed range; not measured at this speed\n")
}

test "a ray that runs along a mode is listed from end to end" {
  along = mode("hum", ["600 rpm 10 Hz", "1200 rpm 20 Hz"])
  drive = BareMotor { speeds: "100 to 2000", margin: "5%", modes: [along] }
  expect drive.report()
    .contains("C1        600.0 to 1200.0  10.00 to 20.00  B1    rotor (R1) against hum\n")
}

test "a near miss is listed with its band" {
  skimmed = mode("hum", ["600 rpm 10.1 Hz", "1200 rpm 20.2 Hz", "1300 rpm 90 Hz"])
  drive = BareMotor { speeds: "100 to 2000", margin: "5%", modes: [skimmed] }
  expect drive.report()
    .contains("575.7 to 1201.3  B1    rotor (R1) against hum; reaches beyond the measurements\n")
}

test "a near miss that rests on an assumed frequency is marked" {
  // Below 590 rpm, the mode is only assumed to stay at 10 Hz.
  steep = mode("hum", ["590 rpm 10 Hz", "600 rpm 90 Hz"])
  drive = BareMotor { speeds: "100 to 1000", margin: "5%", modes: [steep] }
  expect drive.report()
    .contains("570.0 to 590.1  B1    rotor (R1) against hum; reaches beyond the measurements\n")
}

test "a band's causes are in order of where their shading starts, and not of their crossings" {
  // The shallow crossing at 900 rpm shades from 581.4, and the one at 720 rpm from 684.0.
  level = mode("level", ["0 rpm 12 Hz"])
  shallow = mode("shallow", ["600 rpm 10.2 Hz", "1200 rpm 19.8 Hz"])
  drive = BareMotor { speeds: "100 to 2000", margin: "5%", modes: [level, shallow] }
  expect drive.listed_causes() == ["rotor (R1) against shallow", "rotor (R1) against level"]
}

test "causes that start together go by crossing, and then by mode and ray" {
  // They all shade 600.0 rpm. The rays only skim the two rising modes, and `late` crosses at 606.
  drive = BareMotor {
    speeds: "600 to 610",
    margin: "5%",
    wheels: ["gear g 100 teeth", "gear h 101 teeth"],
    modes: [
      mode("high", ["300 rpm 515 Hz", "900 rpm 1545 Hz"]),
      mode("low", ["300 rpm 5.1 Hz", "900 rpm 15.3 Hz"]),
      mode("late", ["0 rpm 10.1 Hz"]),
      mode("tied", ["0 rpm 1000 Hz"]),
      mode("hum", ["0 rpm 10 Hz"]),
    ],
  }

  expect drive.listed_causes() == [
    "h (R3) against tied",
    "g (R2) against tied",
    "rotor (R1) against hum",
    "rotor (R1) against late",
    "g (R2) against high",
    "h (R3) against high",
    "rotor (R1) against low",
  ]
}

test "runs come first, in the file's order, and change nothing else" {
  drive = BareMotor { ..humming, modes: [mode("hum", ["0 rpm 10 Hz", "1000 rpm 10 Hz"])] }
  (heading, tables) = drive.report().cut_text("\n\n")
  runs = """
    Running speeds
      Run   Wanted rpm  Set rpm  Result
      fast      1000.0        -  blocked
                                 outside the speed range
                                 nearest clear: 900.0 rpm
      低速       250.1        -  blocked
                                 outside the speed range
                                 nearest clear: 300.0 rpm
    """
  expect BareMotor { ..drive, runs: ["fast 1000 rpm", "低速 250.05 rpm"] }.report()
    == "{heading}\n\n{runs}\n\n{tables else ""}"
}

test "a run names just the causes that shade its own speed" {
  // One band is 570.0 to 630.0 rpm for hum, and 627.0 to 693.0 for buzz.
  modes = humming.modes + [mode("buzz", ["0 rpm 11 Hz"])]
  printed = BareMotor { ..humming, modes, runs: ["r 630.05 rpm"] }.report()
  expect printed.contains("in B1: rotor (R1) against buzz\n") and printed.count("in B") == 1
}

test "a run that's outside the range names no cause, even on a crossing" {
  printed = BareMotor { ..humming, speeds: "300 to 590", runs: ["r 600 rpm"] }.report()
  expect printed.contains("  outside the speed range\n") and not printed.contains("in B")
}

test "a set run's closest gap is a share of the natural frequency, rounded down" {
  rising = mode("hum", ["100 rpm 8 Hz", "700 rpm 11 Hz"])
  drive = BareMotor { speeds: "0 to 2000", margin: "5%", modes: [rising] }
  closest = "closest: rotor (R1) against hum"
  (run, ending) = each(
    ("r 300 rpm", "44.4% apart\n\n"),
    ("r 60 rpm", "87.5% apart\n "),
    ("r 1319.9 rpm", "99.9% apart\n "),
  )
  expect BareMotor { ..drive, runs: [run] }.report().contains("{closest}, {ending}")

  slowest = mode("hum", ["0 rpm 0.{"0".repeat(29)}1 Hz"])
  printed = BareMotor { ..drive, modes: [slowest], runs: ["r 60 rpm"] }.report()
  expect printed.contains("{closest}, {"9".repeat(30)}00.0% apart\n")
}

test "in a tie for the closest, it's the first mode and then the first ray" {
  // At 60 rpm the rays are at 1, 3 and 9 Hz, and at a standstill they're all at 0.
  drive = BareMotor {
    speeds: "0 to 90",
    margin: "5%",
    wheels: ["gear g 3 teeth", "gear h 9 teeth"],
    modes: [mode("hum", ["0 rpm 6 Hz"]), mode("buzz", ["0 rpm 2 Hz"])],
  }

  turning = BareMotor { ..drive, runs: ["r 60 rpm"] }
  expect turning.report().contains("closest: g (R2) against hum, 50.0% apart\n")

  still = BareMotor { ..drive, runs: ["r 0.01 rpm"] }
  expect still.report().contains("closest: rotor (R1) against hum, 100.0% apart\n")
}

test "a set speed in m/s is rounded with halves going up" {
  // A pitch of 60 mm on one tooth makes 1 rpm 0.001 m/s.
  drive = BareMotor {
    ..humming,
    speeds: "0 to 500",
    wheels: ["gear g 1 tooth"],
    pitch: "g 60 mm",
    runs: ["r 0.20245 m/s"],
  }

  expect drive.report().contains("\n  r         202.5    202.5  0.203  clear\n")
}

test "a pitch with no runs changes nothing" {
  drive = BareMotor { ..humming, speeds: "0 to 500", wheels: ["gear g 2 teeth"] }
  expect BareMotor { ..drive, pitch: "g 60 mm" }.report() == drive.report()
}
