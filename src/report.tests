import ./drive_file

// The report on a bare motor, whose one ray is at 1 Hz for each 60 rpm.
fn report_on(speeds: Str, measurements: Str) -> Text {
  source = "speeds {speeds} rpm\nmargin 5%\nmotor rotor\nmode hum\n{measurements}"
  text(speed_map.survey(drive_file.parse(source)))
}

test "a range with no clear speed says so" {
  expect report_on("580 to 620", "at 600 rpm 10 Hz")
    .contains("Recommended speeds\n  None: no speed in the range is clear at this margin.\n")
}

test "a range with no crossing says so" {
  expect report_on("100 to 200", "at 600 rpm 10 Hz")
    .contains("Speeds to avoid\n  None.\n\nCrossings\n  None.\n")
}

test "a crossing outside the range and the measurements is marked" {
  expect report_on("100 to 590", "at 100 rpm 10 Hz")
    .contains("rotor (R1) against hum; outside the speed range; not measured at this speed\n")
}

test "a ray that runs along a mode is listed from end to end" {
  expect report_on("100 to 2000", "at 600 rpm 10 Hz\nat 1200 rpm 20 Hz")
    .contains("C1        600.0 to 1200.0  10.00 to 20.00  B1    rotor (R1) against hum\n")
}

test "a near miss is listed with its band" {
  expect report_on("100 to 2000", "at 600 rpm 10.1 Hz\nat 1200 rpm 20.2 Hz\nat 1300 rpm 90 Hz")
    .contains("575.7 to 1201.3  B1    rotor (R1) against hum; reaches beyond the measurements\n")
}

test "a near miss that rests on an assumed frequency is marked" {
  // Below 590 rpm, the mode is only assumed to stay at 10 Hz.
  expect report_on("100 to 1000", "at 590 rpm 10 Hz\nat 600 rpm 90 Hz")
    .contains("570.0 to 590.1  B1    rotor (R1) against hum; reaches beyond the measurements\n")
}

// Returns the causes of the one band, for a motor that also has these gears and modes.
fn causes_on(speeds: Str, more: Str) -> List<Text> {
  source = "speeds {speeds} rpm\nmargin 5%\nmotor rotor\n{more}"
  band_table(speed_map.survey(drive_file.parse(source))).rows.map(row => row[2])
}

test "a band's causes are in order of where their shading starts, and not of their crossings" {
  // The shallow crossing at 900 rpm shades from 581.4, and the one at 720 rpm from 684.0.
  modes = "mode level\nat 0 rpm 12 Hz\nmode shallow\nat 600 rpm 10.2 Hz\nat 1200 rpm 19.8 Hz"
  expect causes_on("100 to 2000", modes)
    == ["rotor (R1) against shallow", "rotor (R1) against level"]
}

test "causes that start together go by crossing, and then by mode and ray" {
  // They all shade 600.0 rpm. The rays only skim the two rising modes, and `late` crosses at 606.
  more = """
    gear g 100 teeth
    gear h 101 teeth
    mode high
    at 300 rpm 515 Hz
    at 900 rpm 1545 Hz
    mode low
    at 300 rpm 5.1 Hz
    at 900 rpm 15.3 Hz
    mode late
    at 0 rpm 10.1 Hz
    mode tied
    at 0 rpm 1000 Hz
    mode hum
    at 0 rpm 10 Hz
    """
  expect causes_on("600 to 610", more) == [
    "h (R3) against tied",
    "g (R2) against tied",
    "rotor (R1) against hum",
    "rotor (R1) against late",
    "g (R2) against high",
    "h (R3) against high",
    "rotor (R1) against low",
  ]
}

test "runs come first, in the file's order, and change nothing else" {
  hum = "at 0 rpm 10 Hz\nat 1000 rpm 10 Hz"
  (heading, tables) = report_on("300 to 900", hum).cut_text("\n\n")
  runs = """
    Running speeds
      Run   Wanted rpm  Set rpm  Result
      fast      1000.0        -  blocked
                                 outside the speed range
                                 nearest clear: 900.0 rpm
      低速       250.1        -  blocked
                                 outside the speed range
                                 nearest clear: 300.0 rpm
    """
  expect report_on("300 to 900", "{hum}\nrun fast 1000 rpm\nrun 低速 250.05 rpm")
    == "{heading}\n\n{runs}\n\n{tables else ""}"
}

test "a run names just the causes that shade its own speed" {
  // One band is 570.0 to 630.0 rpm for hum, and 627.0 to 693.0 for buzz.
  printed = report_on("300 to 900", "at 0 rpm 10 Hz\nmode buzz\nat 0 rpm 11 Hz\nrun r 630.05 rpm")
  expect printed.contains("in B1: rotor (R1) against buzz\n") and printed.count("in B") == 1
}

test "a run that's outside the range names no cause, even on a crossing" {
  printed = report_on("300 to 590", "at 0 rpm 10 Hz\nrun r 600 rpm")
  expect printed.contains("  outside the speed range\n") and not printed.contains("in B")
}

test "a set run's closest gap is a share of the natural frequency, rounded down" {
  rising = "at 100 rpm 8 Hz\nat 700 rpm 11 Hz"
  closest = "closest: rotor (R1) against hum"
  expect report_on("0 to 2000", "{rising}\nrun r 300 rpm").contains("{closest}, 44.4% apart\n\n")
  expect report_on("0 to 2000", "{rising}\nrun r 60 rpm").contains("{closest}, 87.5% apart\n ")
  expect report_on("0 to 2000", "{rising}\nrun r 1319.9 rpm").contains("{closest}, 99.9% apart\n ")
  expect report_on("0 to 2000", "at 0 rpm 0.{"0".repeat(29)}1 Hz\nrun r 60 rpm")
    .contains("{closest}, {"9".repeat(30)}00.0% apart\n")
}

test "in a tie for the closest, it's the first mode and then the first ray" {
  // At 60 rpm the rays are at 1, 3 and 9 Hz, and at a standstill they're all at 0.
  more = "gear g 3 teeth\ngear h 9 teeth\nmode buzz\nat 0 rpm 2 Hz"
  expect report_on("0 to 90", "at 0 rpm 6 Hz\n{more}\nrun r 60 rpm")
    .contains("closest: g (R2) against hum, 50.0% apart\n")
  expect report_on("0 to 90", "at 0 rpm 6 Hz\n{more}\nrun r 0.01 rpm")
    .contains("closest: rotor (R1) against hum, 100.0% apart\n")
}

test "a set speed in m/s is rounded with halves going up" {
  // A pitch of 60 mm on one tooth makes 1 rpm 0.001 m/s.
  printed =
    report_on("0 to 500", "at 0 rpm 10 Hz\ngear g 1 tooth\npitch g 60 mm\nrun r 0.20245 m/s")
  expect printed.contains("\n  r         202.5    202.5  0.203  clear\n")
}

test "a pitch with no runs changes nothing" {
  drive = "at 0 rpm 10 Hz\ngear g 2 teeth"
  expect report_on("0 to 500", "{drive}\npitch g 60 mm") == report_on("0 to 500", drive)
}
