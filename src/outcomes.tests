import ./drive_file
import ./speed_map

// A bare motor, which is risky from 540.0 to 660.0 rpm.
fn verdict_of(run: Str, speeds: Str = "300 to 900") -> Verdict {
  source = "speeds {speeds} rpm\nmargin 10%\nmotor rotor\nmode sway\nat 0 rpm 10 Hz\nrun r {run}"
  speed_map.survey(drive_file.parse(source)).outcomes[0].verdict
}

test "a run is clear if its speed rounds to a clear one, with halves going up" {
  expect verdict_of(each("660.05 rpm", "660.149 rpm within 5%")) == :clear(6601)
  expect verdict_of("539.949 rpm") == :clear(5399)
  expect verdict_of("539.95 rpm") == :blocked(5399)
  expect verdict_of("400.05 rpm within 5%") == :clear(4001)
}

test "only speeds in the range are clear" {
  expect verdict_of("299.95 rpm") == :clear(3000)
  expect verdict_of("299.949 rpm") == :blocked(3000)
  expect verdict_of("900.049 rpm") == :clear(9000)
  expect verdict_of("900.05 rpm") == :blocked(9000)
}

test "a run moves to the tenth that's nearest its exact speed, or the slower of two" {
  expect verdict_of("600 rpm within 20%") == :moved(5399)
  expect verdict_of("600.001 rpm within 20%") == :moved(6601)
}

test "the leeway is a share of the exact speed, and includes its edge" {
  expect verdict_of(each("1000 rpm within 10%", "900.05 rpm within 0.01%")) == :moved(9000)
  expect verdict_of("1000.001 rpm within 10%") == :blocked(9000)
  expect verdict_of("250 rpm within 20%") == :moved(3000)
  expect verdict_of("249.999 rpm within 20%") == :blocked(3000)
}

test "with no clear speed, a blocked run has no nearest one" {
  expect verdict_of("600 rpm within 99%", speeds: "550 to 650") == :blocked(none)
}

test "a run's speed can be of any size" {
  expect verdict_of("1{"0".repeat(400)} rpm within 99%") == :blocked(9000)
  expect verdict_of("1{"0".repeat(30)} rpm within 99.{"9".repeat(30)}%") == :moved(9000)
  expect verdict_of("0.{"0".repeat(400)}1 rpm", speeds: "0 to 900") == :clear(0)
  expect verdict_of("7205759403792793.6 rpm", speeds: "0 to 7205759403792793.6") == :clear(1 << 56)
}

fn drifted(run: Str, drift: Str, speeds: Str = "300 to 900") -> Verdict {
  verdict_of("{run}\ndrift {drift} rpm", speeds)
}

test "a moved run goes on by the drift, in the direction that it was moved" {
  expect drifted("600 rpm within 20%", "0.1") == :moved(5398)
  expect drifted("600.001 rpm within 20%", "0.1") == :moved(6602)
  expect drifted("900.05 rpm within 5%", "8") == :moved(8920)
  expect drifted("299.949 rpm within 5%", "8") == :moved(3080)
}

test "drift leaves a clear run and a blocked one as they are" {
  expect drifted("660.05 rpm within 10%", "8") == :clear(6601)
  expect drifted("600 rpm within 10%", "8") == :blocked(5399)
}

test "drift stops at the leeway's last tenth" {
  expect drifted("640 rpm within 5%", "11.8") == :moved(6719)
  expect drifted("640 rpm within 5%", each("11.9", "12", "500")) == :moved(6720)
  expect drifted("639.99 rpm within 5%", "12") == :moved(6719)
  expect drifted("560 rpm within 5%", each("7.9", "8", "5000")) == :moved(5320)
  expect drifted("560.01 rpm within 5%", "8") == :moved(5321)
  expect drifted("1000 rpm within 10%", "8") == :moved(9000)
}

test "drift stops at the end of the speed range" {
  expect drifted("640 rpm within 50%", each("4.9", "5"), speeds: "535 to 665") == :moved(6650)
  expect drifted("560 rpm within 50%", each("4.9", "5"), speeds: "535 to 665") == :moved(5350)
}

test "drift stays in the window, even if it reaches a clear tenth beyond a band" {
  // This mode is risky from 675.0 to 825.0 rpm.
  buzz = "\nmode buzz\nat 0 rpm 12.5 Hz"
  expect drifted("640 rpm within 50%{buzz}", each("14.8", "14.9", "164.9", "165")) == :moved(6675)
  expect drifted("640 rpm within 20%{buzz}", "165") == :moved(6675)
  expect drifted("700 rpm within 50%{buzz}", each("14.8", "14.9", "134.9", "135")) == :moved(6675)
}

test "in a range with no band, a run goes on by the whole drift" {
  expect drifted("290 rpm within 50%", "8", speeds: "300 to 310") == :moved(3080)
  expect drifted("320 rpm within 50%", "8", speeds: "300 to 310") == :moved(3020)
}

// The verdict on a run of a bare motor that has two level modes, at these frequencies.
fn amid(hertz: (Str, Str), run: Str, margin: Str = "5%", drift: Str = "8") -> Verdict {
  source = """
    speeds 100 to 1500 rpm
    margin {margin}
    motor rotor
    mode low
    at 0 rpm {hertz.0} Hz
    mode high
    at 0 rpm {hertz.1} Hz
    run r {run}
    drift {drift} rpm
    """
  speed_map.survey(drive_file.parse(source)).outcomes[0].verdict
}

test "in a narrow window, drift stops at the middle, or the further of two" {
  // The window is 630.1 to 635.4 rpm.
  expect amid(("10", "11.15"), "625 rpm within 5%") == :moved(6328)
  expect amid(("10", "11.15"), "640 rpm within 5%") == :moved(6327)
}

test "drift doesn't carry a run over a band" {
  // The window is 606.1 to 610.5 rpm, and the next starts at 623.1.
  expect amid(("10", "10.28"), "605 rpm within 5%", margin: "1%", drift: "17") == :moved(6083)
}

test "drift doesn't take a run from the end of the range up to a band" {
  // The first window is 100.0 to 102.5 rpm, and the last is 1490.7 to 1500.0.
  expect amid(("1.8", "23.66"), "1510 rpm within 5%") == :moved(14987)
  expect amid(("1.8", "23.66"), "95 rpm within 20%") == :moved(1000)
}

test "a drift can be as large as any speed" {
  most = "7205759403792793.6"
  expect drifted("560 rpm within 99.99%", most, speeds: "0 to 900") == :moved(1)
  expect drifted("7205759403792793 rpm within 99%", most, speeds: "7205759403792793.5 to {most}")
    == :moved(1 << 56)
  expect drifted("1{"0".repeat(30)} rpm within 99.{"9".repeat(30)}%", most) == :moved(9000)
}
