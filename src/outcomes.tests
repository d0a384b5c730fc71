import ./drive_file

// A bare motor, which is risky from 540.0 to 660.0 rpm.
fn verdict_of(run: Str, speeds: Str = "300 to 900") -> Verdict {
  source = "speeds {speeds} rpm\nmargin 10%\nmotor rotor\nmode sway\nat 0 rpm 10 Hz\nrun r {run}"
  speed_map.survey(drive_file.parse(source)).outcomes[0].verdict
}

test "a run is clear if its speed rounds to a clear one, with halves going up" {
  expect verdict_of(each("660.05 rpm", "660.149 rpm within 5%")) == :clear(6601)
  expect verdict_of("539.949 rpm") == :clear(5399)
  expect verdict_of("539.95 rpm") == :blocked(5399)
  expect verdict_of("400.05 rpm within 5%") == :clear(4001)
}

test "only speeds in the range are clear" {
  expect verdict_of("299.95 rpm") == :clear(3000)
  expect verdict_of("299.949 rpm") == :blocked(3000)
  expect verdict_of("900.049 rpm") == :clear(9000)
  expect verdict_of("900.05 rpm") == :blocked(9000)
}

test "a run moves to the tenth that's nearest its exact speed, or the slower of two" {
  expect verdict_of("600 rpm within 20%") == :moved(5399)
  expect verdict_of("600.001 rpm within 20%") == :moved(6601)
}

test "the leeway is a share of the exact speed, and includes its edge" {
  expect verdict_of(each("1000 rpm within 10%", "900.05 rpm within 0.01%")) == :moved(9000)
  expect verdict_of("1000.001 rpm within 10%") == :blocked(9000)
  expect verdict_of("250 rpm within 20%") == :moved(3000)
  expect verdict_of("249.999 rpm within 20%") == :blocked(3000)
}

test "with no clear speed, a blocked run has no nearest one" {
  expect verdict_of("600 rpm within 99%", speeds: "550 to 650") == :blocked(none)
}

test "a run's speed can be of any size" {
  expect verdict_of("1{"0".repeat(400)} rpm within 99%") == :blocked(9000)
  expect verdict_of("1{"0".repeat(30)} rpm within 99.{"9".repeat(30)}%") == :moved(9000)
  expect verdict_of("0.{"0".repeat(400)}1 rpm", speeds: "0 to 900") == :clear(0)
  expect verdict_of("7205759403792793.6 rpm", speeds: "0 to 7205759403792793.6") == :clear(1 << 56)
}
