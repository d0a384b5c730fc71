import ./bare_motor { BareMotor, mode }

// It's risky from 540.0 to 660.0 rpm.
const sway = BareMotor {
  speeds: "300 to 900",
  margin: "10%",
  modes: [mode("sway", ["0 rpm 10 Hz"])],
}

// Returns the verdict on a run at this speed, such as "600 rpm within 5%".
fn BareMotor.verdict_at(self, speed: Str) -> Verdict {
  BareMotor { ..self, runs: ["r {speed}"] }.survey().outcomes[0].verdict
}

test "a run is clear if its speed rounds to a clear one, with halves going up" {
  expect sway.verdict_at(each("660.05 rpm", "660.149 rpm within 5%")) == :clear(6601)
  expect sway.verdict_at("539.949 rpm") == :clear(5399)
  expect sway.verdict_at("539.95 rpm") == :blocked(5399)
  expect sway.verdict_at("400.05 rpm within 5%") == :clear(4001)
}

test "only speeds in the range are clear" {
  expect sway.verdict_at("299.95 rpm") == :clear(3000)
  expect sway.verdict_at("299.949 rpm") == :blocked(3000)
  expect sway.verdict_at("900.049 rpm") == :clear(9000)
  expect sway.verdict_at("900.05 rpm") == :blocked(9000)
}

test "a run moves to the tenth that's nearest its exact speed, or the slower of two" {
  expect sway.verdict_at("600 rpm within 20%") == :moved(5399)
  expect sway.verdict_at("600.001 rpm within 20%") == :moved(6601)
}

test "the leeway is a share of the exact speed, and includes its edge" {
  expect sway.verdict_at(each("1000 rpm within 10%", "900.05 rpm within 0.01%")) == :moved(9000)
  expect sway.verdict_at("1000.001 rpm within 10%") == :blocked(9000)
  expect sway.verdict_at("250 rpm within 20%") == :moved(3000)
  expect sway.verdict_at("249.999 rpm within 20%") == :blocked(3000)
}

test "with no clear speed, a blocked run has no nearest one" {
  drive = BareMotor { ..sway, speeds: "550 to 650" }
  expect drive.verdict_at("600 rpm within 99%") == :blocked(none)
}

test "a run's speed can be of any size" {
  expect sway.verdict_at("1{"0".repeat(400)} rpm within 99%") == :blocked(9000)
  expect sway.verdict_at("1{"0".repeat(30)} rpm within 99.{"9".repeat(30)}%") == :moved(9000)

  from_rest = BareMotor { ..sway, speeds: "0 to 900" }
  expect from_rest.verdict_at("0.{"0".repeat(400)}1 rpm") == :clear(0)

  widest = BareMotor { ..sway, speeds: "0 to 7205759403792793.6" }
  expect widest.verdict_at("7205759403792793.6 rpm") == :clear(1 << 56)
}

test "a moved run goes on by the drift, in the direction that it was moved" {
  expect BareMotor { ..sway, drift: "0.1" }.verdict_at("600 rpm within 20%") == :moved(5398)
  expect BareMotor { ..sway, drift: "0.1" }.verdict_at("600.001 rpm within 20%") == :moved(6602)
  expect BareMotor { ..sway, drift: "8" }.verdict_at("900.05 rpm within 5%") == :moved(8920)
  expect BareMotor { ..sway, drift: "8" }.verdict_at("299.949 rpm within 5%") == :moved(3080)
}

test "drift leaves a clear run and a blocked one as they are" {
  drive = BareMotor { ..sway, drift: "8" }
  expect drive.verdict_at("660.05 rpm within 10%") == :clear(6601)
  expect drive.verdict_at("600 rpm within 10%") == :blocked(5399)
}

test "drift stops at the leeway's last tenth" {
  expect BareMotor { ..sway, drift: "11.8" }.verdict_at("640 rpm within 5%") == :moved(6719)
  expect BareMotor { ..sway, drift: each("11.9", "12", "500") }.verdict_at("640 rpm within 5%")
    == :moved(6720)
  expect BareMotor { ..sway, drift: "12" }.verdict_at("639.99 rpm within 5%") == :moved(6719)
  expect BareMotor { ..sway, drift: each("7.9", "8", "5000") }.verdict_at("560 rpm within 5%")
    == :moved(5320)
  expect BareMotor { ..sway, drift: "8" }.verdict_at("560.01 rpm within 5%") == :moved(5321)
  expect BareMotor { ..sway, drift: "8" }.verdict_at("1000 rpm within 10%") == :moved(9000)
}

test "drift stops at the end of the speed range" {
  drive = BareMotor { ..sway, speeds: "535 to 665", drift: each("4.9", "5") }
  expect drive.verdict_at("640 rpm within 50%") == :moved(6650)
  expect drive.verdict_at("560 rpm within 50%") == :moved(5350)
}

test "drift stays in the window, even if it reaches a clear tenth beyond a band" {
  // The second mode is risky from 675.0 to 825.0 rpm.
  drive = BareMotor { ..sway, modes: sway.modes + [mode("buzz", ["0 rpm 12.5 Hz"])] }
  upward = BareMotor { ..drive, drift: each("14.8", "14.9", "164.9", "165") }
  expect upward.verdict_at("640 rpm within 50%") == :moved(6675)
  expect BareMotor { ..drive, drift: "165" }.verdict_at("640 rpm within 20%") == :moved(6675)

  downward = BareMotor { ..drive, drift: each("14.8", "14.9", "134.9", "135") }
  expect downward.verdict_at("700 rpm within 50%") == :moved(6675)
}

test "in a range with no band, a run goes on by the whole drift" {
  drive = BareMotor { ..sway, speeds: "300 to 310", drift: "8" }
  expect drive.verdict_at("290 rpm within 50%") == :moved(3080)
  expect drive.verdict_at("320 rpm within 50%") == :moved(3020)
}

test "in a narrow window, drift stops at the middle, or the further of two" {
  // The window is 630.1 to 635.4 rpm.
  drive = BareMotor {
    speeds: "100 to 1500",
    margin: "5%",
    modes: [mode("low", ["0 rpm 10 Hz"]), mode("high", ["0 rpm 11.15 Hz"])],
    drift: "8",
  }

  expect drive.verdict_at("625 rpm within 5%") == :moved(6328)
  expect drive.verdict_at("640 rpm within 5%") == :moved(6327)
}

test "drift doesn't carry a run over a band" {
  // The window is 606.1 to 610.5 rpm, and the next starts at 623.1.
  drive = BareMotor {
    speeds: "100 to 1500",
    margin: "1%",
    modes: [mode("low", ["0 rpm 10 Hz"]), mode("high", ["0 rpm 10.28 Hz"])],
    drift: "17",
  }

  expect drive.verdict_at("605 rpm within 5%") == :moved(6083)
}

test "drift doesn't take a run from the end of the range up to a band" {
  // The first window is 100.0 to 102.5 rpm, and the last is 1490.7 to 1500.0.
  drive = BareMotor {
    speeds: "100 to 1500",
    margin: "5%",
    modes: [mode("low", ["0 rpm 1.8 Hz"]), mode("high", ["0 rpm 23.66 Hz"])],
    drift: "8",
  }

  expect drive.verdict_at("1510 rpm within 5%") == :moved(14987)
  expect drive.verdict_at("95 rpm within 20%") == :moved(1000)
}

test "a drift can be as large as any speed" {
  most = "7205759403792793.6"
  drive = BareMotor { ..sway, drift: most }
  expect drive.verdict_at("1{"0".repeat(30)} rpm within 99.{"9".repeat(30)}%") == :moved(9000)
  expect BareMotor { ..drive, speeds: "0 to 900" }.verdict_at("560 rpm within 99.99%") == :moved(1)

  fastest = BareMotor { ..drive, speeds: "7205759403792793.5 to {most}" }
  expect fastest.verdict_at("7205759403792793 rpm within 99%") == :moved(1 << 56)
}
