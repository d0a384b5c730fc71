import ./bare_motor { BareMotor, mode }
import ./tenths { Tenths }

// Its ray crosses the mode at 600 rpm.
const humming = BareMotor {
  speeds: "100 to 1000",
  margin: "5%",
  modes: [mode("hum", ["100 rpm 10 Hz"])],
}

fn SpeedMap.listed(self) -> List<Text> { @crossings.map(each => each.speeds.low.ratio_text()) }
fn SpeedMap.shaded(self) -> List<Text> { @bands.map(band => band.range.rpm_text()) }
fn SpeedMap.recommended(self) -> List<Tenths> { @clear.windows.map(window => window.speed) }

test "a crossing shades its margin, and a speed is recommended on each side" {
  map = humming.survey()
  expect map.listed() == ["600"] and map.shaded() == ["570.0 to 630.0"]
  expect map.recommended() == [3350, 8150]
}

test "a band is rounded outward" {
  map = BareMotor { ..humming, margin: "0%", modes: [mode("hum", ["100 rpm 10.001 Hz"])] }.survey()
  expect map.listed() == ["30003/50"] and map.shaded() == ["600.0 to 600.1"]
}

test "a crossing outside the range counts if its margin reaches the range" {
  expect BareMotor { ..humming, speeds: "100 to 570" }.survey().shaded() == ["570.0 to 570.0"]
  expect BareMotor { ..humming, speeds: "630 to 900" }.survey().shaded() == ["630.0 to 630.0"]
  expect BareMotor { ..humming, speeds: "100 to 569.9" }.survey().listed() == []
  expect BareMotor { ..humming, speeds: "630.1 to 900" }.survey().listed() == []
}

test "nothing is recommended if the whole range is risky" {
  expect BareMotor { ..humming, speeds: "580 to 620" }.survey().recommended() == []
}

test "the margin starts from both ends of a stretch where the ray runs along the mode" {
  along = mode("hum", ["600 rpm 10 Hz", "1200 rpm 20 Hz"])
  map = BareMotor { speeds: "100 to 2000", margin: "10%", modes: [along] }.survey()
  expect map.listed() == ["600"] and map.shaded() == ["540.0 to 1320.0"]
}

test "a ray that skims a mode without crossing it is still avoided" {
  skimmed = mode("hum", ["600 rpm 10.1 Hz", "1200 rpm 20.2 Hz", "1300 rpm 90 Hz"])
  map = BareMotor { speeds: "100 to 2000", margin: "5%", modes: [skimmed] }.survey()
  expect map.listed() == [] and map.shaded() == ["575.7 to 1201.3"]
  expect map.near_misses.map(miss => miss.hazard.range.rpm_text()) == ["575.7 to 1201.3"]
}

test "a shallow crossing shades all the speeds at which the frequencies are close" {
  shallow = mode("hum", ["600 rpm 10.2 Hz", "1200 rpm 19.8 Hz"])
  map = BareMotor { speeds: "100 to 2000", margin: "5%", modes: [shallow] }.survey()
  expect map.listed() == ["900"] and map.shaded() == ["581.4 to 1247.4"]
  expect map.near_misses.is_empty()
}
