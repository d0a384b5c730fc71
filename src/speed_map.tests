// A bare motor, whose one ray is at 1 Hz for each 60 rpm.
fn motor_with(settings: Str, measurements: Str) -> SpeedMap {
  survey(drive_file.parse("{settings}\nmotor rotor\nmode hum\n{measurements}"))
}

fn SpeedMap.listed(self) -> List<Text> { @crossings.map(each => each.speeds.low.ratio_text()) }
fn SpeedMap.shaded(self) -> List<Text> { @bands.map(band => band.range.rpm_text()) }
fn SpeedMap.recommended(self) -> List<Size> { @clear.windows.map(window => window.speed) }

test "a crossing shades its margin, and a speed is recommended on each side" {
  map = motor_with("speeds 100 to 1000 rpm\nmargin 5%", "at 100 rpm 10 Hz")
  expect map.listed() == ["600"] and map.shaded() == ["570.0 to 630.0"]
  expect map.recommended() == [3350, 8150]
}

test "a band is rounded outward" {
  map = motor_with("speeds 100 to 1000 rpm\nmargin 0%", "at 100 rpm 10.001 Hz")
  expect map.listed() == ["30003/50"] and map.shaded() == ["600.0 to 600.1"]
}

test "a crossing outside the range counts if its margin reaches the range" {
  hum = "at 100 rpm 10 Hz"
  expect motor_with("speeds 100 to 570 rpm\nmargin 5%", hum).shaded() == ["570.0 to 570.0"]
  expect motor_with("speeds 630 to 900 rpm\nmargin 5%", hum).shaded() == ["630.0 to 630.0"]
  expect motor_with("speeds 100 to 569.9 rpm\nmargin 5%", hum).listed() == []
  expect motor_with("speeds 630.1 to 900 rpm\nmargin 5%", hum).listed() == []
}

test "nothing is recommended if the whole range is risky" {
  expect motor_with("speeds 580 to 620 rpm\nmargin 5%", "at 100 rpm 10 Hz").recommended() == []
}

test "the margin starts from both ends of a stretch where the ray runs along the mode" {
  map = motor_with("speeds 100 to 2000 rpm\nmargin 10%", "at 600 rpm 10 Hz\nat 1200 rpm 20 Hz")
  expect map.listed() == ["600"] and map.shaded() == ["540.0 to 1320.0"]
}

test "a ray that skims a mode without crossing it is still avoided" {
  skimmed = "at 600 rpm 10.1 Hz\nat 1200 rpm 20.2 Hz\nat 1300 rpm 90 Hz"
  map = motor_with("speeds 100 to 2000 rpm\nmargin 5%", skimmed)
  expect map.listed() == [] and map.shaded() == ["575.7 to 1201.3"]
  expect map.near_misses.map(miss => miss.hazard.range.rpm_text()) == ["575.7 to 1201.3"]
}

test "a shallow crossing shades all the speeds at which the frequencies are close" {
  map = motor_with("speeds 100 to 2000 rpm\nmargin 5%", "at 600 rpm 10.2 Hz\nat 1200 rpm 19.8 Hz")
  expect map.listed() == ["900"] and map.shaded() == ["581.4 to 1247.4"]
  expect map.near_misses.is_empty()
}
