fn mode_of(points: [(Int, Int)]) -> Mode {
  measurements = points.map(((speed, hertz)) => {
    Measurement { speed: Fraction(speed), hertz: Fraction(hertz) }
  })

  Mode { name: "mode", measurements }
}

// Where a ray that rises by 1 Hz every 100 rpm is within this percentage of the mode.
fn near(points: [(Int, Int)], percent: Int = 0) -> List<Text> {
  ray = Line { slope: Fraction(1, 100), intercept: Fraction(0) }
  found = speeds_near(mode_of(points).curve(Fraction(5000)), ray, Fraction(percent, 100))
  found.map(span => "{span.low.ratio_text()} to {span.high.ratio_text()}")
}

test "a crossing between measurements is exact" {
  expect near([(500, 10), (2000, 12)]) == ["14000/13 to 14000/13"]
}

test "a mode is level beyond its measurements" {
  expect near([(2000, 10), (3000, 15)]) == ["1000 to 1000"]
  expect near([(100, 8), (200, 10)]) == ["1000 to 1000"]
  expect near([(0, 10)]) == ["1000 to 1000"]
}

test "a crossing or a touch at a measurement is found once" {
  expect near([(500, 9), (1000, 10), (1500, 11)]) == ["1000 to 1000"]
  expect near([(500, 9), (1000, 10), (1500, 60)]) == ["1000 to 1000"]
}

test "a ray can cross one mode several times" {
  expect near([(0, 5), (1000, 5), (2000, 25)]) == ["500 to 500", "1500 to 1500", "2500 to 2500"]
}

test "a ray that runs along a mode crosses it over the whole stretch" {
  expect near([(1000, 10), (1500, 15), (2000, 20)]) == ["1000 to 2000"]
}

test "a ray can come near a mode without crossing it" {
  points = [(0, 9), (1900, 20), (2000, 90)]
  expect near(points) == []
  expect near(points, percent: 5) == ["1900 to 1900"]
  expect near([(700, 10)], percent: 5) == ["950 to 1050"]
}
