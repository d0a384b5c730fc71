import ./bands { bands_of }

test "the windows are what the bands leave" {
  speed_range = Range { low: 10, high: 50 }
  expect unshaded_ranges(bands_of([]), speed_range) == [speed_range]
  expect unshaded_ranges(bands_of([(10, 50)]), speed_range) == []
  expect unshaded_ranges(bands_of([(10, 20), (22, 30)]), speed_range)
      .map(window => window.rpm_text())
    == ["2.1 to 2.1", "3.1 to 5.0"]
}

test "the best speed is a whole rpm, unless that's at or past the window's edge" {
  expect best_speed(Range { low: 6000, high: 7013 }) == 6510
  expect best_speed(Range { low: 6000, high: 6006 }) == 6003
  expect best_speed(Range { low: 6001, high: 6001 }) == 6001
}
