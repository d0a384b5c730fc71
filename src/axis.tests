fn axis_over(low: Str, high: Str) -> Axis {
  Axis.covering(Span {
    low: Fraction.parse(low) else panic("a number"),
    high: Fraction.parse(high) else panic("a number"),
  })
}

fn Axis.labels(self) -> Text { @ticks().map(tick => tick.label).join(" ") }

test "ticks are round, and cover the span" {
  expect axis_over("0", "1554").labels() == "0 200 400 600 800 1000 1200 1400 1600"
  expect axis_over("0", "10").labels() == "0 1 2 3 4 5 6 7 8 9 10"
  expect axis_over("0", "0.023").labels() == "0.000 0.005 0.010 0.015 0.020 0.025"
  expect axis_over("1449.9", "1452").labels() == "1449.5 1450.0 1450.5 1451.0 1451.5 1452.0"
}

test "a number too large for a float has its place on an axis" {
  axis = axis_over("0", "1" + "0".repeat(400))
  expect axis.share(axis.ticks()[5].value) == 0.5
}
