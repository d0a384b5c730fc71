fn span(low: Int, high: Int) -> Span { Span { low: Fraction(low), high: Fraction(high) } }

fn line(slope: Int, intercept: Int) -> Line {
  Line { slope: Fraction(slope), intercept: Fraction(intercept) }
}

fn Span.written(self) -> Text { "{@low.ratio_text()} to {@high.ratio_text()}" }

test "a span is cut exactly where two lines meet" {
  expect span(0, 10).where_at_most(line(3, 0), line(0, 10))?.written() == "0 to 10/3"
  expect span(0, 10).where_at_most(line(0, 10), line(3, 0))?.written() == "10/3 to 10"
  expect span(0, 10).where_at_most(line(0, 10), line(1, 0))?.written() == "10 to 10"
  expect span(0, 10).where_at_most(line(0, 11), line(1, 0)) is none
}

test "parallel lines keep all of a span or none of it" {
  expect span(0, 10).where_at_most(line(2, 1), line(2, each(1, 2)))?.written() == "0 to 10"
  expect span(0, 10).where_at_most(line(2, 1), line(2, 0)) is none
}

test "spans that touch are joined" {
  var spans = List<Span>()
  for next in [span(1, 1), span(1, 4), span(2, 3), span(5, 6)] { add_joined(edit spans, next) }
  expect spans.map(each => each.written()) == ["1 to 4", "5 to 6"]
}
