type Top = Int where -50 <= it <= 50
type Bottom = Int where 1 <= it <= 50

test "decimals are read exactly" {
  expect Fraction.parse("12.75")?.ratio_text() == "51/4"
  expect Fraction.parse("007")?.ratio_text() == "7"
  expect Fraction.parse("0.000000000000000000001")?.ratio_text() == "1/1000000000000000000000"
}

test "only plain decimals are read" {
  expect Fraction.parse(each("", ".", "1.", ".5", "-1", "+1", "1.2.3", "1e3", "1,5", "1.-5"))
    is none
}

test "decimals are written to the nearest place" {
  expect Fraction(2, 3).to_fixed(2) == "0.67"
  expect Fraction(1, 200).to_fixed(2) == "0.01"
  expect Fraction(1999, 20).to_fixed(1) == "100.0"
  expect Fraction(5, 2).to_fixed(0) == "3"
  expect Fraction(0).to_fixed(1) == "0.0"
}

test "equal fractions have the same lowest terms" (top: Top, bottom: Bottom, factor: Bottom) {
  expect Fraction(top * factor, bottom * factor).lowest_terms()
    == Fraction(top, bottom).lowest_terms()
}

test "a product far beyond 64 bits divides back exactly" {
  var ratio = Fraction(1)
  for _ in 0..100 { ratio = ratio.times(Fraction(17, 97)) }
  for _ in 0..99 { ratio = ratio.over(Fraction(17, 97)) }
  expect ratio.ratio_text() == "17/97"
}
