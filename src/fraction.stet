// Exact fractions of any size, so that no gear train is too long and no crossing is rounded.
import big { Integer }

// Arithmetic doesn't cancel common factors, so `==` only compares the values of fractions that are
// in `lowest_terms`. For others, use `equals`.
pub type Fraction { numerator: Integer, denominator: Integer }
  claim @denominator.value() > 0

// The numerator and the denominator, for claims.
pub spec fn Fraction.top(self) -> Int { @numerator.value() }

pub spec fn Fraction.bottom(self) -> Int {
  claim result > 0

  @denominator.value()
}

pub fn Fraction.new(numerator: Int, denominator: Int = 1) -> Fraction {
  require denominator > 0
  claim result.top() == numerator and result.bottom() == denominator

  Fraction { numerator: Integer.from_int(numerator), denominator: Integer.from_int(denominator) }
}

// Reads digits with an optional decimal point, such as 12 or 12.75.
pub fn Fraction.parse(text: Str) -> Fraction? {
  (whole, after_point) = text.cut('.')
  places = after_point else ""
  if whole.is_empty() or after_point == "" { return none }
  digits = try big.Nat.parse_decimal("{whole}{places}")
  Fraction { numerator: digits.to_integer(), denominator: power_of_ten(places.size) }
}

fn power_of_ten(exponent: Size) -> Integer {
  claim result.value() > 0

  Integer.from_int(10).pow(exponent)
}

pub fn Fraction.plus(self, other: Fraction) -> Fraction {
  claim result.top() == @top() * other.bottom() + other.top() * @bottom()
  claim result.bottom() == @bottom() * other.bottom()

  Fraction {
    numerator: @numerator.mul(other.denominator).add(other.numerator.mul(@denominator)),
    denominator: @denominator.mul(other.denominator),
  }
}

pub fn Fraction.negated(self) -> Fraction {
  claim result.top() == -@top() and result.bottom() == @bottom()

  Fraction { numerator: @numerator.neg(), denominator: @denominator }
}

pub fn Fraction.minus(self, other: Fraction) -> Fraction {
  claim result.top() == @top() * other.bottom() - other.top() * @bottom()
  claim result.bottom() == @bottom() * other.bottom()

  @plus(other.negated())
}

pub fn Fraction.distance_to(self, other: Fraction) -> Fraction {
  claim result.top() == (@top() * other.bottom() - other.top() * @bottom()).abs()
  claim result.bottom() == @bottom() * other.bottom()

  difference = @minus(other)
  if difference.is_negative() { difference.negated() } else { difference }
}

pub fn Fraction.times(self, other: Fraction) -> Fraction {
  claim result.top() == @top() * other.top()
  claim result.bottom() == @bottom() * other.bottom()

  Fraction {
    numerator: @numerator.mul(other.numerator),
    denominator: @denominator.mul(other.denominator),
  }
}

pub fn Fraction.over(self, divisor: Fraction) -> Fraction {
  require divisor.is_positive()
  claim result.top() == @top() * divisor.bottom()
  claim result.bottom() == @bottom() * divisor.top()

  Fraction {
    numerator: @numerator.mul(divisor.denominator),
    denominator: @denominator.mul(divisor.numerator),
  }
}

pub fn Fraction.lowest_terms(self) -> Fraction {
  claim result.top() * @bottom() == @top() * result.bottom()

  factor = @numerator.magnitude.gcd(@denominator.magnitude).to_integer()
  Fraction {
    numerator: without_factor(@numerator, factor),
    denominator: without_factor(@denominator, factor),
  }
}

fn without_factor(number: Integer, factor: Integer) -> Integer {
  claim result.value() * factor.value() == number.value()

  division = number.div_rem_floor(factor) else panic("a denominator's factor isn't zero")
  if not division.remainder.is_zero() { panic("a common factor leaves no remainder") }
  division.quotient
}

pub fn Fraction.is_positive(self) -> Bool {
  claim result == (@top() > 0)

  @numerator.sign() > 0
}

pub fn Fraction.is_negative(self) -> Bool {
  claim result == (@top() < 0)

  @numerator.sign() < 0
}

pub fn Fraction.is_below(self, other: Fraction) -> Bool {
  claim result == (@top() * other.bottom() < other.top() * @bottom())

  @numerator.mul(other.denominator).compare(other.numerator.mul(@denominator)) < 0
}

pub fn Fraction.equals(self, other: Fraction) -> Bool {
  claim result == (@top() * other.bottom() == other.top() * @bottom())

  @numerator.mul(other.denominator).compare(other.numerator.mul(@denominator)) == 0
}

pub fn Fraction.larger(self, other: Fraction) -> Fraction {
  if @is_below(other) { other } else { self }
}

pub fn Fraction.smaller(self, other: Fraction) -> Fraction {
  if other.is_below(self) { other } else { self }
}

// The caller has to know that the answer fits in an Int.
pub fn Fraction.floor(self) -> Int {
  claim result * @bottom() <= @top() < (result + 1) * @bottom()

  division = @numerator.div_rem_floor(@denominator) else panic("a denominator isn't zero")
  division.quotient.to_int() else panic("only fractions that fit in an Int are rounded")
}

pub fn Fraction.ceiling(self) -> Int {
  claim (result - 1) * @bottom() < @top() <= result * @bottom()

  -@negated().floor()
}

// Returns none if it's too large for a float.
pub fn Fraction.to_float(self) -> F64? { @numerator.divide_to_float(@denominator) }

// Writes the fraction in its lowest terms, as in 2/49, or 3 if it's whole.
pub fn Fraction.ratio_text(self) -> Text {
  Fraction { numerator, denominator } = @lowest_terms()
  if denominator.to_int() == 1 { "{numerator}" } else { "{numerator}/{denominator}" }
}

// Writes a decimal with this many places. By default it's the nearest, and a half is rounded up.
pub fn Fraction.to_fixed(self, places: Size, rounding: Round = :half_up) -> Text {
  require not @is_negative()

  scaled = @numerator.mul(power_of_ten(places))
  units = scaled.div_rounded(@denominator, rounding) else panic("a denominator isn't zero")
  digits = units.decimal().pad_start(places + 1, '0')
  point = digits.size - places
  if places == 0 { digits } else { "{digits[..point]}.{digits[point..]}" }
}

pub spec fn Fraction.at_most(self, other: Fraction) -> Bool {
  @top() * other.bottom() <= other.top() * @bottom()
}

pub proof fn scaling_keeps_order(a: Int, b: Int, factor: Int) {
  require factor > 0
  claim (a * factor <= b * factor) == (a <= b)
}

pub proof fn order_is_transitive(a: Fraction, b: Fraction, c: Fraction) {
  require a.at_most(b) and b.at_most(c)
  claim a.at_most(c)
}
