// Rounds an exact speed in rpm, which can be of any size, to the tenth that's nearest it.
import ./fraction { Fraction, scaling_keeps_order }
import ./tenths { Range, Tenths, rpm }

// Says that the exact speed rounds to this tenth, with halves going up.
pub spec fn rounds_to(exact: Fraction, speed: Int) -> Bool {
  (2 * speed - 1) * exact.bottom() <= 20 * exact.top() < (2 * speed + 1) * exact.bottom()
}

// How far a tenth is from the exact speed, in tenths, with the denominator multiplied out.
pub spec fn distance(speed: Int, exact: Fraction) -> Int {
  (speed * exact.bottom() - 10 * exact.top()).abs()
}

// Says that `speed` is nearer the exact speed than `other` is, or is as near and no faster.
pub spec fn is_no_worse(speed: Int, other: Int, exact: Fraction) -> Bool {
  distance(speed, exact) < distance(other, exact)
    or (distance(speed, exact) == distance(other, exact) and speed <= other)
}

// Rounds a speed to a tenth, with halves going up. Returns none if that isn't in the range.
pub fn rounded_within(exact: Fraction, speed_range: Range) -> Tenths? {
  claim every speed: Int {
    (result is some(wanted) and wanted == speed)
      == (speed_range.has(speed) and rounds_to(exact, speed))
  }

  raised = exact.times(Fraction(10)).plus(Fraction(1, 2))
  if raised.is_below(Fraction(speed_range.low))
      or not raised.is_below(Fraction(speed_range.high + 1)) {
    return none
  }

  rounded = raised.floor()

  // It isn't below the range,
  proof scaling_keeps_order(speed_range.low, rounded + 1, raised.bottom())
  proof scaling_keeps_order(speed_range.high + 1, rounded, raised.bottom())  // or above it.
  prove speed_range.has(rounded) and rounds_to(exact, rounded)
  rounded
}

// Returns the range's tenth that's nearest the exact speed, or the slower of two.
pub fn nearest_in(range: Range, exact: Fraction) -> Tenths {
  claim range.has(result) and every other: Int {
    if range.has(other) { is_no_worse(result, other, exact) }
  }

  if exact.is_below(rpm(range.low)) { return range.low }
  if rpm(range.high).is_below(exact) { return range.high }
  exact.times(Fraction(10)).minus(Fraction(1, 2)).ceiling()
}

// Returns true if `speed` is nearer the exact speed than `other` is, or is as near and slower.
pub fn is_preferred(speed: Tenths, other: Tenths, exact: Fraction) -> Bool {
  claim result == not is_no_worse(other, speed, exact)

  midway = Fraction(speed + other, 20)
  if speed < other { not midway.is_below(exact) } else { speed > other and midway.is_below(exact) }
}
