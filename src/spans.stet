// Exact stretches of motor speed, and where straight lines meet within them.
import ./fraction { Fraction }

// The speeds from `low` to `high` rpm, with both ends. It may be a single speed.
pub data Span { low: Fraction, high: Fraction }

pub spec fn Span.has(self, speed: Fraction) -> Bool { @low.at_most(speed) and speed.at_most(@high) }

pub spec fn Span.is_empty(self) -> Bool { not @low.at_most(@high) }

// Returns the part of this span that's at or above `limit`.
fn Span.from(self, limit: Fraction) -> Span? {
  claim every x: Fraction {
    (result is some(part) and part.has(x)) == (@has(x) and limit.at_most(x))
  }

  if @high.is_below(limit) { return none }
  Span { low: if @low.is_below(limit) { limit } else { @low }, high: @high }
}

// Returns the part of this span that's at or below `limit`.
fn Span.up_to(self, limit: Fraction) -> Span? {
  claim every x: Fraction {
    (result is some(part) and part.has(x)) == (@has(x) and x.at_most(limit))
  }

  if limit.is_below(@low) { return none }
  Span { low: @low, high: if limit.is_below(@high) { limit } else { @high } }
}

pub fn Span.overlap(self, other: Span) -> Span? { (try @from(other.low)).up_to(other.high) }

// A frequency in Hz that changes steadily with the motor's speed.
pub data Line { slope: Fraction, intercept: Fraction }

pub fn Line.level(hertz: Fraction) -> Line { Line { slope: Fraction(0), intercept: hertz } }

pub fn Line.at(self, speed: Fraction) -> Fraction { @slope.times(speed).plus(@intercept) }

pub fn Line.times(self, factor: Fraction) -> Line {
  claim every x: Fraction {
    result.top_at(x) == @top_at(x) * factor.top() * factor.bottom()
      and result.bottom_at(x) == @bottom_at(x) * factor.bottom() * factor.bottom()
  }

  Line { slope: @slope.times(factor), intercept: @intercept.times(factor) }
}

// The line's value at a speed, as a numerator and a denominator.
pub spec fn Line.top_at(self, x: Fraction) -> Int {
  @slope.top() * x.top() * @intercept.bottom() + @intercept.top() * @slope.bottom() * x.bottom()
}

pub spec fn Line.bottom_at(self, x: Fraction) -> Int {
  @slope.bottom() * x.bottom() * @intercept.bottom()
}

// An exact frequency for claims, as a numerator and a denominator.
pub spec data Hertz { top: Int, bottom: Int }

pub spec fn Hertz.equals(self, other: Hertz) -> Bool { @top * other.bottom == other.top * @bottom }

pub spec fn Line.hertz_at(self, x: Fraction) -> Hertz {
  Hertz { top: @top_at(x), bottom: @bottom_at(x) }
}

fn Span.where_not_negative(self, line: Line) -> Span? {
  claim every x: Fraction {
    (result is some(part) and part.has(x)) == (@has(x) and line.top_at(x) >= 0)
  }

  Line { slope, intercept } = line
  if slope.is_positive() { return @from(intercept.negated().over(slope)) }
  if slope.is_negative() { return @up_to(intercept.over(slope.negated())) }
  if intercept.is_negative() { none } else { self }
}

// Returns the part of this span in which `lower` isn't above `upper`.
pub fn Span.where_at_most(self, lower: Line, upper: Line) -> Span? {
  claim every x: Fraction {
    (result is some(part) and part.has(x)) == (@has(x) and lower.at_most(upper, x))
  }

  claim if result is some(part) and part.is_empty() { @is_empty() }

  gap = Line {
    slope: upper.slope.minus(lower.slope),
    intercept: upper.intercept.minus(lower.intercept),
  }

  prove every x: Fraction { lower.at_most(upper, x) == (gap.top_at(x) >= 0) }

  @where_not_negative(gap)
}

pub spec fn Line.at_most(self, other: Line, x: Fraction) -> Bool {
  @top_at(x) * other.bottom_at(x) <= other.top_at(x) * @bottom_at(x)
}

// Adds a span to a list, and joins it to the last one if it starts inside that.
pub fn add_joined(edit spans: List<Span>, take next: Span) {
  claim every x: Fraction {
    cover(spans, x) == (cover(old spans, x) or (old next).has(x))
  }

  claim if none_is_empty(old spans) and not (old next).is_empty() { none_is_empty(spans) }

  if spans.last() is some(last) and last.includes(next.low) {
    spans[spans.size - 1] = last.joined(next)
  } else {
    spans.push(next)
  }
}

fn Span.joined(self, next: Span) -> Span {
  require @includes(next.low)
  claim every x: Fraction { result.has(x) == (@has(x) or next.has(x)) }

  Span { low: @low, high: if @high.is_below(next.high) { next.high } else { @high } }
}

pub spec fn none_is_empty(spans: [Span]) -> Bool {
  every span in spans { not span.is_empty() }
}

pub spec fn cover(spans: [Span], speed: Fraction) -> Bool {
  any span in spans { span.has(speed) }
}

pub fn Span.includes(self, speed: Fraction) -> Bool {
  claim result == @has(speed)

  not speed.is_below(@low) and not @high.is_below(speed)
}
