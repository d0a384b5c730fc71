// An axis with round ticks. It stays in fractions until the last step, so that numbers of any size
// can be drawn.
import ./fraction { Fraction }
import ./spans { Span }

const most_steps = 10

// Its ticks are at `first..=last` times `step`, and are written with `places` decimal places.
pub type Axis { step: Fraction, places: Size, first: Int, last: Int }

pub data Tick { label: Text, value: Fraction }

// Returns the shortest axis over the span whose step is 1, 2 or 5 times a power of ten.
pub fn Axis.covering(span: Span) -> Axis {
  require span.low.is_below(span.high)

  least_step = span.high.minus(span.low).over(Fraction(most_steps))
  var power = Fraction(1), exponent = 0
  while least_step.is_below(power) {
    power = power.over(Fraction(10))
    exponent -= 1
  }

  loop {
    for digit in [1, 2, 5] {
      step = power.times(Fraction(digit))
      if step.is_below(least_step) { continue }
      return Axis {
        step,
        places: max(-exponent, 0),
        first: span.low.over(step).floor(),
        last: span.high.over(step).ceiling(),
      }
    }

    power = power.times(Fraction(10))
    exponent += 1
  }
}

pub fn Axis.span(self) -> Span {
  Span { low: @step.times(Fraction(@first)), high: @step.times(Fraction(@last)) }
}

pub fn Axis.ticks(self) -> List<Tick> {
  List.filled_by(@last - @first + 1, count => {
    value = @step.times(Fraction(@first + count))
    Tick { label: value.to_fixed(@places), value }
  })
}

// Returns how far along the axis the value is, from 0 to 1.
pub fn Axis.share(self, value: Fraction) -> F64 {
  steps = value.over(@step).minus(Fraction(@first)).to_float()
  (steps else panic("only values on the axis are drawn")) / F64(@last - @first)
}
