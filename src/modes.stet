// The structure's natural vibrations, and the speeds at which a ray comes near one.
part lemmas/modes

import ./fraction { Fraction, order_is_transitive, scaling_keeps_order }
import ./spans { Hertz, Line, Span, add_joined, cover, none_is_empty }

pub data Measurement { speed: Fraction, hertz: Fraction }
  where not speed.is_negative() and hertz.is_positive()

pub data Mode { name: Text, measurements: List<Measurement> }
  where measurements.size > 0 and every at in 1..measurements.size {
    measurements[at - 1].speed.is_below(measurements[at].speed)
  }

// Says that `shaking` differs from the natural frequency at this speed by no more than `share` of
// that frequency. With a share of 0, they're equal. It's worked out from the measurements alone.
pub spec fn Mode.is_near(self, shaking: Hertz, share: Fraction, speed: Fraction) -> Bool {
  first = @measurements[0]
  last = @measurements[@measurements.size - 1]
  (speed.top() >= 0 and speed.at_most(first.speed) and is_within(shaking, share, first.value()))
    or (last.speed.at_most(speed) and is_within(shaking, share, last.value()))
    or any at in 1..@measurements.size {
      is_near_between(@measurements[at - 1], @measurements[at], shaking, share, speed)
    }
}

spec fn is_near_between(
  from: Measurement,
  to: Measurement,
  shaking: Hertz,
  share: Fraction,
  speed: Fraction,
) -> Bool {
  from.speed.at_most(speed)
    and speed.at_most(to.speed)
    and is_within(shaking, share, interpolated(from, to, speed))
}

spec fn Measurement.value(self) -> Hertz { Hertz { top: @hertz.top(), bottom: @hertz.bottom() } }

// The mean of two measurements, each weighted by how far the speed is from the other one.
spec fn interpolated(from: Measurement, to: Measurement, speed: Fraction) -> Hertz {
  past = (speed.top() * from.speed.bottom() - from.speed.top() * speed.bottom()) * to.speed.bottom()
  left = (to.speed.top() * speed.bottom() - speed.top() * to.speed.bottom()) * from.speed.bottom()
  Hertz {
    top: left * from.hertz.top() * to.hertz.bottom() + past * to.hertz.top() * from.hertz.bottom(),
    bottom: (left + past) * from.hertz.bottom() * to.hertz.bottom(),
  }
}

// Says that |shaking - natural| <= share * natural, with the denominators multiplied out.
spec fn is_within(shaking: Hertz, share: Fraction, natural: Hertz) -> Bool {
  gap = shaking.top * natural.bottom - natural.top * shaking.bottom
  limit = share.top() * (natural.top * shaking.bottom)
  gap * share.bottom() <= limit and -gap * share.bottom() <= limit
}

// Returns true if the speed is between the first measurement and the last.
pub fn Mode.is_measured_at(self, speed: Fraction) -> Bool {
  Span { low: @measurements[0].speed, high: @measurements[@measurements.size - 1].speed }.includes(
    speed
  )
}

pub fn Mode.is_measured_throughout(self, speeds: Span) -> Bool {
  @is_measured_at(speeds.low) and @is_measured_at(speeds.high)
}

// Returns the natural frequency at a speed, in Hz.
pub fn Mode.frequency_at(self, speed: Fraction) -> Fraction {
  next = @measurements.partition_point(measured => measured.speed.is_below(speed))
  if next == 0 { return @measurements[0].hertz }
  if next == @measurements.size { return @measurements[next - 1].hertz }
  between(@measurements[next - 1], @measurements[next]).line.at(speed)
}

// A straight part of a natural frequency's curve.
pub data Piece { span: Span, line: Line, is_assumed: Bool }

spec fn Piece.passes_through(self, measured: Measurement) -> Bool {
  @span.has(measured.speed) and @line.hertz_at(measured.speed).equals(measured.value())
}

spec fn Mode.is_on(self, curve: [Piece]) -> Bool {
  every measured in @measurements {
    any piece in curve { piece.passes_through(measured) }
  }
}

pub spec fn has_no_empty_piece(curve: [Piece]) -> Bool {
  every piece in curve { not piece.span.is_empty() }
}

spec fn covers(curve: [Piece], top_speed: Fraction) -> Bool {
  every speed: Fraction {
    if speed.top() >= 0 and speed.at_most(top_speed) {
      any piece in curve { piece.span.has(speed) }
    }
  }
}

// Says that whatever is near the curve is near the mode, and up to `top_speed` the reverse too.
pub spec fn Mode.is_traced_by(self, curve: [Piece], top_speed: Fraction) -> Bool {
  every ray: Line {
    every share: Fraction { @agrees_with(curve, top_speed, ray, share) }
  }
}

pub spec fn Mode.agrees_with(
  self,
  curve: [Piece],
  top_speed: Fraction,
  ray: Line,
  share: Fraction,
) -> Bool {
  every speed: Fraction {
    if is_near_curve(curve, ray, share, speed) {
      @is_near(ray.hertz_at(speed), share, speed)
    } else {
      not (speed.at_most(top_speed) and @is_near(ray.hertz_at(speed), share, speed))
    }
  }
}

// Returns the natural frequency from a standstill to at least `top_speed`. It runs straight from
// each measurement to the next, and is assumed to stay level beyond them.
pub fn Mode.curve(self, top_speed: Fraction) -> List<Piece> {
  claim @is_traced_by(result, top_speed)
  claim covers(result, top_speed)
  claim @is_on(result)
  claim has_no_empty_piece(result)

  first = @measurements[0]
  last = @measurements[@measurements.size - 1]
  var pieces: List<Piece> = [level(first.hertz, Span { low: Fraction(0), high: first.speed })]
  for at in 1..@measurements.size {
    invariant pieces.size == at
      and pieces[0] == level(first.hertz, Span { low: Fraction(0), high: first.speed })
    invariant every done in 1..at {
      pieces[done].joins(@measurements[done - 1], @measurements[done])
    }

    pieces.push(between(@measurements[at - 1], @measurements[at]))
  }

  if last.speed.is_below(top_speed) {
    pieces.push(level(last.hertz, Span { low: last.speed, high: top_speed }))
  }

  proof curve_is_right(self, pieces, top_speed)
  pieces
}

fn level(hertz: Fraction, span: Span) -> Piece {
  Piece { span, line: Line.level(hertz), is_assumed: true }
}

fn between(from: Measurement, to: Measurement) -> Piece {
  claim result.joins(from, to)

  slope = to.hertz.minus(from.hertz).over(to.speed.minus(from.speed)).lowest_terms()
  prove is_slope(slope, from, to)
  line = line_through(from, slope)
  proof slope_leads_on(line, from, to)
  Piece { span: Span { low: from.speed, high: to.speed }, line, is_assumed: false }
}

fn line_through(point: Measurement, slope: Fraction) -> Line {
  claim result.slope == slope and result.hertz_at(point.speed).equals(point.value())

  Line { slope, intercept: point.hertz.minus(slope.times(point.speed)).lowest_terms() }
}

// Returns the speeds at which the ray differs from the natural frequency by no more than `share` of
// that frequency. With a share of 0, those are the crossings. A crossing is a single speed, unless
// the ray runs along the curve.
pub fn speeds_near(curve: [Piece], ray: Line, share: Fraction) -> List<Span> {
  claim every x: Fraction { cover(result, x) == is_near_curve(curve, ray, share, x) }
  claim if has_no_empty_piece(curve) { none_is_empty(result) }

  var found = List<Span>()
  for piece in curve {
    if piece.part_near(ray, share) is some(part) { add_joined(edit found, part) }
  }

  found
}

pub spec fn is_near_curve(curve: [Piece], ray: Line, share: Fraction, speed: Fraction) -> Bool {
  any piece in curve { piece.is_near(ray, share, speed) }
}

pub spec fn Piece.is_near(self, ray: Line, share: Fraction, x: Fraction) -> Bool {
  @span.has(x) and is_within(ray.hertz_at(x), share, @line.hertz_at(x))
}

fn Piece.part_near(self, ray: Line, share: Fraction) -> Span? {
  claim every x: Fraction {
    (result is some(part) and part.has(x)) == @is_near(ray, share, x)
  }

  claim if result is some(part) and part.is_empty() { @span.is_empty() }

  floor = @line.times(Fraction(1).minus(share))
  ceiling = @line.times(Fraction(1).plus(share))
  prove every x: Fraction {
    @is_near(ray, share, x) == (@span.has(x) and floor.at_most(ray, x) and ray.at_most(ceiling, x))
  } by {
    spec shaking = ray.top_at(x) * @line.bottom_at(x)
    spec natural = @line.top_at(x) * ray.bottom_at(x)
    spec unit = share.bottom()
    prove floor.top_at(x) * ray.bottom_at(x) == natural * (unit - share.top()) * unit
    prove ceiling.top_at(x) * ray.bottom_at(x) == natural * (unit + share.top()) * unit
    scaling_keeps_order(natural * (unit - share.top()), shaking * unit, unit)
    scaling_keeps_order(shaking * unit, natural * (unit + share.top()), unit)
  }

  (try @span.where_at_most(floor, ray)).where_at_most(ray, ceiling)
}
