// The structure's natural vibrations, and the speeds at which a ray comes near one.
import ./fraction { Fraction, scaling_keeps_order }
import ./spans { Line, Span, add_joined, cover }

pub data Measurement { speed: Fraction, hertz: Fraction }

// The measurements are in order of speed, with no two at the same speed.
pub data Mode { name: Text, measurements: List<Measurement> } where measurements.size > 0

// Returns true if the speed is between the first measurement and the last.
pub fn Mode.is_measured_at(self, speed: Fraction) -> Bool {
  Span { low: @measurements[0].speed, high: @measurements[@measurements.size - 1].speed }.includes(
    speed
  )
}

// A straight part of a natural frequency's curve.
pub data Piece { span: Span, line: Line, is_assumed: Bool }

// Returns the natural frequency from a standstill to at least `top_speed`. It runs straight from
// each measurement to the next, and is assumed to stay level beyond them.
pub fn Mode.curve(self, top_speed: Fraction) -> List<Piece> {
  first = @measurements[0]
  last = @measurements[@measurements.size - 1]
  var pieces: List<Piece> = [level(first.hertz, Span { low: Fraction(0), high: first.speed })]
  for at in 1..@measurements.size {
    pieces.push(between(@measurements[at - 1], @measurements[at]))
  }

  if last.speed.is_below(top_speed) {
    pieces.push(level(last.hertz, Span { low: last.speed, high: top_speed }))
  }

  pieces
}

fn level(hertz: Fraction, span: Span) -> Piece {
  Piece { span, line: Line.level(hertz), is_assumed: true }
}

fn between(from: Measurement, to: Measurement) -> Piece {
  slope = to.hertz.minus(from.hertz).over(to.speed.minus(from.speed)).lowest_terms()
  intercept = from.hertz.minus(slope.times(from.speed)).lowest_terms()
  Piece {
    span: Span { low: from.speed, high: to.speed },
    line: Line { slope, intercept },
    is_assumed: false,
  }
}

// Returns the speeds at which the ray differs from the natural frequency by no more than `share` of
// that frequency. With a share of 0, those are the crossings. A crossing is a single speed, unless
// the ray runs along the curve.
pub fn speeds_near(curve: [Piece], ray: Line, share: Fraction) -> List<Span> {
  claim every x: Fraction {
    cover(result, x) == any piece in curve { piece.is_near(ray, share, x) }
  }

  var found = List<Span>()
  for piece in curve {
    if piece.part_near(ray, share) is some(part) { add_joined(edit found, part) }
  }

  found
}

// Says that |ray - natural| <= share * natural at the speed x, with the denominators multiplied
// out.
pub spec fn Piece.is_near(self, ray: Line, share: Fraction, x: Fraction) -> Bool {
  shaking = ray.top_at(x) * @line.bottom_at(x)
  natural = @line.top_at(x) * ray.bottom_at(x)
  @span.has(x)
    and (shaking - natural) * share.bottom() <= share.top() * natural
    and (natural - shaking) * share.bottom() <= share.top() * natural
}

fn Piece.part_near(self, ray: Line, share: Fraction) -> Span? {
  claim every x: Fraction {
    (result is some(part) and part.has(x)) == @is_near(ray, share, x)
  }

  floor = @line.times(Fraction(1).minus(share))
  ceiling = @line.times(Fraction(1).plus(share))
  prove every x: Fraction {
    @is_near(ray, share, x) == (@span.has(x) and floor.at_most(ray, x) and ray.at_most(ceiling, x))
  } by {
    spec shaking = ray.top_at(x) * @line.bottom_at(x)
    spec natural = @line.top_at(x) * ray.bottom_at(x)
    spec unit = share.bottom()
    prove floor.top_at(x) * ray.bottom_at(x) == natural * (unit - share.top()) * unit
    prove ceiling.top_at(x) * ray.bottom_at(x) == natural * (unit + share.top()) * unit
    prove ray.top_at(x) * floor.bottom_at(x) == shaking * unit * unit
    scaling_keeps_order(natural * (unit - share.top()), shaking * unit, unit)
    scaling_keeps_order(shaking * unit, natural * (unit + share.top()), unit)
  }

  (try @span.where_at_most(floor, ray)).where_at_most(ray, ceiling)
}
