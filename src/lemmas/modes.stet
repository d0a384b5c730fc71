// Why a curve that's built piece by piece says just what the measurements say.
part of modes

spec fn Piece.is_level_at(self, measured: Measurement) -> Bool {
  @line.slope.top() == 0 and @line.intercept == measured.hertz
}

spec fn Piece.joins(self, from: Measurement, to: Measurement) -> Bool {
  @span.low == from.speed
    and @span.high == to.speed
    and not to.speed.at_most(from.speed)
    and @line.hertz_at(from.speed).equals(from.value())
    and @line.hertz_at(to.speed).equals(to.value())
}

// Says that there's a level piece, then one from each measurement to the next, and then another
// level one if that's needed to reach `top_speed`.
spec fn Mode.is_built_as(self, curve: [Piece], top_speed: Fraction) -> Bool {
  count = @measurements.size
  first = @measurements[0]
  last = @measurements[count - 1]
  curve.size == (if top_speed.at_most(last.speed) { count } else { count + 1 })
    and curve[0].is_level_at(first)
    and curve[0].span.low.top() == 0
    and curve[0].span.high == first.speed
    and (every at in 1..count { curve[at].joins(@measurements[at - 1], @measurements[at]) })
    and (curve.size == count
      or (curve[count].is_level_at(last)
        and curve[count].span.low == last.speed
        and curve[count].span.high == top_speed))
}

proof fn scaling_keeps_equality(a: Int, b: Int, factor: Int) {
  claim (a * factor == b * factor) == (a == b or factor == 0)
}

// Says that the slope is the rise from one measurement to the other, over the run.
spec fn is_slope(slope: Fraction, from: Measurement, to: Measurement) -> Bool {
  rise = to.hertz.top() * from.hertz.bottom() - from.hertz.top() * to.hertz.bottom()
  run = to.speed.top() * from.speed.bottom() - from.speed.top() * to.speed.bottom()
  slope.top() * run * to.hertz.bottom() * from.hertz.bottom()
    == rise * to.speed.bottom() * from.speed.bottom() * slope.bottom()
}

proof fn slope_leads_on(line: Line, from: Measurement, to: Measurement) {
  require is_slope(line.slope, from, to) and line.hertz_at(from.speed).equals(from.value())
  claim line.hertz_at(to.speed).equals(to.value())

  run = to.speed.top() * from.speed.bottom() - from.speed.top() * to.speed.bottom()
  unit = line.slope.bottom() * line.intercept.bottom()
  rise = to.hertz.top() * from.hertz.bottom() - from.hertz.top() * to.hertz.bottom()
  both = to.hertz.bottom() * from.hertz.bottom()
  scaling_keeps_equality(
    line.slope.top() * run * both,
    rise * to.speed.bottom() * from.speed.bottom() * line.slope.bottom(),
    line.intercept.bottom(),
  )
  scaling_keeps_equality(
    line.top_at(to.speed) * to.hertz.bottom(),
    to.hertz.top() * unit * to.speed.bottom(),
    from.speed.bottom() * from.hertz.bottom(),
  )
}

proof fn equal_frequencies_agree(ray: Line, share: Fraction, speed: Fraction, a: Hertz, b: Hertz) {
  require a.bottom > 0 and b.bottom > 0 and a.equals(b)
  claim is_within(ray.hertz_at(speed), share, a) == is_within(ray.hertz_at(speed), share, b)
}

proof fn level_piece_agrees(
  piece: Piece,
  measured: Measurement,
  ray: Line,
  share: Fraction,
  speed: Fraction,
) {
  require piece.is_level_at(measured)
  claim is_within(ray.hertz_at(speed), share, piece.line.hertz_at(speed))
    == is_within(ray.hertz_at(speed), share, measured.value())

  equal_frequencies_agree(ray, share, speed, piece.line.hertz_at(speed), measured.value())
}

proof fn sums_agree(
  a: Hertz,
  same_a: Hertz,
  a_weight: Int,
  b: Hertz,
  same_b: Hertz,
  b_weight: Int,
) {
  require a.equals(same_a) and b.equals(same_b)
  claim (a_weight * a.top + b_weight * b.top) * same_a.bottom * same_b.bottom
    == a_weight * a.bottom * same_a.top * same_b.bottom
      + b_weight * b.bottom * same_b.top * same_a.bottom
}

proof fn mean_has_weight(from: Measurement, to: Measurement, speed: Fraction) {
  require not to.speed.at_most(from.speed)
  claim interpolated(from, to, speed).bottom > 0

  width = to.speed.top() * from.speed.bottom() - from.speed.top() * to.speed.bottom()
  scale = speed.bottom() * from.hertz.bottom() * to.hertz.bottom()
  prove interpolated(from, to, speed).bottom == width * scale
}

proof fn joining_piece_interpolates(
  piece: Piece,
  from: Measurement,
  to: Measurement,
  speed: Fraction,
) {
  require piece.joins(from, to)
  claim piece.line.hertz_at(speed).equals(interpolated(from, to, speed))

  line = piece.line
  past = speed.top() * from.speed.bottom() - from.speed.top() * speed.bottom()
  left = to.speed.top() * speed.bottom() - speed.top() * to.speed.bottom()
  width = to.speed.top() * from.speed.bottom() - from.speed.top() * to.speed.bottom()
  unit = line.slope.bottom() * line.intercept.bottom()
  both = from.hertz.bottom() * to.hertz.bottom()
  mean = interpolated(from, to, speed)

  // Any straight line's value is the weighted mean of its values at the two ends.
  prove left * line.top_at(from.speed) + past * line.top_at(to.speed) == width * line.top_at(speed)
  at_from = Hertz { top: line.top_at(from.speed), bottom: unit * from.speed.bottom() }
  at_to = Hertz { top: line.top_at(to.speed), bottom: unit * to.speed.bottom() }
  sums_agree(at_from, from.value(), left, at_to, to.value(), past)
  scaling_keeps_equality(mean.top * unit, width * line.top_at(speed) * both, speed.bottom())
  scaling_keeps_equality(mean.bottom, width * speed.bottom() * both, line.top_at(speed))
}

proof fn joining_piece_agrees(
  piece: Piece,
  from: Measurement,
  to: Measurement,
  ray: Line,
  share: Fraction,
  speed: Fraction,
) {
  require piece.joins(from, to)
  claim piece.is_near(ray, share, speed)
    == is_near_between(from, to, ray.hertz_at(speed), share, speed)

  mean_has_weight(from, to, speed)
  joining_piece_interpolates(piece, from, to, speed)
  equal_frequencies_agree(
    ray,
    share,
    speed,
    piece.line.hertz_at(speed),
    interpolated(from, to, speed),
  )
}

// It's for any way of writing the measurement's speed.
proof fn joining_piece_ends(
  piece: Piece,
  from: Measurement,
  to: Measurement,
  ray: Line,
  share: Fraction,
  speed: Fraction,
) {
  require piece.joins(from, to) and speed.at_most(to.speed) and to.speed.at_most(speed)
  claim piece.is_near(ray, share, speed) == is_within(ray.hertz_at(speed), share, to.value())

  prove piece.span.has(speed)
  prove piece.line.hertz_at(speed).equals(to.value())
}

proof fn curve_agrees(
  mode: Mode,
  curve: [Piece],
  top_speed: Fraction,
  ray: Line,
  share: Fraction,
  speed: Fraction,
) {
  require mode.is_built_as(curve, top_speed)
  claim if is_near_curve(curve, ray, share, speed) {
    mode.is_near(ray.hertz_at(speed), share, speed)
  }

  claim if speed.at_most(top_speed) and mode.is_near(ray.hertz_at(speed), share, speed) {
    is_near_curve(curve, ray, share, speed)
  }

  points = mode.measurements
  count = points.size
  last = points[count - 1]
  level_piece_agrees(curve[0], points[0], ray, share, speed)
  prove curve[0].is_near(ray, share, speed)
    == (speed.top() >= 0
      and speed.at_most(points[0].speed)
      and is_within(ray.hertz_at(speed), share, points[0].value()))
  prove every at in 1..count {
    curve[at].is_near(ray, share, speed)
      == is_near_between(points[at - 1], points[at], ray.hertz_at(speed), share, speed)
  } by {
    joining_piece_agrees(curve[at], points[at - 1], points[at], ray, share, speed)
  }

  if curve.size > count {
    level_piece_agrees(curve[count], last, ray, share, speed)
  } else if last.speed.at_most(speed) and speed.at_most(top_speed) {
    order_is_transitive(speed, top_speed, last.speed)
    if count > 1 {
      joining_piece_ends(curve[count - 1], points[count - 2], last, ray, share, speed)
    }

    prove curve[count - 1].is_near(ray, share, speed)
      == is_within(ray.hertz_at(speed), share, last.value())
  }
}

proof fn curve_covers(mode: Mode, curve: [Piece], top_speed: Fraction, speed: Fraction) {
  require mode.is_built_as(curve, top_speed) and speed.top() >= 0 and speed.at_most(top_speed)
  claim any piece in curve { piece.span.has(speed) }

  if mode.measurements.find_where(each => speed.at_most(each.speed)) is some(at) {
    prove curve[at].span.has(speed)
  }
}

proof fn curve_is_right(mode: Mode, curve: [Piece], top_speed: Fraction) {
  require mode.is_built_as(curve, top_speed)
  claim mode.is_traced_by(curve, top_speed) and covers(curve, top_speed) and mode.is_on(curve)
  claim has_no_empty_piece(curve)

  prove every ray: Line {
    every share: Fraction { mode.agrees_with(curve, top_speed, ray, share) }
  } by {
    prove every speed: Fraction {
      if is_near_curve(curve, ray, share, speed) {
        mode.is_near(ray.hertz_at(speed), share, speed)
      } else {
        not (speed.at_most(top_speed) and mode.is_near(ray.hertz_at(speed), share, speed))
      }
    } by {
      curve_agrees(mode, curve, top_speed, ray, share, speed)
    }
  }

  prove every speed: Fraction {
    if speed.top() >= 0 and speed.at_most(top_speed) {
      any piece in curve { piece.span.has(speed) }
    }
  } by {
    curve_covers(mode, curve, top_speed, speed)
  }

  prove curve[0].passes_through(mode.measurements[0])
  prove every at in 1..mode.measurements.size { curve[at].passes_through(mode.measurements[at]) }
  prove every at, measured in mode.measurements { curve[at].passes_through(measured) }
}
