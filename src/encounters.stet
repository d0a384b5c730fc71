// Searches each ray and mode for the speeds at which they cross or come near, and shades those.
part lemmas/encounters

import ./bands { Hazard }
import ./causes { Cause }
import ./drive_file { Drive }
import ./fraction { Fraction }
import ./modes { Piece }
import ./percentage { Percentage }
import ./spans { Span }
import ./tenths { Range, rpm }
import ./train { Ray }

// The speeds at which a ray crosses a mode, or at which its frequency is within the margin of the
// mode's. The hazard names that cause, and what it rules out in the speed range.
pub data Encounter { speeds: Span, hazard: Hazard }

// What a search looks for: the speeds at which a ray is within the share `hertz` of a mode's
// frequency. Those are risky, and so is any speed within the share `speed` of one.
pub type Tolerance { pub readonly hertz: Fraction, pub readonly speed: Fraction }
  claim 0 <= @speed.top() < @speed.bottom()

pub fn Tolerance.of_crossings(margin: Percentage) -> Tolerance {
  claim result.hertz.top() == 0 and result.speed == margin.share

  Tolerance { hertz: Fraction(0), speed: margin.share }
}

pub fn Tolerance.of_approaches(margin: Percentage) -> Tolerance {
  claim result.hertz == margin.share and result.speed.top() == 0

  Tolerance { hertz: margin.share, speed: Fraction(0) }
}

pub spec fn is_any_near(rays: [Ray], drive: Drive, speed: Fraction) -> Bool {
  any mode in drive.modes {
    any ray in rays { mode.is_near(ray.hertz_at(speed), drive.margin.share, speed) }
  }
}

// Says that low * (1 - share) <= speed <= high * (1 + share), with the denominators multiplied out.
pub spec fn is_in_margin(tenths: Int, crossing: Span, share: Fraction) -> Bool {
  starts_by(tenths, crossing.low, share) and lasts_until(tenths, crossing.high, share)
}

spec fn starts_by(tenths: Int, speed: Fraction, share: Fraction) -> Bool {
  speed.top() * (share.bottom() - share.top()) * 10 <= tenths * (speed.bottom() * share.bottom())
}

spec fn lasts_until(tenths: Int, speed: Fraction, share: Fraction) -> Bool {
  tenths * (speed.bottom() * share.bottom()) <= speed.top() * (share.bottom() + share.top()) * 10
}

// Says that the margin around the speeds from `low` to `high` reaches the range.
spec fn reaches(speed_range: Range, low: Fraction, high: Fraction, share: Fraction) -> Bool {
  starts_by(speed_range.high, low, share) and lasts_until(speed_range.low, high, share)
}

// Says that each speed at which a ray and a mode are within the tolerance is in an encounter of
// that cause, if its margin reaches the speed range.
pub spec fn misses_nothing(
  found: [Encounter],
  drive: Drive,
  rays: [Ray],
  tolerance: Tolerance,
) -> Bool {
  every mode in 0..drive.modes.size {
    every ray in 0..rays.size {
      misses_nothing_of(Cause { ray, mode }, found, drive, rays, tolerance)
    }
  }
}

spec fn misses_nothing_of(
  cause: Cause,
  found: [Encounter],
  drive: Drive,
  rays: [Ray],
  tolerance: Tolerance,
) -> Bool {
  every speed: Fraction {
    if are_near(cause, speed, drive, rays, tolerance)
        and reaches(drive.speeds, speed, speed, tolerance.speed) {
      any each in found { each.hazard.cause == cause and each.speeds.has(speed) }
    }
  }
}

spec fn are_near(
  cause: Cause,
  speed: Fraction,
  drive: Drive,
  rays: [Ray],
  tolerance: Tolerance,
) -> Bool {
  Cause { ray, mode } = cause
  ray < rays.size
    and mode < drive.modes.size
    and drive.modes[mode].is_near(rays[ray].hertz_at(speed), tolerance.hertz, speed)
}

pub spec fn are_real(found: [Encounter], drive: Drive, rays: [Ray], tolerance: Tolerance) -> Bool {
  every each in found { each.is_real(drive, rays, tolerance) }
}

spec fn Encounter.is_real(self, drive: Drive, rays: [Ray], tolerance: Tolerance) -> Bool {
  not @speeds.is_empty()
    and is_rounded_margin(@hazard.range, @speeds, drive.speeds, tolerance.speed)
    and every speed: Fraction {
      if @speeds.has(speed) { are_near(@hazard.cause, speed, drive, rays, tolerance) }
    }
}

// Says that `range` is the part of the speed range that's within `share` of the speeds, rounded
// outward to the nearest tenths.
spec fn is_rounded_margin(range: Range, speeds: Span, speed_range: Range, share: Fraction) -> Bool {
  unit = share.bottom()
  first = (speeds.low.top() * (unit - share.top()) * 10).floor_div(speeds.low.bottom() * unit)
  last = (speeds.high.top() * (unit + share.top()) * 10).ceil_div(speeds.high.bottom() * unit)
  reaches(speed_range, speeds.low, speeds.high, share)
    and range.low == max(first, speed_range.low)
    and range.high == min(last, speed_range.high)
}

spec fn shade_their_margins(found: [Encounter], speed_range: Range, share: Fraction) -> Bool {
  every each in found {
    shades_margin(each.hazard.range, each.speeds, speed_range, share)
  }
}

spec fn shades_margin(range: Range, speeds: Span, speed_range: Range, share: Fraction) -> Bool {
  every speed in speed_range.low..=speed_range.high {
    if is_in_margin(speed, speeds, share) { range.has(speed) }
  }
}

// Returns each crossing whose margin reaches the speed range, even if it lies outside that range.
pub fn find_crossings(
  drive: Drive,
  rays: [Ray],
  curves: [List<Piece>],
  reach: ProofOnly<Fraction>,
) -> List<Encounter> {
  spec tolerance = Tolerance.of_crossings(drive.margin)
  proved require trace_modes(curves, drive, reach)
    and is_far_enough(reach, drive.speeds, tolerance.speed)
  claim misses_nothing(result, drive, rays, tolerance)
  claim are_real(result, drive, rays, tolerance)
  claim shade_their_margins(result, drive.speeds, tolerance.speed)

  var crossings = find(drive, rays, curves, reach, Tolerance.of_crossings(drive.margin))
  crossings.sort_with(starts_before)
  crossings
}

fn starts_before(a: Encounter, b: Encounter) -> Bool { a.speeds.low.is_below(b.speeds.low) }

// Returns each stretch in which a ray's frequency is within the margin of a mode's. Around a mode
// that rises with speed, this reaches further than the crossing's own margin.
pub fn find_approaches(
  drive: Drive,
  rays: [Ray],
  curves: [List<Piece>],
  reach: ProofOnly<Fraction>,
) -> List<Encounter> {
  spec tolerance = Tolerance.of_approaches(drive.margin)
  proved require trace_modes(curves, drive, reach)
    and is_far_enough(reach, drive.speeds, tolerance.speed)
  claim misses_nothing(result, drive, rays, tolerance)
  claim are_real(result, drive, rays, tolerance)
  claim every speed in drive.speeds.low..=drive.speeds.high {
    if is_any_near(rays, drive, rpm(speed)) { rule_out(result, speed) }
  }

  approaches = find(drive, rays, curves, reach, Tolerance.of_approaches(drive.margin))
  prove every speed in drive.speeds.low..=drive.speeds.high {
    if is_any_near(rays, drive, rpm(speed)) { rule_out(approaches, speed) }
  } by {
    near_speeds_are_shaded(speed, rpm(speed), approaches, drive, rays, tolerance)
  }

  approaches
}

spec fn rule_out(encounters: [Encounter], speed: Int) -> Bool {
  any encounter in encounters { encounter.hazard.range.has(speed) }
}

// `curves` has one curve for each of the drive's modes, up to the speed `reach`.
fn find(
  drive: Drive,
  rays: [Ray],
  curves: [List<Piece>],
  reach: ProofOnly<Fraction>,
  tolerance: Tolerance,
) -> List<Encounter> {
  proved require trace_modes(curves, drive, reach)
    and is_far_enough(reach, drive.speeds, tolerance.speed)
  claim misses_nothing(result, drive, rays, tolerance)
  claim are_real(result, drive, rays, tolerance)
  claim shade_their_margins(result, drive.speeds, tolerance.speed)

  var found = List<Encounter>()
  for mode, curve in curves {
    for ray in 0..rays.size {
      invariant are_real(found, drive, rays, tolerance)
      invariant every done in 0..mode {
        every other in 0..rays.size {
          misses_nothing_of(Cause { ray: other, mode: done }, found, drive, rays, tolerance)
        }
      }

      invariant every done in 0..ray {
        misses_nothing_of(Cause { ray: done, mode }, found, drive, rays, tolerance)
      }

      found.append(find_for_cause(Cause { ray, mode }, drive, rays, curve, reach, tolerance))
    }
  }

  found
}

fn find_for_cause(
  cause: Cause,
  drive: Drive,
  rays: [Ray],
  curve: [Piece],
  reach: ProofOnly<Fraction>,
  tolerance: Tolerance,
) -> List<Encounter> {
  proved require modes.has_no_empty_piece(curve)
  proved require cause.mode < drive.modes.size
    and drive.modes[cause.mode].is_traced_by(curve, reach)
  proved require is_far_enough(reach, drive.speeds, tolerance.speed)
  claim misses_nothing_of(cause, result, drive, rays, tolerance)
  claim are_real(result, drive, rays, tolerance)
  claim shade_their_margins(result, drive.speeds, tolerance.speed)

  line = rays[cause.ray].line()
  near = modes.speeds_near(curve, line, tolerance.hertz)
  prove drive.modes[cause.mode].agrees_with(curve, reach, line, tolerance.hertz)
  prove every speed: Fraction {
    if are_near(cause, speed, drive, rays, tolerance)
        and reaches(drive.speeds, speed, speed, tolerance.speed) {
      spans.cover(near, speed)
    }
  } by {
    // The curve stops at `reach`, but so do the speeds whose margins reach the range.
    is_within_reach(speed, reach, drive.speeds, tolerance.speed)
  }

  shade_each(near, drive.speeds, tolerance, cause)
}

fn shade_each(
  near: [Span],
  speed_range: Range,
  tolerance: Tolerance,
  cause: Cause,
) -> List<Encounter> {
  claim every speed: Fraction {
    if spans.cover(near, speed) and reaches(speed_range, speed, speed, tolerance.speed) {
      any each in result { each.hazard.cause == cause and each.speeds.has(speed) }
    }
  }

  claim shade_their_margins(result, speed_range, tolerance.speed)
  claim every each in result {
    each.hazard.cause == cause
      and near.has(each.speeds)
      and is_rounded_margin(each.hazard.range, each.speeds, speed_range, tolerance.speed)
  }

  var found = List<Encounter>()
  for at, speeds in near {
    invariant every done in near[..at] {
      if reaches(speed_range, done.low, done.high, tolerance.speed) {
        any each in found { each.hazard.cause == cause and each.speeds == done }
      }
    }

    range = shade_margin(speeds, speed_range, tolerance.speed) else continue
    found.push(Encounter { speeds, hazard: Hazard { range, cause } })
  }

  found
}

pub spec fn Encounter.is_explained_by(self, crossings: [Encounter]) -> Bool {
  any crossing in crossings {
    crossing.hazard.cause == @hazard.cause and @speeds.has(crossing.speeds.low)
  }
}

// Returns the approaches that no listed crossing explains.
pub fn without_crossings(approaches: [Encounter], crossings: [Encounter]) -> List<Encounter> {
  claim every miss in result { approaches.has(miss) }
  claim every approach in approaches { result.has(approach) or approach.is_explained_by(crossings) }

  by_cause = crossings.group_by(crossing => crossing.hazard.cause)
  var near_misses = List<Encounter>()
  for at, approach in approaches {
    invariant every done in approaches[..at] {
      near_misses.has(done) or done.is_explained_by(crossings)
    }

    is_explained = by_cause.get(approach.hazard.cause) is some(same_cause)
      and any_starts_in(same_cause, approach)
    if not is_explained { near_misses.push(approach) }
  }

  near_misses.sort_with(starts_before)
  near_misses
}

// The crossings have to be in order of speed, or one may be overlooked.
fn any_starts_in(crossings: [Encounter], approach: Encounter) -> Bool {
  claim if result {
    any crossing in crossings { approach.speeds.has(crossing.speeds.low) }
  }

  next = crossings.partition_point(crossing => starts_before(crossing, approach))
  crossings.get(next) is some(crossing) and approach.speeds.includes(crossing.speeds.low)
}

fn shade_margin(speeds: Span, speed_range: Range, share: Fraction) -> Range? {
  claim (result is not none) == reaches(speed_range, speeds.low, speeds.high, share)
  claim if result is some(range) { shades_margin(range, speeds, speed_range, share) }
  claim if result is some(range) { is_rounded_margin(range, speeds, speed_range, share) }

  low = speeds.low.times(Fraction(1).minus(share))
  high = speeds.high.times(Fraction(1).plus(share))
  prove every tenths: Int {
    starts_by(tenths, speeds.low, share) == (low.top() * 10 <= tenths * low.bottom())
  }

  prove every tenths: Int {
    lasts_until(tenths, speeds.high, share) == (tenths * high.bottom() <= high.top() * 10)
  }

  shade(Span { low, high }, speed_range)
}

// Returns the part of the speed range that's in the span, rounded outward so that no risk is lost.
fn shade(span: Span, speed_range: Range) -> Range? {
  claim (result is not none)
    == (span.low.top() * 10 <= speed_range.high * span.low.bottom()
      and speed_range.low * span.high.bottom() <= span.high.top() * 10)
  claim every speed in speed_range.low..=speed_range.high {
    if has_tenths(span, speed) { result is some(range) and range.has(speed) }
  }

  claim if result is some(range) {
    range.low == max((span.low.top() * 10).floor_div(span.low.bottom()), speed_range.low)
      and range.high == min((span.high.top() * 10).ceil_div(span.high.bottom()), speed_range.high)
  }

  low = span.low.times(Fraction(10))
  high = span.high.times(Fraction(10))
  if high.is_below(Fraction(speed_range.low)) or Fraction(speed_range.high).is_below(low) {
    return none
  }

  first = if low.is_below(Fraction(speed_range.low)) { speed_range.low } else { low.floor() }
  last = if Fraction(speed_range.high).is_below(high) { speed_range.high } else { high.ceiling() }
  proof rounds_down(span.low.top() * 10, span.low.bottom(), speed_range.low, first)
  proof rounds_up(span.high.top() * 10, span.high.bottom(), speed_range.high, last)

  Range { low: first, high: last }
}

spec fn has_tenths(span: Span, speed: Int) -> Bool {
  Span { low, high } = span
  low.top() * 10 <= speed * low.bottom() and speed * high.bottom() <= high.top() * 10
}
