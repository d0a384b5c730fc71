// Works out where a drive's rays cross its modes, which speeds that rules out, and which are left.
import ./bands { Band, Hazard, Range, Tenths }
import ./drive_file { Drive }
import ./fraction { Fraction }
import ./margin { Margin }
import ./modes { Piece }
import ./spans { Line, Span }
import ./train { Ray }

// The speeds at which a ray crosses a mode, or at which its frequency is within the margin of the
// mode's. The hazard says which ray and mode, and what that rules out in the speed range.
pub data Encounter { speeds: Span, hazard: Hazard }

// A stretch of clear speeds, and the one that's recommended in it.
pub data Window { range: Range, speed: Tenths }

// `curves` has one curve for each of the drive's modes. What's found is in order of speed.
pub data SpeedMap {
  drive: Drive,
  rays: List<Ray>,
  curves: List<List<Piece>>,
  crossings: List<Encounter>,
  near_misses: List<Encounter>,
  bands: List<Band>,
  windows: List<Window>,
}

pub fn survey(drive: Drive) -> SpeedMap {
  // A recommended speed is in the range, and outside the margin of every listed crossing.
  claim if succeeds {
    every window in result.windows {
      drive.speeds.has(window.speed) and every crossing in result.crossings {
        not is_in_margin(window.speed, crossing.speeds, drive.margin)
      }
    }
  }

  // At a recommended speed, no ray is within the margin of a natural frequency.
  claim if succeeds {
    every window in result.windows {
      not is_any_near(result.rays, result.curves, drive.margin, rpm(window.speed))
    }
  }

  // Every listed crossing is among the causes of a band.
  claim if succeeds {
    every crossing in result.crossings {
      any band in result.bands { band.hazards.has(crossing.hazard) }
    }
  }

  // Each speed in the range is either shaded or in a clear window, and never both.
  claim if succeeds { are_complements(result.windows, result.bands, drive.speeds) }

  rays = drive.train.rays()

  // No faster crossing has a margin that reaches the speed range.
  reach = rpm(drive.speeds.high).over(Fraction(1).minus(drive.margin.share))
  curves = drive.modes.map(mode => mode.curve(reach))
  crossings = find_crossings(drive, rays, curves)
  approaches = find_approaches(drive, rays, curves)
  shaded = bands.merge(crossings.map(each => each.hazard) + approaches.map(each => each.hazard))
  SpeedMap {
    drive,
    rays,
    curves,
    crossings,
    near_misses: without_crossings(approaches, crossings),
    bands: shaded,
    windows: recommend(shaded, drive.speeds),
  }
}

spec fn are_complements(windows: [Window], shaded: [Band], whole: Range) -> Bool {
  every speed: Int {
    (any window in windows { window.range.has(speed) })
      == (whole.has(speed) and not any band in shaded { band.range.has(speed) })
  }
}

spec fn is_any_near(rays: [Ray], curves: [List<Piece>], margin: Margin, speed: Fraction) -> Bool {
  any curve in curves {
    any ray in rays {
      any piece in curve { piece.is_near(ray.line(), margin.share, speed) }
    }
  }
}

// Says that low * (1 - margin) <= speed <= high * (1 + margin), with the denominators multiplied
// out.
spec fn is_in_margin(tenths: Int, crossing: Span, margin: Margin) -> Bool {
  Span { low, high } = crossing
  whole = margin.share.bottom()
  part = margin.share.top()
  low.top() * (whole - part) * 10 <= tenths * (low.bottom() * whole)
    and tenths * (high.bottom() * whole) <= high.top() * (whole + part) * 10
}

spec fn Encounter.shades_its_margin(self, drive: Drive) -> Bool {
  every speed in drive.speeds.low..=drive.speeds.high {
    if is_in_margin(speed, @speeds, drive.margin) { @hazard.range.has(speed) }
  }
}

// Returns each crossing whose margin reaches the speed range, even if it lies outside that range.
fn find_crossings(drive: Drive, rays: [Ray], curves: [List<Piece>]) -> List<Encounter> {
  claim every crossing in result { crossing.shades_its_margin(drive) }

  var crossings = List<Encounter>()
  for mode, curve in curves {
    for ray, each in rays {
      for speeds in modes.speeds_near(curve, each.line(), Fraction(0)) {
        range = shade_margin(speeds, drive) else continue
        crossings.push(Encounter { speeds, hazard: Hazard { range, ray, mode } })
      }
    }
  }

  crossings.sort_with(starts_before)
  crossings
}

fn starts_before(a: Encounter, b: Encounter) -> Bool { a.speeds.low.is_below(b.speeds.low) }

// Returns each stretch in which a ray's frequency is within the margin of a mode's. Around a mode
// that rises with speed, this reaches further than the crossing's own margin.
fn find_approaches(drive: Drive, rays: [Ray], curves: [List<Piece>]) -> List<Encounter> {
  claim every speed in drive.speeds.low..=drive.speeds.high {
    if is_any_near(rays, curves, drive.margin, rpm(speed)) { rule_out(result, speed) }
  }

  var approaches = List<Encounter>()
  for mode, curve in curves {
    invariant every speed in drive.speeds.low..=drive.speeds.high {
      if is_any_near(rays, curves[..mode], drive.margin, rpm(speed)) { rule_out(approaches, speed) }
    }

    approaches.append(approaches_to_mode(drive, rays, mode, curve))
  }

  approaches
}

fn approaches_to_mode(drive: Drive, rays: [Ray], mode: Size, curve: [Piece]) -> List<Encounter> {
  claim every speed in drive.speeds.low..=drive.speeds.high {
    if (any each in rays {
      any piece in curve { piece.is_near(each.line(), drive.margin.share, rpm(speed)) }
    }) {
      rule_out(result, speed)
    }
  }

  var approaches = List<Encounter>()
  for ray, each in rays {
    invariant every speed in drive.speeds.low..=drive.speeds.high {
      if (any done in rays[..ray] {
        any piece in curve { piece.is_near(done.line(), drive.margin.share, rpm(speed)) }
      }) {
        rule_out(approaches, speed)
      }
    }

    near = modes.speeds_near(curve, each.line(), drive.margin.share)
    approaches.append(shade_each(near, drive.speeds, ray, mode))
  }

  approaches
}

fn shade_each(near: [Span], whole: Range, ray: Size, mode: Size) -> List<Encounter> {
  claim every speed in whole.low..=whole.high {
    if spans.cover(near, rpm(speed)) { rule_out(result, speed) }
  }

  var approaches = List<Encounter>()
  for speeds in near {
    range = shade(speeds, whole) else continue
    approaches.push(Encounter { speeds, hazard: Hazard { range, ray, mode } })
  }

  approaches
}

spec fn rule_out(encounters: [Encounter], speed: Int) -> Bool {
  any encounter in encounters { encounter.hazard.range.has(speed) }
}

// Returns the approaches that no listed crossing explains.
fn without_crossings(approaches: [Encounter], crossings: [Encounter]) -> List<Encounter> {
  by_cause = crossings.group_by(crossing => (crossing.hazard.ray, crossing.hazard.mode))
  var near_misses = approaches.filter(approach => {
    same_cause = by_cause.get((approach.hazard.ray, approach.hazard.mode)) else return true
    next = same_cause.partition_point(crossing => starts_before(crossing, approach))
    not (same_cause.get(next) is some(crossing) and approach.speeds.includes(crossing.speeds.low))
  })

  near_misses.sort_with(starts_before)
  near_misses
}

fn shade_margin(crossing: Span, drive: Drive) -> Range? {
  claim every speed in drive.speeds.low..=drive.speeds.high {
    if is_in_margin(speed, crossing, drive.margin) { result is some(range) and range.has(speed) }
  }

  low = crossing.low.times(Fraction(1).minus(drive.margin.share))
  high = crossing.high.times(Fraction(1).plus(drive.margin.share))
  shade(Span { low, high }, drive.speeds)
}

// Returns the part of `whole` that's in the span, rounded outward so that no risk is lost.
fn shade(span: Span, whole: Range) -> Range? {
  claim every speed in whole.low..=whole.high {
    if has_tenths(span, speed) { result is some(range) and range.has(speed) }
  }

  low = span.low.times(Fraction(10))
  high = span.high.times(Fraction(10))
  if high.is_below(Fraction(whole.low)) or Fraction(whole.high).is_below(low) { return none }
  first = if low.is_below(Fraction(whole.low)) { whole.low } else { low.floor() }
  last = if Fraction(whole.high).is_below(high) { whole.high } else { high.ceiling() }

  Range { low: first, high: last }
}

spec fn has_tenths(span: Span, speed: Int) -> Bool {
  Span { low, high } = span
  low.top() * 10 <= speed * low.bottom() and speed * high.bottom() <= high.top() * 10
}

fn recommend(shaded: [Band], whole: Range) -> List<Window> {
  proved require bands.are_apart(shaded)
  claim are_complements(result, shaded, whole)
  claim every window in result {
    whole.has(window.speed) and not any band in shaded { band.range.has(window.speed) }
  }

  bands.clear_windows(shaded, whole).map(range => Window { range, speed: range.best_speed() })
}

pub fn rpm(speed: Tenths) -> Fraction { Fraction(speed, 10) }
