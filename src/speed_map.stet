// Works out where a drive's rays cross its modes, which speeds that rules out, and which are left.
import ./bands { Band, Hazard, Range, Tenths }
import ./drive_file { Drive }
import ./fraction { Fraction, scaling_keeps_order }
import ./margin { Margin }
import ./modes { Piece }
import ./spans { Line, Span }
import ./train { Ray }

// The hazard has the crossing's ray and mode, and the part of the speed range that's in its margin.
pub data Crossing { speeds: Span, hazard: Hazard }

// A stretch of clear speeds, and the one that's recommended in it.
pub data Window { range: Range, speed: Tenths }

// Each list is in order of speed, apart from the rays, which are in order of rate.
pub data SpeedMap {
  drive: Drive,
  rays: List<Ray>,
  crossings: List<Crossing>,
  bands: List<Band>,
  windows: List<Window>,
}

pub fn survey(drive: Drive) -> SpeedMap {
  // A recommended speed is in the range, and outside the margin of every listed crossing.
  claim if succeeds {
    every window in result.windows {
      drive.speeds.has(window.speed) and every crossing in result.crossings {
        not is_in_margin(window.speed, crossing.speeds, drive.margin)
      }
    }
  }

  // Every listed crossing is among the causes of a band.
  claim if succeeds {
    every crossing in result.crossings {
      any band in result.bands { band.hazards.has(crossing.hazard) }
    }
  }

  rays = drive.train.rays()
  crossings = find_crossings(drive, rays)
  shaded = bands.merge(crossings.map(crossing => crossing.hazard))
  windows = recommend(shaded, drive.speeds)
  SpeedMap { drive, rays, crossings, bands: shaded, windows }
}

// Says that low * (1 - margin) <= speed <= high * (1 + margin), with the denominators multiplied
// out.
spec fn is_in_margin(tenths: Int, crossing: Span, margin: Margin) -> Bool {
  Span { low, high } = crossing
  whole = margin.share.bottom()
  part = margin.share.top()
  low.top() * (whole - part) * 10 <= tenths * (low.bottom() * whole)
    and tenths * (high.bottom() * whole) <= high.top() * (whole + part) * 10
}

spec fn Crossing.shades_its_margin(self, drive: Drive) -> Bool {
  every speed in drive.speeds.low..=drive.speeds.high {
    if is_in_margin(speed, @speeds, drive.margin) { @hazard.range.has(speed) }
  }
}

// Returns each crossing whose margin reaches the speed range, even if it lies outside that range.
fn find_crossings(drive: Drive, rays: [Ray]) -> List<Crossing> {
  claim every crossing in result { crossing.shades_its_margin(drive) }

  var crossings = List<Crossing>()
  for mode, curve in curves(drive) {
    for ray, each in rays {
      for speeds in modes.speeds_near(curve, each.line(), Fraction(0)) {
        range = shade_margin(speeds, drive) else continue
        crossings.push(Crossing { speeds, hazard: Hazard { range, ray, mode } })
      }
    }
  }

  crossings.sort_with((a, b) => a.speeds.low.is_below(b.speeds.low))
  crossings
}

// Returns each mode's curve, up to the fastest crossing whose margin could reach the speed range.
fn curves(drive: Drive) -> List<List<Piece>> {
  reach = rpm(drive.speeds.high).over(Fraction(1).minus(drive.margin.share))
  drive.modes.map(mode => mode.curve(reach))
}

fn shade_margin(crossing: Span, drive: Drive) -> Range? {
  claim every speed in drive.speeds.low..=drive.speeds.high {
    if is_in_margin(speed, crossing, drive.margin) { result is some(range) and range.has(speed) }
  }

  low = crossing.low.times(Fraction(1).minus(drive.margin.share))
  high = crossing.high.times(Fraction(1).plus(drive.margin.share))
  shade(Span { low, high }, drive.speeds)
}

// Returns the part of `whole` that's in the span, rounded outward so that no risk is lost.
fn shade(span: Span, whole: Range) -> Range? {
  claim every speed in whole.low..=whole.high {
    if has_tenths(span, speed) { result is some(range) and range.has(speed) }
  }

  low = span.low.times(Fraction(10))
  high = span.high.times(Fraction(10))
  if high.is_below(Fraction(whole.low)) or Fraction(whole.high).is_below(low) { return none }
  first = if low.is_below(Fraction(whole.low)) { whole.low } else { low.floor() }
  last = if Fraction(whole.high).is_below(high) { whole.high } else { high.ceiling() }
  prove every speed in whole.low..=whole.high {
    if has_tenths(span, speed) { first <= speed <= last }
  } by {
    scaling_keeps_order(first, speed, span.low.bottom())
    scaling_keeps_order(speed, last, span.high.bottom())
  }

  Range { low: first, high: last }
}

spec fn has_tenths(span: Span, speed: Int) -> Bool {
  Span { low, high } = span
  low.top() * 10 <= speed * low.bottom() and speed * high.bottom() <= high.top() * 10
}

fn recommend(shaded: [Band], whole: Range) -> List<Window> {
  proved require bands.are_apart(shaded)
  claim every window in result {
    whole.has(window.speed) and not any band in shaded { band.range.has(window.speed) }
  }

  bands.clear_windows(shaded, whole).map(range => Window { range, speed: range.best_speed() })
}

pub fn rpm(speed: Tenths) -> Fraction { Fraction(speed, 10) }
