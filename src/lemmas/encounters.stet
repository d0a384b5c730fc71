// Why the curves are long enough, and why what's found along them is shaded.
part of encounters

spec fn trace_modes(curves: [List<Piece>], drive: Drive, reach: Fraction) -> Bool {
  curves.size == drive.modes.size and every at, mode in drive.modes {
    mode.is_traced_by(curves[at], reach) and modes.has_no_empty_piece(curves[at])
  }
}

// Says that reach * (1 - share) is at least the top of the range.
spec fn is_far_enough(reach: Fraction, speed_range: Range, share: Fraction) -> Bool {
  share.top() < share.bottom()
    and speed_range.high * (reach.bottom() * share.bottom())
      <= reach.top() * (share.bottom() - share.top()) * 10
}

proof fn is_within_reach(speed: Fraction, reach: Fraction, speed_range: Range, share: Fraction) {
  require is_far_enough(reach, speed_range, share) and starts_by(speed_range.high, speed, share)
  claim speed.at_most(reach)
}

proof fn near_speeds_are_shaded(
  tenths: Int,
  speed: Fraction,
  found: [Encounter],
  drive: Drive,
  rays: [Ray],
  tolerance: Tolerance,
) {
  require drive.speeds.has(tenths) and speed.top() == tenths and speed.bottom() == 10
  require tolerance.speed.top() == 0 and tolerance.speed.bottom() == 1
  require tolerance.hertz == drive.margin.share
  require misses_nothing(found, drive, rays, tolerance)
  require shade_their_margins(found, drive.speeds, tolerance.speed)
  claim if is_any_near(rays, drive, speed) { rule_out(found, tenths) }

  prove reaches(drive.speeds, speed, speed, tolerance.speed)
  prove every each in found {
    if each.speeds.has(speed) { is_in_margin(tenths, each.speeds, tolerance.speed) }
  }

  prove every mode, each_mode in drive.modes {
    every ray, each_ray in rays {
      if each_mode.is_near(each_ray.hertz_at(speed), tolerance.hertz, speed) {
        rule_out(found, tenths)
      }
    }
  } by {
    prove misses_nothing_of(Cause { ray, mode }, found, drive, rays, tolerance)
    prove are_near(Cause { ray, mode }, speed, drive, rays, tolerance)
  }
}

proof fn rounds_down(top: Int, bottom: Int, least: Int, rounded: Int) {
  require bottom > 0
  require if top < least * bottom {
    rounded == least
  } else {
    rounded * bottom <= top < (rounded + 1) * bottom
  }

  claim rounded == max(top.floor_div(bottom), least)
}

proof fn rounds_up(top: Int, bottom: Int, most: Int, rounded: Int) {
  require bottom > 0
  require if most * bottom < top {
    rounded == most
  } else {
    (rounded - 1) * bottom < top <= rounded * bottom
  }

  claim rounded == min(top.ceil_div(bottom), most)
}
