// What a run asks of the motor, and how far its leeway and the drift let it be moved.
import ./fraction { Fraction, scaling_keeps_order }
import ./percentage { Percentage }
import ./rounding { distance }
import ./tenths { Tenths, is_between, rpm }

// `exact` is in rpm. The run may be moved by the share `leeway` of that, and should get as much
// room as `drift`.
pub data Target { exact: Fraction, leeway: Percentage, drift: Tenths }

pub spec fn Target.is_in_leeway(self, speed: Int) -> Bool {
  distance(speed, @exact) * @leeway.share.bottom() <= 10 * @exact.top() * @leeway.share.top()
}

// How many tenths `speed` is past `nearest`, going away from the exact speed.
pub spec fn Target.overshoot(self, speed: Int, nearest: Int) -> Int {
  if 10 * @exact.top() < nearest * @exact.bottom() { speed - nearest } else { nearest - speed }
}

// Says that `speed` is in the leeway, and from `nearest` up to the drift past it.
pub spec fn Target.can_go_on_to(self, speed: Int, nearest: Int) -> Bool {
  0 <= @overshoot(speed, nearest) <= @drift and @is_in_leeway(speed)
}

pub fn Target.can_move_to(self, speed: Tenths) -> Bool {
  claim result == @is_in_leeway(speed)

  proof scaling_keeps_order(
    distance(speed, @exact) * @leeway.share.bottom(),
    10 * @exact.top() * @leeway.share.top(),
    @exact.bottom(),
  )
  not @exact.times(@leeway.share).is_below(@exact.distance_to(rpm(speed)))
}

// Returns the tenth that's past `nearest` by the drift, or the leeway's last if that comes sooner.
pub fn Target.drift_limit(self, nearest: Tenths) -> Int {
  proved require @is_in_leeway(nearest)
  claim @overshoot(result, nearest) >= 0
  claim every speed: Int {
    is_between(speed, nearest, result) == @can_go_on_to(speed, nearest)
  }

  if @exact.is_below(rpm(nearest)) {
    min(nearest + @drift, @fastest_in_leeway())
  } else {
    max(nearest - @drift, @slowest_in_leeway())
  }
}

fn Target.fastest_in_leeway(self) -> Int {
  claim every speed: Int {
    if speed * @exact.bottom() >= 10 * @exact.top() { @is_in_leeway(speed) == (speed <= result) }
  }

  @exact.times(Fraction(10)).times(Fraction(1).plus(@leeway.share)).floor()
}

fn Target.slowest_in_leeway(self) -> Int {
  claim every speed: Int {
    if speed * @exact.bottom() <= 10 * @exact.top() { @is_in_leeway(speed) == (speed >= result) }
  }

  edge = @exact.times(Fraction(10)).times(Fraction(1).minus(@leeway.share))
  slowest = edge.ceiling()
  prove every speed: Int { (speed >= slowest) == (speed * edge.bottom() >= edge.top()) } by {
    scaling_keeps_order(slowest, speed, edge.bottom())
    scaling_keeps_order(speed, slowest - 1, edge.bottom())
  }

  slowest
}
