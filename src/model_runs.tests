// A slow model of where each run is set, which tries every tenth that model_map.tests leaves clear.
import ./model_map { Case, Stretch, fixed, tenths }
import ./model_train { Pick, Ratio, Shaker, Train }

// A `run` line. Its speed is in hundredths of an rpm, or in mm/s.
pub data Run { speed: Amount, leeway: Leeway, is_in_meters: Bool = false }
pub type Amount = Int where 1 <= it <= 13_000
pub type Leeway = Int where 0 <= it <= 99
pub type Runs = List<Run> where it.size <= 6

// A `pitch` line, for one of the wheels if there are any. Its length is in tenths of a mm.
pub data Pitch { wheel: Pick, length: Amount }

// In tenths of an rpm. The largest is wider than any case's range.
pub type Drift = Int where 0 <= it <= 700

// Returns the pitch line, and the steps' speed in m/s at 1 rpm.
fn Case.pitch_line(self, pitch: Pitch) -> (Text, Ratio)? {
  wheels = Train(@joints).shakers(@is_backward).filter(part => part.teeth is not none)
  if wheels.is_empty() { return none }
  Shaker { name, rate, .. } = wheels[pitch.wheel % wheels.size]
  ("pitch {name} {tenths(pitch.length)} mm\n", rate.times(pitch.length, 10 * 1000 * 60))
}

// Runs on both sides of each window's edges, and midway between each window and the next.
fn Case.awkward_runs(self) -> List<Run> {
  var speeds = List<Int>(), previous = 0
  for Stretch { low, high } in @windows() {
    speeds.append([10 * low - 6, 10 * low - 5, 10 * high + 4, 10 * high + 5, 5 * (previous + low)])
    previous = high
  }

  speeds
    .filter(speed => speed > 0)
    .flat_map(speed => { [0, 50].map(leeway => Run { speed, leeway }) })
}

// Returns the smallest gap's note. The pairs are in order of mode, and then of ray.
fn Case.closest_at(self, speed: Int) -> Text {
  var gaps = @pairs().map(pair => {
    difference = pair.excess(speed, 1000)
    natural = pair.excess(speed, 0) - difference
    (pair.cause, Ratio(difference.abs(), natural))
  })

  gaps.sort_with((a, b) => a.1.top * b.1.bottom < b.1.top * a.1.bottom)
  (cause, share) = gaps[0]
  "closest: {cause}, {tenths(1000 * share.top / share.bottom)}% apart"
}

// `shading` has the causes of each tenth, and `bands` has each band's causes in their order.
pub type Survey { case: Case, shading: List<List<Text>>, bands: List<(Stretch, List<Text>)> }

pub fn Survey.new(case: Case, causes_in_order: [List<Text>]) -> Survey {
  ranges = case.bands().map(band => band.range)
  bands = List.filled_by(ranges.size, at => (ranges[at], causes_in_order[at]))
  Survey { case, shading: case.causes_by_speed(), bands }
}

// Returns the window that a clear speed is in.
fn Survey.window_around(self, speed: Int) -> Stretch {
  var low = speed, high = speed
  while low > @case.first() and @shading[low - 1].is_empty() { low -= 1 }
  while high < @case.last() and @shading[high + 1].is_empty() { high += 1 }
  Stretch { low, high }
}

fn Survey.room(self, speed: Int, window: Stretch, drift: Int) -> Int {
  var least = drift
  if window.low > @case.first() { least = min(least, speed - window.low) }
  if window.high < @case.last() { least = min(least, window.high - speed) }
  least
}

// `allowed` has the clear tenths within the leeway, nearest first. The run tries each tenth in
// turn, from the nearest to the drift past it.
fn Survey.moved_to(self, allowed: [Int], wanted: Int, drift: Int) -> Int? {
  nearest = try allowed.first()
  window = @window_around(nearest)
  var best = nearest
  for step in 0..=drift {
    speed = nearest + step * (nearest - wanted).sign()
    if not (window.low <= speed <= window.high and allowed.has(speed)) { continue }
    if @room(speed, window, drift) >= @room(best, window, drift) { best = speed }
  }

  best
}

fn Survey.distance_to_shading(self, speed: Int) -> Int? {
  var distances = List<Int>()
  for other, causes in @shading {
    if not causes.is_empty() { distances.push((other - speed).abs()) }
  }

  distances.min()
}

// Returns a run's rows, without its name. `exact` and `drift` are in tenths of an rpm.
fn Survey.run_rows(self, exact: Ratio, leeway: Int, drift: Int, per_rpm: Ratio?) -> List<Text> {
  Ratio { top, bottom } = exact
  wanted = (2 * top + bottom) / (2 * bottom)
  var clear = List<Int>()
  for speed in @case.first()..=@case.last() {
    if @shading[speed].is_empty() { clear.push(speed) }
  }

  clear.sort_by(speed => ((speed * bottom - top).abs(), speed))
  allowed = clear.filter(speed => (speed * bottom - top).abs() * 100 <= leeway * top)
  set: Int? = if clear.has(wanted) { wanted } else { @moved_to(allowed, wanted, drift) }

  var notes = List<Text>()
  if not (@case.first() <= wanted <= @case.last()) { notes.push("outside the speed range") }
  for at, (range, causes) in @bands {
    for cause in causes {
      if range.low <= wanted <= range.high and @shading[wanted].has(cause) {
        notes.push("in B{at + 1}: {cause}")
      }
    }
  }

  speed = set else {
    if clear.size > 0 { notes.push("nearest clear: {tenths(clear[0])} rpm") }
    return ["{tenths(wanted)} {if per_rpm is none { "-" } else { "- -" }} blocked"] + notes
  }

  if @distance_to_shading(speed) is some(distance) and distance <= drift {
    notes.push("room: {tenths(distance - 1)} rpm, less than the drift")
  }

  notes.push(@case.closest_at(speed))
  unmeasured = @case.unmeasured_at(speed)
  if unmeasured.size > 0 {
    notes.push("not measured at this speed: {unmeasured.join(", ")}")
  }

  meters = per_rpm.map(factor => " {fixed(factor.times(speed, 10), places: 3)}") else ""
  verdict = if speed == wanted { "clear" } else { "moved" }
  ["{tenths(wanted)} {tenths(speed)}{meters} {verdict}"] + notes
}

// Returns the lines that give the case this pitch, this drift, these runs and some awkward ones,
// and the rows that they should put under "Running speeds".
pub fn Survey.lines_and_rows(
  self,
  pitch: Pitch?,
  runs: [Run],
  drift: Drift?,
) -> (Text, List<Text>) {
  pitched = if pitch is some(given) { @case.pitch_line(given) } else { none }
  per_rpm = pitched.map(each => each.1)

  var lines = "", expected = List<Text>()
  first = Run { speed: 5 * (@case.first() + @case.last()), leeway: 5 }
  for at, Run { speed, leeway, is_in_meters } in [first] + runs + @case.awkward_runs() {
    (written, exact) = if is_in_meters and per_rpm is some(factor) {
      ("{fixed(Ratio(speed, 1000), places: 3)} m/s", Ratio(speed * factor.bottom, 100 * factor.top))
    } else {
      ("{fixed(Ratio(speed, 100), places: 2)} rpm", Ratio(speed, 10))
    }

    lines.add("run r{at} {written} within {leeway}%\n")
    rows = @run_rows(exact, leeway, drift else 0, per_rpm)
    expected.push("r{at} {rows[0]}")
    expected.extend(rows[1..])
  }

  if pitched is some((line, _)) { lines.add(line) }
  if drift is some(given) { lines.add("drift {tenths(given)} rpm\n") }
  (lines, expected)
}
