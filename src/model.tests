// Compares the report and the diagram with a slow model, which tries every tenth of an rpm in small
// whole numbers, and uses none of the program's arithmetic.
import ./diagram
import ./drive_file
import ./model_train { Joints, Kind, Pick, Ratio, Shaker, Train, in_order }
import ./report
import ./speed_map
import ./svg_tags { attribute, number_after, tags_of }

type Step = Int where 1 <= it <= 12
type Digit = Int where 0 <= it <= 9
type Percent = Int where 0 <= it <= 30
type Sample { gap: Step, level: Step }
type Samples = List<Sample> where 1 <= it.size <= 4

// If it's backward, the file gives the train and the measurements in the opposite order.
type Case {
  low: Step,
  width: Step,
  odd_tenths: Digit = 0,
  percent: Percent,
  percent_tenths: Digit = 0,
  joints: Joints,
  modes: [Samples; 2],
  is_backward: Bool = false,
}

// Speeds are in tenths of an rpm, and frequencies in tenths of a Hz. The numbers are coarse, so
// that rays often meet a mode right at a measurement, or run along it.
type Point { speed: Int, hertz: Int }

fn Case.first(self) -> Int { 50 * (@low - 1) + @odd_tenths }
fn Case.last(self) -> Int { @first() + 50 * @width }
fn Case.per_mille(self) -> Int { 10 * @percent + @percent_tenths }

fn Case.points(self, mode: Size) -> List<Point> {
  var points = List<Point>(), speed = 0
  for sample in @modes[mode] {
    speed += 60 * sample.gap
    points.push(Point { speed, hertz: sample.level })
  }

  points
}

// The parts that shake at one rate.
type Ray { label: Text, rate: Ratio, parts: List<Shaker> }

fn Case.rays(self) -> List<Ray> {
  shakers = Train(@joints).shakers(@is_backward)
  var rates = Set.of(shakers.map(shaker => shaker.rate)).keys()
  rates.sort_with((a, b) => a.top * b.bottom < b.top * a.bottom)
  List.filled_by(rates.size, at => {
    parts = shakers.filter(shaker => shaker.rate == rates[at])
    Ray { label: "R{at + 1}", rate: rates[at], parts }
  })
}

// One ray against one mode.
type Pair { cause: Text, rate: Ratio, points: List<Point> }

fn Case.pairs(self) -> List<Pair> {
  var pairs = List<Pair>()
  for mode in 0..@modes.size {
    for Ray { label, rate, parts } in @rays() {
      cause = "{parts.map(part => part.name).join(", ")} ({label}) against m{mode}"
      pairs.push(Pair { cause, rate, points: @points(mode) })
    }
  }

  pairs
}

fn tenths(n: Int) -> Text { "{n / 10}.{n % 10}" }

fn Case.source(self) -> Text {
  Train(@joints).source(@is_backward) + @source_without_train()
}

fn Case.source_without_train(self) -> Text {
  var text = "speeds {tenths(@first())} to {tenths(@last())} rpm\nmargin {tenths(@per_mille())}%\n"
  for mode in 0..@modes.size {
    lines = @points(mode).map(point => "at {tenths(point.speed)} rpm {tenths(point.hertz)} Hz\n")
    text.add("mode m{mode}\n{in_order(lines, @is_backward).join("")}")
  }

  text
}

// Returns the measurements on each side of a speed. Beyond the measurements, they're the same one.
fn Pair.around(self, speed: Int) -> (Point, Point) {
  before = @points.last_where(point => point.speed <= speed) else @points[0]
  (before, @points.first_where(point => point.speed > speed) else before)
}

// Returns a number whose sign is that of the ray's frequency minus so many thousandths of the
// mode's.
fn Pair.excess(self, speed: Int, per_mille: Int) -> Int {
  (before, after) = @around(speed)
  width = max(after.speed - before.speed, 1)
  natural = before.hertz * width + (after.hertz - before.hertz) * (speed - before.speed)
  @rate.top * speed * width * 1000 - natural * per_mille * @rate.bottom * 60
}

// The tenths from `low` to `high`, with both ends.
type Stretch { low: Int, high: Int }

fn Stretch.written(self) -> Text { "{tenths(@low)} to {tenths(@high)}" }

// A margin below 50% can't reach the range from twice its top speed. But a ray can run along a mode
// for as long as that was measured.
fn Case.horizon(self, pair: Pair) -> Int {
  max(2 * @last(), pair.points[pair.points.size - 1].speed)
}

// A crossing from first / bottom to last / bottom tenths of an rpm.
type Crossing { first: Int, last: Int, bottom: Int }

// Returns the crossings whose margins reach the speed range, found between one tenth and the next.
fn Case.crossings(self, pair: Pair) -> List<Crossing> {
  var found = List<Crossing>()
  for speed in 0..=@horizon(pair) {
    here = pair.excess(speed, 1000)
    if here == 0 {
      if edit found.last() is some(along) and along.bottom == 1 and along.last == speed - 1 {
        along.last = speed
      } else {
        found.push(Crossing { first: speed, last: speed, bottom: 1 })
      }
    }

    if here.sign() * pair.excess(speed + 1, 1000).sign() >= 0 { continue }

    // `excess` has one scale from this tenth up to the next measurement, but not at it.
    (before, after) = pair.around(speed)
    width = max(after.speed - before.speed, 1)
    step = (pair.rate.top * width - (after.hertz - before.hertz) * pair.rate.bottom * 60).abs()
    top = speed * step + here.abs() / 1000
    found.push(Crossing { first: top, last: top, bottom: step })
  }

  found.filter(crossing => {
    crossing.first * (1000 - @per_mille()) <= @last() * crossing.bottom * 1000
      and crossing.last * (1000 + @per_mille()) >= @first() * crossing.bottom * 1000
  })
}

fn Case.margin_around(self, crossing: Crossing) -> Stretch {
  Crossing { first, last, bottom } = crossing
  Stretch {
    low: max((first * (1000 - @per_mille())).floor_div(bottom * 1000), @first()),
    high: min((last * (1000 + @per_mille())).ceil_div(bottom * 1000), @last()),
  }
}

// Returns true if something that changes steadily from `a` to `b` is ever 0 or more between them.
fn reaches_zero(a: Int, b: Int) -> Bool { a > 0 or b > 0 or (a == 0 and b == 0) }

// Returns true if the ray comes within the margin of the mode in this cell. Cell 2n is the speed of
// n tenths, and cell 2n + 1 is all the speeds between that and the next.
fn Case.is_near(self, pair: Pair, cell: Int) -> Bool {
  from = cell / 2
  to = (cell + 1) / 2
  under = 1000 - @per_mille()
  over = 1000 + @per_mille()
  reaches_zero(pair.excess(from, under), pair.excess(to, under))
    and reaches_zero(-pair.excess(from, over), -pair.excess(to, over))
}

// An unbroken stretch of cells in which a ray is within the margin of a mode, and what that shades.
type Approach { shaded: Stretch, has_crossing: Bool }

fn Case.approaches(self, pair: Pair) -> List<Approach> {
  crossing_cells = @crossings(pair).map(crossing => {
    crossing.first.floor_div(crossing.bottom) + crossing.first.ceil_div(crossing.bottom)
  })

  var found = List<Approach>(), start = 0
  last_cell = 2 * @horizon(pair)
  for cell in 0..=last_cell + 1 {
    if cell <= last_cell and @is_near(pair, cell) { continue }
    low = max(start, 2 * @first())
    high = min(cell - 1, 2 * @last())
    if low <= high {
      found.push(Approach {
        shaded: Stretch { low: low / 2, high: (high + 1) / 2 },
        has_crossing: crossing_cells.any(at => start <= at < cell),
      })
    }

    start = cell + 1
  }

  found
}

// A band or a clear window. A window has no causes.
type Zone { range: Stretch, causes: List<Text> }

// Returns the causes that shade each tenth.
fn Case.causes_by_speed(self) -> List<List<Text>> {
  var causes = List.filled(@last() + 1, List<Text>())
  for pair in @pairs() {
    risky = @crossings(pair).map(crossing => @margin_around(crossing))
      + @approaches(pair).map(approach => approach.shaded)
    for Stretch { low, high } in risky {
      for speed in low..=high { causes[speed].push(pair.cause) }
    }
  }

  causes
}

fn Case.zones(self) -> List<Zone> {
  causes = @causes_by_speed()
  var zones = List<Zone>(), start = @first()
  for speed in @first()..=@last() {
    if speed < @last() and causes[speed + 1].is_empty() == causes[speed].is_empty() { continue }
    all = Set.of(causes[start..=speed].flat_map(each => each)).keys()
    zones.push(Zone { range: Stretch { low: start, high: speed }, causes: all.sorted() })
    start = speed + 1
  }

  zones
}

fn Case.bands(self) -> List<Zone> { @zones().filter(zone => not zone.causes.is_empty()) }

fn Case.windows(self) -> List<Stretch> {
  @zones().filter(zone => zone.causes.is_empty()).map(zone => zone.range)
}

fn Stretch.recommended(self) -> Int {
  middle = (@low + @high) / 2
  whole_rpm = middle - middle % 10 + (if middle % 10 < 5 { 0 } else { 10 })
  if whole_rpm <= @low or whole_rpm >= @high { middle } else { whole_rpm }
}

fn is_measured(points: [Point], top: Int, bottom: Int) -> Bool {
  points.any(point => point.speed * bottom <= top)
    and points.any(point => point.speed * bottom >= top)
}

// Writes the nearest decimal with this many places.
fn fixed(value: Ratio, places: Size) -> Text {
  unit = 10.pow(places)
  count = (2 * value.top * unit + value.bottom) / (2 * value.bottom)
  "{count / unit}.{(count % unit).zero_pad(places)}"
}

// Writes the crossing's speeds in rpm, multiplied by `factor`.
fn Crossing.written(self, factor: Ratio, places: Size) -> Text {
  first = fixed(factor.times(@first, @bottom * 10), places)
  last = fixed(factor.times(@last, @bottom * 10), places)
  if @first == @last { first } else { "{first} to {last}" }
}

fn band_holding(bands: [Zone], held: Stretch) -> Text {
  at = bands.find_where(band => band.range.low <= held.low and held.high <= band.range.high)
    else panic("whatever is risky is in a band")
  "B{at + 1}"
}

fn Case.unmeasured_at(self, speed: Int) -> List<Text> {
  List
    .filled_by(@modes.size, mode => mode)
    .filter(mode => not is_measured(@points(mode), speed, 1))
    .map(mode => "m{mode}")
}

fn Case.window_rows(self) -> List<Text> {
  windows = @windows()
  widest = windows.find_where(window => {
    windows.all(other => other.high - other.low <= window.high - window.low)
  })

  List.filled_by(windows.size, at => {
    speed = windows[at].recommended()
    unmeasured = @unmeasured_at(speed)
    var notes = List<Text>()
    if widest == at { notes.push(" widest window") }
    if unmeasured.size > 0 {
      notes.push(" not measured at this speed: {unmeasured.join(", ")}")
    }

    "{tenths(speed)} {windows[at].written()}{notes.join(";")}"
  })
}

// These rows have no label, and are in no order.
fn Case.crossing_rows(self) -> List<Text> {
  bands = @bands()
  var rows = List<Text>()
  for pair in @pairs() {
    for crossing in @crossings(pair) {
      Crossing { first, last, bottom } = crossing
      speeds = crossing.written(Ratio(1, 1), places: 1)
      hertz = crossing.written(pair.rate.times(1, 60), places: 2)
      var row = "{speeds} {hertz} {band_holding(bands, @margin_around(crossing))} {pair.cause}"
      if last < @first() * bottom or first > @last() * bottom {
        row.add("; outside the speed range")
      }

      if not [first, last].all(end => is_measured(pair.points, end, bottom)) {
        row.add("; not measured at this speed")
      }

      rows.push(row)
    }
  }

  rows
}

// These rows are in no order.
fn Case.near_miss_rows(self) -> List<Text> {
  bands = @bands()
  @pairs().flat_map(pair => {
    @approaches(pair).filter(approach => not approach.has_crossing).map(miss => {
      shaded = miss.shaded
      var note = ""
      for speed in shaded.low..=shaded.high {
        if not is_measured(pair.points, speed, 1) { note = "; reaches beyond the measurements" }
      }

      "{shaded.written()} {band_holding(bands, shaded)} {pair.cause}{note}"
    })
  })
}

fn Case.ray_rows(self) -> List<Text> {
  @rays().map(ray => {
    Ratio { top, bottom } = ray.rate
    ratio = if bottom == 1 { "{top}" } else { "{top}/{bottom}" }
    parts = ray.parts.map(part => match part.teeth {
      none => "{part.name} (turning)"
      some(1) => "{part.name} (1 tooth)"
      some(teeth) => "{part.name} ({teeth} teeth)"
    })

    "{ray.label} {ratio} {fixed(ray.rate.times(@last(), 600), places: 3)} {parts.join(", ")}"
  })
}

// Returns the rows of one of the report's tables, with one space between each word and the next.
fn rows_under(heading: Str, printed: Str) -> List<Text> {
  rest = printed.cut_text("\n{heading}").1 else panic("the report has every table")
  rest.cut_text("\n\n").0.lines()[2..].map(line => line.words().list().join(" "))
}

// Returns each band's speeds, and its causes in the order that they're printed.
fn printed_bands(printed: Str) -> List<(Text, List<Text>)> {
  var bands = List<(Text, List<Text>)>()
  for row in rows_under("Speeds to avoid", printed) {
    if row.strip_prefix("B{bands.size + 1} ") is some(rest) {
      words = rest.words().list()
      bands.push((words[..3].join(" "), [words[3..].join(" ")]))
    } else {
      bands[bands.size - 1].1.push(row)
    }
  }

  bands
}

fn printed_crossings(printed: Str) -> List<Text> {
  rows = rows_under("Crossings", printed)
  List.filled_by(rows.size, at => {
    Text(rows[at].strip_prefix("C{at + 1} ") else panic("the crossings are numbered in order"))
  })
}

fn are_in_order_of_speed(rows: [Text]) -> Bool {
  rows.map(row => row.cut(' ').0.replace(".", "").to_int() else panic("a speed")).is_sorted()
}

fn check(case: Case) {
  printed = report.text(speed_map.survey(drive_file.parse(case.source())))
  expect rows_under("Rays", printed) == case.ray_rows()
  expect printed_bands(printed).map(((speeds, causes)) => (speeds, causes.sorted()))
    == case.bands().map(band => (band.range.written(), band.causes))
  expect rows_under("Recommended speeds", printed) == case.window_rows()

  crossings = printed_crossings(printed)
  expect crossings.sorted() == case.crossing_rows().sorted()
  expect are_in_order_of_speed(crossings)

  misses = if printed.contains("Near misses") { rows_under("Near misses", printed) } else { [] }
  expect misses.sorted() == case.near_miss_rows().sorted()
  expect are_in_order_of_speed(misses)
}

test "every row of the report matches the model" (case: Case) {
  set_time_limit(120s)
  check(case)
}

test "they match where the motor's ray runs along a mode" {
  along: Samples = [
    Sample { gap: 3, level: 3 },
    Sample { gap: 2, level: 5 },
    Sample { gap: 1, level: 12 },
  ]
  joints: Joints = [:stage(:gear, 0, 2, 5), :stage(:gear, 1, 2, 5)]

  // They're together from 18 to 30 rpm. The range holds all, some or none of that.
  check(Case {
    low: each(2, 5, 7, 8),
    width: each(3, 12),
    percent: each(0, 7, 20),
    joints,
    modes: [along, along],
  })
}

test "they match where it runs along the mode until far beyond the range" {
  along: Samples = [Sample { gap: 5, level: 5 }, Sample { gap: 7, level: 12 }]
  check(Case { low: 4, width: 3, percent: 0, joints: [], modes: [along, along] })
}

test "they match for a train with an idler, a branch, a long chain and a loop" {
  joints: Joints = [
    :shared(:gear, 0, 2, [5, 3]),
    :shared(:sprocket, 1, 3, [4, 1]),
    :ring(each(Kind.all), 2, 1),
    :unlinked(:sprocket, 3, 6),
  ]

  rising: Samples = [Sample { gap: 4, level: 7 }, Sample { gap: 3, level: 9 }]
  modes: [Samples; 2] = [rising, [Sample { gap: 5, level: 2 }]]
  is_backward = each(false, true)
  check(Case { low: 3, width: 12, percent: 2, percent_tenths: 5, joints, modes, is_backward })
}

test "they match where a ray crosses a mode, skims it, and crosses it again" {
  // After n gaps, the motor's ray is at level n.
  skimmed: Samples = [
    Sample { gap: 2, level: 1 },
    Sample { gap: 6, level: 7 },
    Sample { gap: 1, level: 3 },
    Sample { gap: 2, level: 12 },
  ]
  level: Samples = [Sample { gap: 1, level: 4 }]
  case = Case { low: 1, width: 12, percent: 15, joints: [], modes: [skimmed, level] }
  expect case.crossing_rows().size == 3 and case.near_miss_rows().size == 1
  check(case)
}

test "they match where a ray skims a mode at its first or its last measurement" {
  first: Samples = [Sample { gap: 6, level: each(6, 7, 8) }, Sample { gap: 1, level: 12 }]
  last: Samples = [Sample { gap: 2, level: 1 }, Sample { gap: 6, level: each(6, 7, 8) }]
  check(Case {
    low: each(1, 8, 9),
    width: each(2, 12),
    percent: 20,
    joints: [],
    modes: [first, last],
  })
}

test "one tooth too many locks any loop" (case: Case, kind: Kind, from: Pick, to: Pick) {
  var train = Train(case.joints)
  if not train.close_loop(kind, from, to, extra_teeth: 1) { return }
  drive = drive_file.parse(train.source(case.is_backward) + case.source_without_train())
  expect speed_map.survey(drive) fails :locked(_, _)
}

// A `run` line. Its speed is in hundredths of an rpm, or in mm/s.
type Run { speed: Amount, leeway: Leeway, is_in_meters: Bool = false }
type Amount = Int where 1 <= it <= 13_000
type Leeway = Int where 0 <= it <= 99
type Runs = List<Run> where it.size <= 6

// A `pitch` line, for one of the wheels if there are any. Its length is in tenths of a mm.
type Pitch { wheel: Pick, length: Amount }

// Returns the pitch line, and the steps' speed in m/s at 1 rpm.
fn Case.pitch_line(self, pitch: Pitch) -> (Text, Ratio)? {
  wheels = Train(@joints).shakers(@is_backward).filter(part => part.teeth is not none)
  if wheels.is_empty() { return none }
  Shaker { name, rate, .. } = wheels[pitch.wheel % wheels.size]
  ("pitch {name} {tenths(pitch.length)} mm\n", rate.times(pitch.length, 10 * 1000 * 60))
}

// Runs on both sides of each window's edges, and midway between each window and the next.
fn Case.awkward_runs(self) -> List<Run> {
  var speeds = List<Int>(), previous = 0
  for Stretch { low, high } in @windows() {
    speeds.append([10 * low - 6, 10 * low - 5, 10 * high + 4, 10 * high + 5, 5 * (previous + low)])
    previous = high
  }

  speeds
    .filter(speed => speed > 0)
    .flat_map(speed => { [0, 50].map(leeway => Run { speed, leeway }) })
}

// Returns the smallest gap's note. The pairs are in order of mode, and then of ray.
fn Case.closest_at(self, speed: Int) -> Text {
  var gaps = @pairs().map(pair => {
    difference = pair.excess(speed, 1000)
    natural = pair.excess(speed, 0) - difference
    (pair.cause, Ratio(difference.abs(), natural))
  })

  gaps.sort_with((a, b) => a.1.top * b.1.bottom < b.1.top * a.1.bottom)
  (cause, share) = gaps[0]
  "closest: {cause}, {tenths(1000 * share.top / share.bottom)}% apart"
}

// `shading` has the causes of each tenth, and `bands` has each band's causes in their order.
type Survey { case: Case, shading: List<List<Text>>, bands: List<(Stretch, List<Text>)> }

// Returns the window that a clear speed is in.
fn Survey.window_around(self, speed: Int) -> Stretch {
  var low = speed, high = speed
  while low > @case.first() and @shading[low - 1].is_empty() { low -= 1 }
  while high < @case.last() and @shading[high + 1].is_empty() { high += 1 }
  Stretch { low, high }
}

fn Survey.room(self, speed: Int, window: Stretch, drift: Int) -> Int {
  var least = drift
  if window.low > @case.first() { least = min(least, speed - window.low) }
  if window.high < @case.last() { least = min(least, window.high - speed) }
  least
}

// `allowed` has the clear tenths within the leeway, nearest first. The run tries each tenth in
// turn, from the nearest to the drift past it.
fn Survey.moved_to(self, allowed: [Int], wanted: Int, drift: Int) -> Int? {
  nearest = try allowed.first()
  window = @window_around(nearest)
  var best = nearest
  for step in 0..=drift {
    speed = nearest + step * (nearest - wanted).sign()
    if not (window.low <= speed <= window.high and allowed.has(speed)) { continue }
    if @room(speed, window, drift) >= @room(best, window, drift) { best = speed }
  }

  best
}

fn Survey.distance_to_shading(self, speed: Int) -> Int? {
  var distances = List<Int>()
  for other, causes in @shading {
    if not causes.is_empty() { distances.push((other - speed).abs()) }
  }

  distances.min()
}

// Returns a run's rows, without its name. `exact` and `drift` are in tenths of an rpm.
fn Survey.run_rows(self, exact: Ratio, leeway: Int, drift: Int, per_rpm: Ratio?) -> List<Text> {
  Ratio { top, bottom } = exact
  wanted = (2 * top + bottom) / (2 * bottom)
  var clear = List<Int>()
  for speed in @case.first()..=@case.last() {
    if @shading[speed].is_empty() { clear.push(speed) }
  }

  clear.sort_by(speed => ((speed * bottom - top).abs(), speed))
  allowed = clear.filter(speed => (speed * bottom - top).abs() * 100 <= leeway * top)
  set: Int? = if clear.has(wanted) { wanted } else { @moved_to(allowed, wanted, drift) }

  var notes = List<Text>()
  if not (@case.first() <= wanted <= @case.last()) { notes.push("outside the speed range") }
  for at, (range, causes) in @bands {
    for cause in causes {
      if range.low <= wanted <= range.high and @shading[wanted].has(cause) {
        notes.push("in B{at + 1}: {cause}")
      }
    }
  }

  speed = set else {
    if clear.size > 0 { notes.push("nearest clear: {tenths(clear[0])} rpm") }
    return ["{tenths(wanted)} {if per_rpm is none { "-" } else { "- -" }} blocked"] + notes
  }

  if @distance_to_shading(speed) is some(distance) and distance <= drift {
    notes.push("room: {tenths(distance - 1)} rpm, less than the drift")
  }

  notes.push(@case.closest_at(speed))
  unmeasured = @case.unmeasured_at(speed)
  if unmeasured.size > 0 {
    notes.push("not measured at this speed: {unmeasured.join(", ")}")
  }

  meters = per_rpm.map(factor => " {fixed(factor.times(speed, 10), places: 3)}") else ""
  verdict = if speed == wanted { "clear" } else { "moved" }
  ["{tenths(wanted)} {tenths(speed)}{meters} {verdict}"] + notes
}

// In tenths of an rpm. The largest is wider than any case's range.
type Drift = Int where 0 <= it <= 700

fn check_runs(case: Case, pitch: Pitch?, runs: [Run], drift: Drift?) {
  pitched = if pitch is some(given) { case.pitch_line(given) } else { none }
  per_rpm = pitched.map(each => each.1)
  plain = report.text(speed_map.survey(drive_file.parse(case.source())))
  ranges = case.bands().map(band => band.range)
  bands = List.filled_by(ranges.size, at => (ranges[at], printed_bands(plain)[at].1))
  model = Survey { case, shading: case.causes_by_speed(), bands }

  var lines = "", expected = List<Text>()
  first = Run { speed: 5 * (case.first() + case.last()), leeway: 5 }
  for at, Run { speed, leeway, is_in_meters } in [first] + runs + case.awkward_runs() {
    (written, exact) = if is_in_meters and per_rpm is some(factor) {
      ("{fixed(Ratio(speed, 1000), places: 3)} m/s", Ratio(speed * factor.bottom, 100 * factor.top))
    } else {
      ("{fixed(Ratio(speed, 100), places: 2)} rpm", Ratio(speed, 10))
    }

    lines.add("run r{at} {written} within {leeway}%\n")
    rows = model.run_rows(exact, leeway, drift else 0, per_rpm)
    expected.push("r{at} {rows[0]}")
    expected.extend(rows[1..])
  }

  if pitched is some((line, _)) { lines.add(line) }
  if drift is some(given) { lines.add("drift {tenths(given)} rpm\n") }
  map = speed_map.survey(drive_file.parse(case.source() + lines))
  printed = report.text(map)
  expect rows_under("Running speeds", printed) == expected
  expect printed.cut_text("\nRecommended speeds").1 == plain.cut_text("\nRecommended speeds").1

  drawn = tags_of("cell", diagram.svg(map)).filter_map(tag => tag.cut('>').1?.cut('<').0)
  expect drawn.filter(cell => cell.starts_with("room: ")).join("\n")
    == expected.filter(row => row.starts_with("room: ")).join("\n")
}

test "each run's rows match the model" (case: Case, pitch: Pitch?, runs: Runs) {
  set_time_limit(120s)
  check_runs(case, pitch, runs, drift: none)
}

test "they match with a drift" (case: Case, pitch: Pitch?, runs: Runs, drift: Drift) {
  set_time_limit(120s)
  check_runs(case, pitch, runs, drift)
}

test "they match where the drift ends in a window, in a band, beyond one or outside the range" {
  // The bands are 22.8 to 25.2 rpm and 28.5 to 31.5.
  modes: [Samples; 2] = [[Sample { gap: 1, level: 4 }], [Sample { gap: 1, level: 5 }]]
  case = Case { low: 5, width: 3, percent: 5, joints: [], modes }
  check_runs(case, none, [], drift: each(0, 1, 15, 16, 17, 31, 32, 62, 63, 200))
}

test "they match where a window is a single tenth at an end of the range" {
  // The band is 20.4 to 27.6 rpm.
  level: Samples = [Sample { gap: 1, level: 4 }]
  case = Case { low: 5, width: 2, odd_tenths: 3, percent: 15, joints: [], modes: [level, level] }
  expect case.windows()[0].written() == "20.3 to 20.3"
  check_runs(case, none, [], drift: each(0, 1, 80))
}

// What the labels at the two ends of an axis say, and where on the page those ends are.
type Scale { low: F64, high: F64, start: F64, end: F64 }

fn read_scale(tags: [Str], anchor: Str, start: F64, end: F64) -> Scale {
  ticks = tags
    .filter(tag => tag.starts_with(`<text class="quiet"`) and tag.contains("anchor=\"{anchor}\""))
    .map(tag => number_after(">", tag))
  Scale { low: ticks[0], high: ticks[ticks.size - 1], start, end }
}

// Positions are written to a tenth of a pixel, and a band's right edge is the sum of two.
fn Scale.shows(self, value: F64, position: F64) -> Bool {
  (@start + (value - @low) / (@high - @low) * (@end - @start) - position).abs() < 0.101
}

fn in_rpm(speed: Int) -> F64 { F64(speed) / 10.0 }

test "the diagram's bands, recommended speeds and crossings are where the model says" (case: Case) {
  set_time_limit(120s)
  drawn = diagram.svg(speed_map.survey(drive_file.parse(case.source())))

  // The plot is above the first table.
  tags = drawn.cut_text(`<text class="heading"`).0.lines()
  speeds = read_scale(tags, "middle", start: 80.0, end: 930.0)
  hertz = read_scale(tags, "end", start: 690.0, end: 130.0)

  bands = case.bands()
  shaded = tags.filter(tag => tag.starts_with(`<rect class="band" `))
  strips = tags.filter(tag => tag.starts_with(`<rect class="band-strip" `))
  expect shaded.size == bands.size and strips.size == bands.size
  for at, Zone { range, causes } in bands {
    left = attribute("x", shaded[at])
    expect speeds.shows(in_rpm(range.low), left)
    expect speeds.shows(in_rpm(range.high), left + attribute("width", shaded[at]))
    expect attribute("width", shaded[at]) > 0.0
    for name in ["x", "width"] {
      expect attribute(name, strips[at]) == attribute(name, shaded[at])
    }

    expect drawn.contains(">{range.written()}</text>")

    tip = drawn.cut_text("<title>Avoid {range.written()} rpm: ").1 else panic("a band has a tip")
    expect tip.cut('<').0.split_text("; ").map(cause => Text(cause)).sorted() == causes
  }

  windows = case.windows()
  marks = tags.filter(tag => tag.starts_with(`<line class="recommended" `))
  expect marks.size == windows.size
  for at, window in windows {
    expect speeds.shows(in_rpm(window.recommended()), attribute("x1", marks[at]))
  }

  // A label with no room is left out, but any that's there has to give its speed exactly.
  recommended = windows.map(window => tenths(window.recommended()))
  for label in tags.filter(tag => tag.contains(`fill="#1b6e20">`)) {
    speed = label.cut('>').1?.cut('<').0.trim_suffix(" rpm") else panic("a label has text")
    expect recommended.has("{speed}") or recommended.has("{speed}.0")
  }

  dots = tags.filter(tag => tag.starts_with(`<circle class="crossing" `))
  expect dots.size == case.pairs().sum(pair => case.crossings(pair).size)
  for pair in case.pairs() {
    for crossing in case.crossings(pair) {
      // A ray may already run along the mode at the plot's left edge.
      start = in_rpm(crossing.first) / F64(crossing.bottom)
      speed = if crossing.first == crossing.last { start } else { max(start, speeds.low) }
      shaking = speed / 60.0 * F64(pair.rate.top) / F64(pair.rate.bottom)
      expect dots.any(dot => {
        speeds.shows(speed, attribute("cx", dot)) and hertz.shows(shaking, attribute("cy", dot))
      })
    }
  }
}
