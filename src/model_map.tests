// A slow model of the speed map. It tries every tenth of an rpm in small whole numbers, and uses
// none of the program's arithmetic.
import ./model_train { Joints, Ratio, Shaker, Train, in_order }

pub type Step = Int where 1 <= it <= 12
pub type Digit = Int where 0 <= it <= 9
pub type Percent = Int where 0 <= it <= 30
pub data Sample { gap: Step, level: Step }
pub type Samples = List<Sample> where 1 <= it.size <= 4

// If it's backward, the file gives the train and the measurements in the opposite order.
pub data Case {
  low: Step,
  width: Step,
  odd_tenths: Digit = 0,
  percent: Percent,
  percent_tenths: Digit = 0,
  joints: Joints,
  modes: [Samples; 2],
  is_backward: Bool = false,
}

// Speeds are in tenths of an rpm, and frequencies in tenths of a Hz. The numbers are coarse, so
// that rays often meet a mode right at a measurement, or run along it.
pub data Point { speed: Int, hertz: Int }

pub fn Case.first(self) -> Int { 50 * (@low - 1) + @odd_tenths }
pub fn Case.last(self) -> Int { @first() + 50 * @width }
fn Case.per_mille(self) -> Int { 10 * @percent + @percent_tenths }

fn Case.points(self, mode: Size) -> List<Point> {
  var points = List<Point>(), speed = 0
  for sample in @modes[mode] {
    speed += 60 * sample.gap
    points.push(Point { speed, hertz: sample.level })
  }

  points
}

// The parts that shake at one rate.
type Ray { label: Text, rate: Ratio, parts: List<Shaker> }

fn Case.rays(self) -> List<Ray> {
  shakers = Train(@joints).shakers(@is_backward)
  var rates = Set.of(shakers.map(shaker => shaker.rate)).keys()
  rates.sort_with((a, b) => a.top * b.bottom < b.top * a.bottom)
  List.filled_by(rates.size, at => {
    parts = shakers.filter(shaker => shaker.rate == rates[at])
    Ray { label: "R{at + 1}", rate: rates[at], parts }
  })
}

// One ray against one mode.
pub data Pair { cause: Text, rate: Ratio, points: List<Point> }

pub fn Case.pairs(self) -> List<Pair> {
  var pairs = List<Pair>()
  for mode in 0..@modes.size {
    for Ray { label, rate, parts } in @rays() {
      cause = "{parts.map(part => part.name).join(", ")} ({label}) against m{mode}"
      pairs.push(Pair { cause, rate, points: @points(mode) })
    }
  }

  pairs
}

pub fn tenths(n: Int) -> Text { "{n / 10}.{n % 10}" }

pub fn Case.source(self) -> Text {
  Train(@joints).source(@is_backward) + @source_without_train()
}

pub fn Case.source_without_train(self) -> Text {
  var text = "speeds {tenths(@first())} to {tenths(@last())} rpm\nmargin {tenths(@per_mille())}%\n"
  for mode in 0..@modes.size {
    lines = @points(mode).map(point => "at {tenths(point.speed)} rpm {tenths(point.hertz)} Hz\n")
    text.add("mode m{mode}\n{in_order(lines, @is_backward).join("")}")
  }

  text
}

// Returns the measurements on each side of a speed. Beyond the measurements, they're the same one.
fn Pair.around(self, speed: Int) -> (Point, Point) {
  before = @points.last_where(point => point.speed <= speed) else @points[0]
  (before, @points.first_where(point => point.speed > speed) else before)
}

// Returns a number whose sign is that of the ray's frequency minus so many thousandths of the
// mode's.
pub fn Pair.excess(self, speed: Int, per_mille: Int) -> Int {
  (before, after) = @around(speed)
  width = max(after.speed - before.speed, 1)
  natural = before.hertz * width + (after.hertz - before.hertz) * (speed - before.speed)
  @rate.top * speed * width * 1000 - natural * per_mille * @rate.bottom * 60
}

// The tenths from `low` to `high`, with both ends.
pub data Stretch { low: Int, high: Int }

pub fn Stretch.written(self) -> Text { "{tenths(@low)} to {tenths(@high)}" }

// A margin below 50% can't reach the range from twice its top speed. But a ray can run along a mode
// for as long as that was measured.
fn Case.horizon(self, pair: Pair) -> Int {
  max(2 * @last(), pair.points[pair.points.size - 1].speed)
}

// A crossing from first / bottom to last / bottom tenths of an rpm.
pub data Crossing { first: Int, last: Int, bottom: Int }

// Returns the crossings whose margins reach the speed range, found between one tenth and the next.
pub fn Case.crossings(self, pair: Pair) -> List<Crossing> {
  var found = List<Crossing>()
  for speed in 0..=@horizon(pair) {
    here = pair.excess(speed, 1000)
    if here == 0 {
      if edit found.last() is some(along) and along.bottom == 1 and along.last == speed - 1 {
        along.last = speed
      } else {
        found.push(Crossing { first: speed, last: speed, bottom: 1 })
      }
    }

    if here.sign() * pair.excess(speed + 1, 1000).sign() >= 0 { continue }

    // `excess` has one scale from this tenth up to the next measurement, but not at it.
    (before, after) = pair.around(speed)
    width = max(after.speed - before.speed, 1)
    step = (pair.rate.top * width - (after.hertz - before.hertz) * pair.rate.bottom * 60).abs()
    top = speed * step + here.abs() / 1000
    found.push(Crossing { first: top, last: top, bottom: step })
  }

  found.filter(crossing => {
    crossing.first * (1000 - @per_mille()) <= @last() * crossing.bottom * 1000
      and crossing.last * (1000 + @per_mille()) >= @first() * crossing.bottom * 1000
  })
}

fn Case.margin_around(self, crossing: Crossing) -> Stretch {
  Crossing { first, last, bottom } = crossing
  Stretch {
    low: max((first * (1000 - @per_mille())).floor_div(bottom * 1000), @first()),
    high: min((last * (1000 + @per_mille())).ceil_div(bottom * 1000), @last()),
  }
}

// Returns true if something that changes steadily from `a` to `b` is ever 0 or more between them.
fn reaches_zero(a: Int, b: Int) -> Bool { a > 0 or b > 0 or (a == 0 and b == 0) }

// Returns true if the ray comes within the margin of the mode in this cell. Cell 2n is the speed of
// n tenths, and cell 2n + 1 is all the speeds between that and the next.
fn Case.is_near(self, pair: Pair, cell: Int) -> Bool {
  from = cell / 2
  to = (cell + 1) / 2
  under = 1000 - @per_mille()
  over = 1000 + @per_mille()
  reaches_zero(pair.excess(from, under), pair.excess(to, under))
    and reaches_zero(-pair.excess(from, over), -pair.excess(to, over))
}

// An unbroken stretch of cells in which a ray is within the margin of a mode, and what that shades.
type Approach { shaded: Stretch, has_crossing: Bool }

fn Case.approaches(self, pair: Pair) -> List<Approach> {
  crossing_cells = @crossings(pair).map(crossing => {
    crossing.first.floor_div(crossing.bottom) + crossing.first.ceil_div(crossing.bottom)
  })

  var found = List<Approach>(), start = 0
  last_cell = 2 * @horizon(pair)
  for cell in 0..=last_cell + 1 {
    if cell <= last_cell and @is_near(pair, cell) { continue }
    low = max(start, 2 * @first())
    high = min(cell - 1, 2 * @last())
    if low <= high {
      found.push(Approach {
        shaded: Stretch { low: low / 2, high: (high + 1) / 2 },
        has_crossing: crossing_cells.any(at => start <= at < cell),
      })
    }

    start = cell + 1
  }

  found
}

// A band or a clear window. A window has no causes.
pub data Zone { range: Stretch, causes: List<Text> }

// Returns the causes that shade each tenth.
pub fn Case.causes_by_speed(self) -> List<List<Text>> {
  var causes = List.filled(@last() + 1, List<Text>())
  for pair in @pairs() {
    risky = @crossings(pair).map(crossing => @margin_around(crossing))
      + @approaches(pair).map(approach => approach.shaded)
    for Stretch { low, high } in risky {
      for speed in low..=high { causes[speed].push(pair.cause) }
    }
  }

  causes
}

fn Case.zones(self) -> List<Zone> {
  causes = @causes_by_speed()
  var zones = List<Zone>(), start = @first()
  for speed in @first()..=@last() {
    if speed < @last() and causes[speed + 1].is_empty() == causes[speed].is_empty() { continue }
    all = Set.of(causes[start..=speed].flat_map(each => each)).keys()
    zones.push(Zone { range: Stretch { low: start, high: speed }, causes: all.sorted() })
    start = speed + 1
  }

  zones
}

pub fn Case.bands(self) -> List<Zone> { @zones().filter(zone => not zone.causes.is_empty()) }

pub fn Case.windows(self) -> List<Stretch> {
  @zones().filter(zone => zone.causes.is_empty()).map(zone => zone.range)
}

pub fn Stretch.recommended(self) -> Int {
  middle = (@low + @high) / 2
  whole_rpm = middle - middle % 10 + (if middle % 10 < 5 { 0 } else { 10 })
  if whole_rpm <= @low or whole_rpm >= @high { middle } else { whole_rpm }
}

fn is_measured(points: [Point], top: Int, bottom: Int) -> Bool {
  points.any(point => point.speed * bottom <= top)
    and points.any(point => point.speed * bottom >= top)
}

// Writes the nearest decimal with this many places.
pub fn fixed(value: Ratio, places: Size) -> Text {
  unit = 10.pow(places)
  count = (2 * value.top * unit + value.bottom) / (2 * value.bottom)
  "{count / unit}.{(count % unit).zero_pad(places)}"
}

// Writes the crossing's speeds in rpm, multiplied by `factor`.
fn Crossing.written(self, factor: Ratio, places: Size) -> Text {
  first = fixed(factor.times(@first, @bottom * 10), places)
  last = fixed(factor.times(@last, @bottom * 10), places)
  if @first == @last { first } else { "{first} to {last}" }
}

fn band_holding(bands: [Zone], held: Stretch) -> Text {
  at = bands.find_where(band => band.range.low <= held.low and held.high <= band.range.high)
    else panic("whatever is risky is in a band")
  "B{at + 1}"
}

pub fn Case.unmeasured_at(self, speed: Int) -> List<Text> {
  List
    .filled_by(@modes.size, mode => mode)
    .filter(mode => not is_measured(@points(mode), speed, 1))
    .map(mode => "m{mode}")
}

pub fn Case.window_rows(self) -> List<Text> {
  windows = @windows()
  widest = windows.find_where(window => {
    windows.all(other => other.high - other.low <= window.high - window.low)
  })

  List.filled_by(windows.size, at => {
    speed = windows[at].recommended()
    unmeasured = @unmeasured_at(speed)
    var notes = List<Text>()
    if widest == at { notes.push(" widest window") }
    if unmeasured.size > 0 {
      notes.push(" not measured at this speed: {unmeasured.join(", ")}")
    }

    "{tenths(speed)} {windows[at].written()}{notes.join(";")}"
  })
}

// These rows have no label, and are in no order.
pub fn Case.crossing_rows(self) -> List<Text> {
  bands = @bands()
  var rows = List<Text>()
  for pair in @pairs() {
    for crossing in @crossings(pair) {
      Crossing { first, last, bottom } = crossing
      speeds = crossing.written(Ratio(1, 1), places: 1)
      hertz = crossing.written(pair.rate.times(1, 60), places: 2)
      var row = "{speeds} {hertz} {band_holding(bands, @margin_around(crossing))} {pair.cause}"
      if last < @first() * bottom or first > @last() * bottom {
        row.add("; outside the speed range")
      }

      if not [first, last].all(end => is_measured(pair.points, end, bottom)) {
        row.add("; not measured at this speed")
      }

      rows.push(row)
    }
  }

  rows
}

// These rows are in no order.
pub fn Case.near_miss_rows(self) -> List<Text> {
  bands = @bands()
  @pairs().flat_map(pair => {
    @approaches(pair).filter(approach => not approach.has_crossing).map(miss => {
      shaded = miss.shaded
      var note = ""
      for speed in shaded.low..=shaded.high {
        if not is_measured(pair.points, speed, 1) { note = "; reaches beyond the measurements" }
      }

      "{shaded.written()} {band_holding(bands, shaded)} {pair.cause}{note}"
    })
  })
}

pub fn Case.ray_rows(self) -> List<Text> {
  @rays().map(ray => {
    Ratio { top, bottom } = ray.rate
    ratio = if bottom == 1 { "{top}" } else { "{top}/{bottom}" }
    parts = ray.parts.map(part => match part.teeth {
      none => "{part.name} (turning)"
      some(1) => "{part.name} (1 tooth)"
      some(teeth) => "{part.name} ({teeth} teeth)"
    })

    "{ray.label} {ratio} {fixed(ray.rate.times(@last(), 600), places: 3)} {parts.join(", ")}"
  })
}
