// Compares the printed report with a slow model, which tries every tenth of an rpm in small whole
// numbers, and uses none of the program's arithmetic.
import ./diagram
import ./drive_file
import ./model_train { Joints, Kind, Pick, Ratio, Shaker, Train, in_order }
import ./report
import ./speed_map

type Step = Int where 1 <= it <= 12
type Digit = Int where 0 <= it <= 9
type Percent = Int where 0 <= it <= 30
type Sample { gap: Step, level: Step }
type Samples = List<Sample> where 1 <= it.size <= 4

// If it's backward, the file gives the train and the measurements in the opposite order.
type Case {
  low: Step,
  width: Step,
  odd_tenths: Digit = 0,
  percent: Percent,
  percent_tenths: Digit = 0,
  joints: Joints,
  modes: [Samples; 2],
  is_backward: Bool = false,
}

// Speeds are in tenths of an rpm, and frequencies in tenths of a Hz. The numbers are coarse, so
// that rays often meet a mode right at a measurement, or run along it.
type Point { speed: Int, hertz: Int }

fn Case.first(self) -> Int { 50 * (@low - 1) + @odd_tenths }
fn Case.last(self) -> Int { @first() + 50 * @width }
fn Case.per_mille(self) -> Int { 10 * @percent + @percent_tenths }

fn Case.points(self, mode: Size) -> List<Point> {
  var points = List<Point>(), speed = 0
  for sample in @modes[mode] {
    speed += 60 * sample.gap
    points.push(Point { speed, hertz: sample.level })
  }

  points
}

fn Case.shakers(self) -> List<Shaker> { Train(@joints).shakers() }

fn tenths(n: Int) -> Text { "{n / 10}.{n % 10}" }

fn Case.source(self) -> Text {
  Train(@joints).source(@is_backward) + @source_without_train()
}

fn Case.source_without_train(self) -> Text {
  var text = "speeds {tenths(@first())} to {tenths(@last())} rpm\nmargin {tenths(@per_mille())}%\n"
  for mode in 0..@modes.size {
    lines = @points(mode).map(point => "at {tenths(point.speed)} rpm {tenths(point.hertz)} Hz\n")
    text.add("mode m{mode}\n{in_order(lines, @is_backward).join("")}")
  }

  text
}

// Returns a number whose sign is that of the shaker's frequency minus so many thousandths of the
// mode's.
fn excess(shaker: Shaker, points: [Point], speed: Int, per_mille: Int) -> Int {
  before = points.last_where(point => point.speed <= speed) else points[0]
  after = points.first_where(point => point.speed > speed) else before
  width = max(after.speed - before.speed, 1)
  natural = before.hertz * width + (after.hertz - before.hertz) * (speed - before.speed)
  shaker.rate.top * speed * width * 1000 - natural * per_mille * shaker.rate.bottom * 60
}

// A crossing from first / bottom to last / bottom tenths of an rpm.
type Crossing { first: Int, last: Int, bottom: Int }

// Returns the crossings whose margins reach the speed range, found between one tenth and the next.
fn Case.crossings(self, shaker: Shaker, points: [Point]) -> List<Crossing> {
  var found = List<Crossing>()
  for speed in 0..=2 * @last() {
    here = excess(shaker, points, speed, 1000)
    if here == 0 {
      if edit found.last() is some(along) and along.bottom == 1 and along.last == speed - 1 {
        along.last = speed
      } else {
        found.push(Crossing { first: speed, last: speed, bottom: 1 })
      }
    }

    if here.sign() * excess(shaker, points, speed + 1, 1000).sign() >= 0 { continue }

    // `excess` has one scale from this tenth up to the next measurement, but not at it.
    before = points.last_where(point => point.speed <= speed) else points[0]
    after = points.first_where(point => point.speed > speed) else before
    width = max(after.speed - before.speed, 1)
    rise = after.hertz - before.hertz
    step = (shaker.rate.top * width - rise * shaker.rate.bottom * 60).abs()
    top = speed * step + here.abs() / 1000
    found.push(Crossing { first: top, last: top, bottom: step })
  }

  found.filter(crossing => {
    crossing.first * (1000 - @per_mille()) <= @last() * crossing.bottom * 1000
      and crossing.last * (1000 + @per_mille()) >= @first() * crossing.bottom * 1000
  })
}

// Returns true if something that changes steadily from `a` to `b` is ever 0 or more between them.
fn reaches_zero(a: Int, b: Int) -> Bool { a > 0 or b > 0 or (a == 0 and b == 0) }

// Returns the speeds that the shaker and the mode should shade: those within the margin, and the
// tenths on both sides of any such speed that lies between two.
fn Case.risky(self, shaker: Shaker, points: [Point]) -> Set<Int> {
  var risky = Set<Int>()
  under = 1000 - @per_mille()
  over = 1000 + @per_mille()
  for speed in @first()..=@last() {
    above_floor = excess(shaker, points, speed, under)
    below_ceiling = -excess(shaker, points, speed, over)
    if above_floor >= 0 and below_ceiling >= 0 { risky.add(speed) }
    if speed < @last()
        and reaches_zero(above_floor, excess(shaker, points, speed + 1, under))
        and reaches_zero(below_ceiling, -excess(shaker, points, speed + 1, over)) {
      risky.extend([speed, speed + 1])
    }
  }

  for Crossing { first, last, bottom } in @crossings(shaker, points) {
    low = max((first * under).floor_div(bottom * 1000), @first())
    high = min((last * over).ceil_div(bottom * 1000), @last())
    for speed in low..=high { risky.add(speed) }
  }

  risky
}

// A run of speeds. A clear one has no causes.
type Run { range: Text, causes: Set<Text> }

fn Case.expected_runs(self) -> List<Run> {
  var causes = List.filled(@last() + 1, List<Text>())
  for mode in 0..@modes.size {
    for shaker in @shakers() {
      for speed in @risky(shaker, @points(mode)) { causes[speed].push("{shaker.name} m{mode}") }
    }
  }

  var runs = List<Run>(), start = @first()
  for speed in @first()..=@last() {
    if speed < @last() and causes[speed + 1].is_empty() == causes[speed].is_empty() { continue }
    all = causes[start..=speed].flat_map(each => each)
    runs.push(Run { range: "{tenths(start)} to {tenths(speed)}", causes: Set.of(all) })
    start = speed + 1
  }

  runs
}

fn Case.expected_crossings(self) -> List<Text> {
  var all = List<Text>()
  for mode in 0..@modes.size {
    for shaker in @shakers() {
      for Crossing { first, bottom, .. } in @crossings(shaker, @points(mode)) {
        all.push("{tenths((2 * first + bottom) / (2 * bottom))} {shaker.name} m{mode}")
      }
    }
  }

  all.sorted()
}

// Writes the nearest decimal with this many places.
fn fixed(value: Ratio, places: Size) -> Text {
  unit = 10.pow(places)
  count = (2 * value.top * unit + value.bottom) / (2 * value.bottom)
  "{count / unit}.{(count % unit).zero_pad(places)}"
}

// The rate of each ray, with the slowest first.
fn Case.rates(self) -> List<Ratio> {
  var rates = Set.of(@shakers().map(shaker => shaker.rate)).keys()
  rates.sort_with((a, b) => a.top * b.bottom < b.top * a.bottom)
  rates
}

// The first three columns of a row in the table of rays, and the parts in the last.
type RayRow { columns: Text, parts: List<Text> }

fn Case.expected_rays(self) -> List<RayRow> {
  var rows = List<RayRow>()
  for at, rate in @rates() {
    ratio = if rate.bottom == 1 { "{rate.top}" } else { "{rate.top}/{rate.bottom}" }
    parts = @shakers().filter(shaker => shaker.rate == rate).map(shaker => match shaker.teeth {
      none => "{shaker.name} (turning)"
      some(1) => "{shaker.name} (1 tooth)"
      some(teeth) => "{shaker.name} ({teeth} teeth)"
    })

    hertz = fixed(rate.times(@last(), 600), places: 3)
    rows.push(RayRow { columns: "R{at + 1} {ratio} {hertz}", parts: parts.sorted() })
  }

  rows
}

// Returns the words in each row of one of the report's tables.
fn rows_under(heading: Str, printed: Str) -> List<List<Text>> {
  rest = printed.cut_text("\n{heading}\n").1 else panic("the report has every table")
  rest.cut_text("\n\n").0.lines()[1..].map(line => line.words().map(word => Text(word)))
}

fn printed_bands(printed: Str) -> List<Run> {
  var runs = List<Run>()
  for row in rows_under("Speeds to avoid", printed) {
    starts_band = row[0].starts_with("B")
    if starts_band { runs.push(Run { range: row[1..4].join(" "), causes: Set() }) }
    [.., _ray, "against", mode] = row else panic("a cause ends with its mode")
    for part in row[if starts_band { 4 } else { 0 }..row.size - 3] {
      runs[runs.size - 1].causes.add("{part.trim_suffix(",")} {mode}")
    }
  }

  runs
}

fn printed_crossings(printed: Str) -> List<Text> {
  var all = List<Text>()
  for row in rows_under("Crossings", printed) {
    band = row.find_where(word => word.starts_with("B")) else panic("a crossing has a band")
    against = row.find("against") else panic("a crossing has a mode")
    for part in row[band + 1..against - 1] {
      all.push("{row[1]} {part.trim_suffix(",")} {row[against + 1].trim_suffix(";")}")
    }
  }

  all.sorted()
}

fn printed_rays(printed: Str) -> List<RayRow> {
  rows_under("Rays", printed).map(row => {
    parts = row[3..].join(" ").split_text(", ").map(part => Text(part))
    RayRow { columns: row[..3].join(" "), parts: parts.sorted() }
  })
}

fn check(case: Case) {
  printed = report.text(speed_map.survey(drive_file.parse(case.source())))
  expect printed_rays(printed) == case.expected_rays()
  expect printed_crossings(printed) == case.expected_crossings()

  runs = case.expected_runs()
  expect printed_bands(printed) == runs.filter(run => not run.causes.is_empty())

  windows = rows_under("Recommended speeds", printed)
  expect windows.map(row => row[1..4].join(" "))
    == runs.filter(run => run.causes.is_empty()).map(run => run.range)
  for row in windows {
    [speed, low, high] = [row[0], row[1], row[3]].map(
      word => word.to_float() else panic("a number")
    ) else panic("there are three")
    expect low <= speed <= high
  }
}

test "the printed rays, crossings, bands, causes and windows match the model" (case: Case) {
  set_time_limit(120s)
  check(case)
}

test "they match where the motor's ray runs along a mode" {
  along: Samples = [
    Sample { gap: 3, level: 3 },
    Sample { gap: 2, level: 5 },
    Sample { gap: 1, level: 12 },
  ]
  joints: Joints = [:stage(:gear, 0, 2, 5), :stage(:gear, 1, 2, 5)]
  check(Case { low: 2, width: 12, percent: each(0, 7), joints, modes: [along, along] })
}

test "they match for a train with an idler, a branch, a long chain and a loop" {
  joints: Joints = [
    :shared(:gear, 0, 2, [5, 3]),
    :shared(:sprocket, 1, 3, [4, 1]),
    :ring(each(Kind.all), 2, 1),
    :unlinked(:sprocket, 3, 6),
  ]

  rising: Samples = [Sample { gap: 4, level: 7 }, Sample { gap: 3, level: 9 }]
  modes: [Samples; 2] = [rising, [Sample { gap: 5, level: 2 }]]
  is_backward = each(false, true)
  check(Case { low: 3, width: 12, percent: 2, percent_tenths: 5, joints, modes, is_backward })
}

test "one tooth too many locks any loop" (case: Case, kind: Kind, from: Pick, to: Pick) {
  var train = Train(case.joints)
  if not train.close_loop(kind, from, to, extra_teeth: 1) { return }
  drive = drive_file.parse(train.source(case.is_backward) + case.source_without_train())
  expect speed_map.survey(drive) fails :locked(_, _)
}

test "any drive can be drawn, and the drawing has each band of the model" (case: Case) {
  set_time_limit(120s)
  drawn = diagram.svg(speed_map.survey(drive_file.parse(case.source())))
  bands = case.expected_runs().filter(run => not run.causes.is_empty())
  expect drawn.count(`<rect class="band" `) == bands.size
  for band in bands { expect drawn.contains(">{band.range}</text>") }
}
