// Compares the printed report with a slow model, which tries every tenth of an rpm in small whole
// numbers, and uses none of the program's arithmetic.
import ./diagram
import ./drive_file
import ./report
import ./speed_map

type Teeth = Int where 1 <= it <= 6
type Step = Int where 1 <= it <= 12
type Percent = Int where 0 <= it <= 30
type Stage { driver: Teeth, driven: Teeth }
type Sample { gap: Step, level: Step }

type Case { low: Step, width: Step, percent: Percent, stages: [Stage; 2], modes: [[Sample; 3]; 2] }

// Speeds are in tenths of an rpm, and frequencies in tenths of a Hz. The numbers are coarse, so
// that rays often meet a mode right at a measurement, or run along it.
type Point { speed: Int, hertz: Int }

// It shakes top / bottom times for each turn of the motor.
type Shaker { name: Text, top: Int, bottom: Int }

fn Case.first(self) -> Int { 50 * (@low - 1) }
fn Case.last(self) -> Int { @first() + 50 * @width }

fn Case.points(self, mode: Size) -> List<Point> {
  var points = List<Point>(), speed = 0
  for sample in @modes[mode] {
    speed += 60 * sample.gap
    points.push(Point { speed, hertz: sample.level })
  }

  points
}

fn Case.shakers(self) -> List<Shaker> {
  var shakers: List<Shaker> = [Shaker { name: "s0", top: 1, bottom: 1 }], top = 1, bottom = 1
  for at, stage in @stages {
    shakers.push(Shaker { name: "a{at}", top: top * stage.driver, bottom })
    top *= stage.driver
    bottom *= stage.driven
    shakers.push(Shaker { name: "s{at + 1}", top, bottom })
    shakers.push(Shaker { name: "b{at}", top: top * stage.driven, bottom })
  }

  shakers
}

fn tenths(n: Int) -> Text { "{n / 10}.{n % 10}" }

fn Case.source(self) -> Text {
  var text = "speeds {tenths(@first())} to {tenths(@last())} rpm\nmargin {@percent}%\nmotor s0\n"
  for at, stage in @stages {
    text.add("gear a{at} {stage.driver} teeth\nshaft s{at + 1}\n")
    text.add("gear b{at} {stage.driven} teeth\nmesh a{at} b{at}\n")
  }

  for mode in 0..@modes.size {
    text.add("mode m{mode}\n")
    for point in @points(mode) {
      text.add("at {tenths(point.speed)} rpm {tenths(point.hertz)} Hz\n")
    }
  }

  text
}

// Returns a number whose sign is that of the shaker's frequency minus this percentage of the
// mode's.
fn excess(shaker: Shaker, points: [Point], speed: Int, percent: Int) -> Int {
  before = points.last_where(point => point.speed <= speed) else points[0]
  after = points.first_where(point => point.speed > speed) else before
  width = max(after.speed - before.speed, 1)
  natural = before.hertz * width + (after.hertz - before.hertz) * (speed - before.speed)
  shaker.top * speed * width * 100 - natural * percent * shaker.bottom * 60
}

// A crossing from first / bottom to last / bottom tenths of an rpm.
type Crossing { first: Int, last: Int, bottom: Int }

// Returns the crossings whose margins reach the speed range, found between one tenth and the next.
fn Case.crossings(self, shaker: Shaker, points: [Point]) -> List<Crossing> {
  var found = List<Crossing>()
  for speed in 0..=2 * @last() {
    here = excess(shaker, points, speed, 100)
    if here == 0 {
      if edit found.last() is some(along) and along.bottom == 1 and along.last == speed - 1 {
        along.last = speed
      } else {
        found.push(Crossing { first: speed, last: speed, bottom: 1 })
      }
    }

    if here.sign() * excess(shaker, points, speed + 1, 100).sign() >= 0 { continue }

    // `excess` has one scale from this tenth up to the next measurement, but not at it.
    before = points.last_where(point => point.speed <= speed) else points[0]
    after = points.first_where(point => point.speed > speed) else before
    width = max(after.speed - before.speed, 1)
    step = (shaker.top * width - (after.hertz - before.hertz) * shaker.bottom * 60).abs() * 100
    top = speed * step + here.abs()
    found.push(Crossing { first: top, last: top, bottom: step })
  }

  found.filter(crossing => {
    crossing.first * (100 - @percent) <= @last() * crossing.bottom * 100
      and crossing.last * (100 + @percent) >= @first() * crossing.bottom * 100
  })
}

// Returns true if something that changes steadily from `a` to `b` is ever 0 or more between them.
fn reaches_zero(a: Int, b: Int) -> Bool { a > 0 or b > 0 or (a == 0 and b == 0) }

// Returns the speeds that the shaker and the mode should shade: those within the margin, and the
// tenths on both sides of any such speed that lies between two.
fn Case.risky(self, shaker: Shaker, points: [Point]) -> Set<Int> {
  var risky = Set<Int>()
  under = 100 - @percent
  over = 100 + @percent
  for speed in @first()..=@last() {
    above_floor = excess(shaker, points, speed, under)
    below_ceiling = -excess(shaker, points, speed, over)
    if above_floor >= 0 and below_ceiling >= 0 { risky.add(speed) }
    if speed < @last()
        and reaches_zero(above_floor, excess(shaker, points, speed + 1, under))
        and reaches_zero(below_ceiling, -excess(shaker, points, speed + 1, over)) {
      risky.extend([speed, speed + 1])
    }
  }

  for Crossing { first, last, bottom } in @crossings(shaker, points) {
    low = max((first * under).floor_div(bottom * 100), @first())
    high = min((last * over).ceil_div(bottom * 100), @last())
    for speed in low..=high { risky.add(speed) }
  }

  risky
}

// A run of speeds. A clear one has no causes.
type Run { range: Text, causes: Set<Text> }

fn Case.expected_runs(self) -> List<Run> {
  var causes = List.filled(@last() + 1, List<Text>())
  for mode in 0..@modes.size {
    for shaker in @shakers() {
      for speed in @risky(shaker, @points(mode)) { causes[speed].push("{shaker.name} m{mode}") }
    }
  }

  var runs = List<Run>(), start = @first()
  for speed in @first()..=@last() {
    if speed < @last() and causes[speed + 1].is_empty() == causes[speed].is_empty() { continue }
    all = causes[start..=speed].flat_map(each => each)
    runs.push(Run { range: "{tenths(start)} to {tenths(speed)}", causes: Set.of(all) })
    start = speed + 1
  }

  runs
}

fn Case.expected_crossings(self) -> List<Text> {
  var all = List<Text>()
  for mode in 0..@modes.size {
    for shaker in @shakers() {
      for Crossing { first, bottom, .. } in @crossings(shaker, @points(mode)) {
        all.push("{tenths((2 * first + bottom) / (2 * bottom))} {shaker.name} m{mode}")
      }
    }
  }

  all.sorted()
}

// Returns the words in each row of one of the report's tables.
fn rows_under(heading: Str, printed: Str) -> List<List<Text>> {
  rest = printed.cut_text("\n{heading}\n").1 else panic("the report has every table")
  rest.cut_text("\n\n").0.lines()[1..].map(line => line.words().map(word => Text(word)))
}

fn printed_bands(printed: Str) -> List<Run> {
  var runs = List<Run>()
  for row in rows_under("Speeds to avoid", printed) {
    starts_band = row[0].starts_with("B")
    if starts_band { runs.push(Run { range: row[1..4].join(" "), causes: Set() }) }
    [.., _ray, "against", mode] = row else panic("a cause ends with its mode")
    for part in row[if starts_band { 4 } else { 0 }..row.size - 3] {
      runs[runs.size - 1].causes.add("{part.trim_suffix(",")} {mode}")
    }
  }

  runs
}

fn printed_crossings(printed: Str) -> List<Text> {
  var all = List<Text>()
  for row in rows_under("Crossings", printed) {
    band = row.find_where(word => word.starts_with("B")) else panic("a crossing has a band")
    against = row.find("against") else panic("a crossing has a mode")
    for part in row[band + 1..against - 1] {
      all.push("{row[1]} {part.trim_suffix(",")} {row[against + 1].trim_suffix(";")}")
    }
  }

  all.sorted()
}

fn check(case: Case) {
  printed = report.text(speed_map.survey(drive_file.parse(case.source())))
  expect printed_crossings(printed) == case.expected_crossings()

  runs = case.expected_runs()
  expect printed_bands(printed) == runs.filter(run => not run.causes.is_empty())

  windows = rows_under("Recommended speeds", printed)
  expect windows.map(row => row[1..4].join(" "))
    == runs.filter(run => run.causes.is_empty()).map(run => run.range)
  for row in windows {
    [speed, low, high] = [row[0], row[1], row[3]].map(
      word => word.to_float() else panic("a number")
    ) else panic("there are three")
    expect low <= speed <= high
  }
}

test "the printed crossings, bands, causes and windows match the model" (case: Case) {
  set_time_limit(120s)
  check(case)
}

test "they match where the motor's ray runs along a mode" {
  along = [Sample { gap: 3, level: 3 }, Sample { gap: 2, level: 5 }, Sample { gap: 1, level: 12 }]
  stage = Stage { driver: 2, driven: 5 }
  check(Case { low: 2, width: 12, percent: each(0, 7), stages: [stage; 2], modes: [along; 2] })
}

test "any drive can be drawn, and the drawing has each band of the model" (case: Case) {
  set_time_limit(120s)
  drawn = diagram.svg(speed_map.survey(drive_file.parse(case.source())))
  bands = case.expected_runs().filter(run => not run.causes.is_empty())
  expect drawn.count(`<rect class="band" `) == bands.size
  for band in bands { expect drawn.contains(">{band.range}</text>") }
}
