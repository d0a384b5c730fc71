import ./bare_motor { BareMotor, mode }
import ./drive_file
import ./percentage { Percentage }
import ./svg_tags { attribute, number_after, tags_of }

fn BareMotor.drawn(self) -> Text { svg(@survey()) }

const escalator: Str = embed "../examples/escalator.drive"

// Its plot has 0 to 1000 rpm at 0.85 pixels to the rpm, and 0 to 10 Hz at 56 to the Hz.
const humming = BareMotor {
  speeds: "100 to 1000",
  margin: "5%",
  modes: [mode("hum", ["200 rpm 9 Hz", "800 rpm 9 Hz"])],
}

test "a ray runs from the origin to the plot's edge" {
  expect humming.drawn().contains(`<line class="ray" x1="80.0" y1="690.0" x2="590.0" y2="130.0"`)
}

test "a mode is solid between its measurements, and dashed beyond them" {
  drawn = humming.drawn()
  expect drawn.contains(`<line class="assumed" x1="80.0" y1="186.0" x2="250.0" y2="186.0"`)
  expect drawn.contains(`<line class="mode" x1="250.0" y1="186.0" x2="760.0" y2="186.0"`)
  expect drawn.contains(`<line class="assumed" x1="760.0" y1="186.0" x2="930.0" y2="186.0"`)
}

test "a name can't become markup" {
  drawn = BareMotor { ..humming, title: "<script>&", modes: [mode("<b>", ["1 rpm 9 Hz"])] }.drawn()
  expect drawn.contains("&lt;script&gt;&amp;")
  expect not drawn.contains("<script") and not drawn.contains("<b>")
}

test "a crossing is marked in its band, with a recommended speed on each side" {
  drawn = humming.drawn()
  expect drawn.contains(`<circle class="crossing" cx="539.0" cy="186.0"`)
  expect drawn.contains("<title>Avoid 513.0 to 567.0 rpm: rotor (R1) against hum</title>")
  expect drawn.contains(`<rect class="band" x="516.0" y="130.0" width="45.9" height="560.0"/>`)
  expect drawn.contains(`<line class="recommended" x1="340.1"`)  // 306 rpm
  expect drawn.contains(`<line class="recommended" x1="746.4"`)  // 784 rpm
}

test "the plot widens to show a crossing outside the speed range" {
  drive = BareMotor { ..humming, speeds: each("500 to 520", "560 to 570") }
  expect drive.drawn().contains(`<circle class="crossing"`)
}

test "a ray that runs along a mode is marked for the whole stretch" {
  along = mode("hum", ["600 rpm 10 Hz", "1200 rpm 20 Hz"])
  drive = BareMotor { speeds: "700 to 800", margin: "5%", modes: [along] }
  expect drive.drawn().contains(`<line class="along" x1="80.0"`)
}

test "each crossing, ray, mode, band and recommended speed has its label" {
  label = each("C1: 540.0 rpm", "R1 rotor", "hum", "B1", "306 rpm", "784 rpm")
  expect humming.drawn().contains(">{label}</text>")
}

// Returns a gear with each number of teeth from `fewest` to `most`, which is named after that.
fn gears_from(fewest: Int, most: Int) -> List<Text> {
  List.filled_by(most - fewest + 1, at => "gear g{fewest + at} {fewest + at} teeth")
}

test "a crowded band still names every part" {
  hum = mode("hum", ["500 rpm 9000 Hz"])
  drawn = BareMotor { ..humming, wheels: gears_from(1000, 1299), modes: [hum] }.drawn()
  expect drawn.count(`<rect class="band" `) == 1 and drawn.contains("There was no room for ")
  for teeth in 1000..1300 {
    // It's once in the band's table, and once in the table of crossings.
    expect drawn.count(">g{teeth} (R{teeth - 998}) against hum") == 2
  }
}

test "a ray that's above the plot is mentioned" {
  drive = BareMotor { ..humming, speeds: "500 to 600", wheels: ["gear fast 90 teeth"] }
  expect drive.drawn().contains(">Above the plot at these speeds: R2.</text>")
}

test "a mode keeps its label when rays fill the room beside the plot" {
  hum = mode("hum", ["5 rpm 10 Hz"])
  drive = BareMotor { speeds: "0 to 10", margin: "5%", wheels: gears_from(2, 59), modes: [hum] }
  expect drive.drawn().contains(">hum</text>")
}

test "a band of a single speed is drawn" {
  drawn = BareMotor { ..humming, speeds: "100 to 513" }.drawn()
  expect drawn.contains("<title>Avoid 513.0 to 513.0 rpm")
  expect not drawn.contains(`width="0.0"`)  // A viewer skips such a rectangle, outline and all.
}

type Digits = Int where 0 <= it <= 9

test "each band can be seen, however small it is beside the range" (zeros: Digits, hertz: u8) {
  drive = BareMotor {
    speeds: "0 to 1{"0".repeat(zeros)}",
    margin: each("0%", "0.01%", "5%"),
    wheels: ["gear g 7 teeth"],
    modes: [mode("hum", ["0 rpm {hertz}.1 Hz"])],
  }

  map = drive.survey()
  shaded = tags_of(each("band", "band-strip"), svg(map))
  expect shaded.count(tag => attribute("width", tag) > 0.0) == map.bands.size
}

fn point_in(tag: Str, x: Str, y: Str) -> Point {
  Point { x: attribute(x, tag), y: attribute(y, tag) }
}

fn dots_in(drawn: Str) -> List<Point> {
  tags_of("crossing", drawn).map(tag => point_in(tag, "cx", "cy"))
}

// Returns the leaders that pass over a crossing's dot, other than one that overlaps their start.
fn misleading_leaders(drawn: Str) -> List<Str> {
  dots = dots_in(drawn)
  tags_of("leader", drawn).filter(tag => {
    from = point_in(tag, "x1", "y1")
    to = point_in(tag, "x2", "y2")
    (dx, dy) = (to.x - from.x, to.y - from.y)
    dots.any(dot => {
      share =
        (((dot.x - from.x) * dx + (dot.y - from.y) * dy) / (dx * dx + dy * dy)).clamp(0.0, 1.0)
      closest = Point { x: from.x + share * dx, y: from.y + share * dy }
      placement.distance(dot, from) > 10.0 and placement.distance(dot, closest) < 4.0
    })
  })
}

test "a label doesn't seem to belong to the next crossing" {
  var drive = drive_file.parse(escalator)
  drive.margin = Percentage.read("0%") else panic("a margin")
  expect misleading_leaders(svg(speed_map.survey(drive))) == []
}

type Teeth = Int where 2 <= it <= 40
type Gears = List<Teeth> where it.size <= 12
type Level = Int where 5 <= it <= 120
type Levels = List<Level> where 1 <= it.size <= 4

// Returns the drive with a gear of each of these sizes, and a mode at each of these frequencies.
fn BareMotor.crowded_with(self, gears: [Int], levels: [Int]) -> BareMotor {
  wheels = List.filled_by(gears.size, at => "gear g{at} {gears[at]} teeth")
  modes = List.filled_by(levels.size, at => mode("m{at}", ["0 rpm {levels[at]} Hz"]))
  BareMotor { ..self, wheels, modes }
}

const narrow_margin = BareMotor { speeds: "100 to 1500", margin: "2%", modes: [] }

test "each crossing's label leads to its own dot, past no other" (gears: Gears, levels: Levels) {
  drawn = narrow_margin.crowded_with(gears, levels).drawn()
  expect misleading_leaders(drawn) == []

  dots = dots_in(drawn)
  tags = drawn.lines()
  for at, tag in tags {
    (_, some(wording)) = tag.cut_text(`fill="#b71c1c">C`) else continue
    number = wording.cut('<').0.cut(':').0.to_int() else panic("a crossing has a number")
    expect point_in(tags[at - 1], "x1", "y1") == dots[number - 1]
  }
}

test "a dozen crossings that are close together all have labels" {
  gears = [26, 28, 4, 18, 34, 33, 27, 21, 32, 24, 39, 15]
  drawn = narrow_margin.crowded_with(gears, [69]).drawn()
  expect dots_in(drawn).size == 12 and drawn.count(`fill="#b71c1c">C`) == 12
}

test "any dozen crossings in a row on one mode have labels" (fewest: Teeth, level: Level) {
  drawn = narrow_margin.crowded_with(List.filled_by(12, at => fewest + at), [level]).drawn()
  expect drawn.count(`fill="#b71c1c">C`) == dots_in(drawn).size
}

test "a set speed has its line and label, and a blocked run has another kind at its wanted speed" {
  runs: List<Text> = ["slow 200 rpm", "shifted 560 rpm within 5%", "stuck 540 rpm", "fast 2000 rpm"]
  drawn = BareMotor { ..humming, runs }.drawn()
  expect tags_of("set", drawn).map(tag => attribute("x1", tag)) == [250.0, 562.0]  // 567.1 rpm
  expect tags_of("blocked", drawn).map(tag => attribute("x1", tag)) == [539.0]
  expect tags_of("set-mark", drawn).size == 2 and drawn.contains(".set \{")

  (plot, some(tables)) = drawn.cut_text(">Running speeds</text>") else panic("it has the table")
  for label in ["slow", "shifted", "stuck (blocked)"] { expect plot.contains(">{label}</text>") }
  expect not plot.contains("fast") and not plot.contains("no room")
  for cell in ["fast", "2000.0", "nearest clear: 1000.0 rpm", "Recommended speeds"] {
    expect tables.contains(">{cell}</text>")
  }
}

test "a run that's moved into the range is drawn where it's set, even on the plot's edge" {
  runs: List<Text> = ["fast 1050 rpm within 5%", "still 0.01 rpm"]
  drawn = BareMotor { ..humming, speeds: "0 to 1000", runs }.drawn()
  expect tags_of("set", drawn).map(tag => attribute("x1", tag)) == [930.0, 80.0]
  expect not drawn.contains("no room")
}

test "a moved run's line follows the drift, and a drift of 0 changes nothing" {
  drive = BareMotor {
    ..humming,
    runs: ["slow 200 rpm", "shifted 560 rpm within 5%", "stuck 540 rpm"],
  }

  drawn = BareMotor { ..drive, drift: "12.9" }.drawn()
  expect tags_of("set", drawn).map(tag => attribute("x1", tag)) == [250.0, 573.0]  // 580.0 rpm
  expect tags_of("blocked", drawn).map(tag => attribute("x1", tag)) == [539.0]
  expect BareMotor { ..drive, drift: "0" }.drawn() == drive.drawn()
}

test "a crowd of runs is all drawn and listed, and leaves the crossing its label" {
  runs = List.filled_by(200, at => "<{at}> {400 + at} rpm within 20%")
  drawn = BareMotor { ..humming, runs }.drawn()
  expect tags_of("set", drawn).size == 200 and drawn.contains("There was no room for ")
  expect tags_of("cell", drawn).count(tag => tag.contains(">&lt;")) == 200
  expect drawn.contains(">C1: 540.0 rpm</text>") and misleading_leaders(drawn) == []
}

test "every label on the example escalator has room" {
  expect not svg(speed_map.survey(drive_file.parse(escalator))).contains("no room")
}

fn step_ticks(drawn: Str) -> List<(F64, F64)> {
  tags_of("quiet step-speed", drawn).map(tag => (number_after(">", tag), attribute("x", tag)))
}

test "a pitch adds a scale in m/s, even with no runs" {
  // 1000 rpm is 0.25 m/s.
  steps = BareMotor { ..humming, wheels: ["sprocket step 3 teeth"] }
  drawn = BareMotor { ..steps, pitch: "step 5 mm" }.drawn()
  expect step_ticks(drawn)
    == [(0.0, 80.0), (0.05, 250.0), (0.1, 420.0), (0.15, 590.0), (0.2, 760.0), (0.25, 930.0)]
  expect drawn.contains(">Step speed (m/s)</text>") and not drawn.contains("Running speeds")
  expect not BareMotor { ..steps, runs: ["r 200 rpm"] }.drawn().contains("m/s")
}

test "the scale in m/s agrees with the one in rpm, wherever that starts" (pitch: Level) {
  (low, high) = each((0, 400), (900, 1000))
  drive = BareMotor {
    ..humming,
    speeds: "{low} to {high}",
    wheels: ["gear step 1 tooth"],
    pitch: "step {pitch} mm",
  }

  ticks = step_ticks(drive.drawn())
  expect ticks.size >= 3
  for (speed, x) in ticks {
    share = (speed * 60_000.0 / F64(pitch) - F64(low)) / F64(high - low)
    expect 80.0 <= x <= 930.0 and (80.0 + 850.0 * share - x).abs() < 0.051
  }
}
