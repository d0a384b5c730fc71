import ./drive_file
import ./margin { Margin }
import ./svg_tags { attribute, number_after, tags_of }

// The diagram of a bare motor, whose one ray is at 1 Hz for each 60 rpm.
fn diagram_of(speeds: Str, more: Str) -> Text {
  source = "speeds {speeds} rpm\nmargin 5%\nmotor rotor\n{more}"
  svg(speed_map.survey(drive_file.parse(source)))
}

const escalator: Str = embed "../examples/escalator.drive"

// From 0 to 1000 rpm, this is drawn at 0.85 pixels to the rpm, and 0 to 10 Hz at 56 to the Hz.
const hum = "mode hum\nat 200 rpm 9 Hz\nat 800 rpm 9 Hz"

test "a ray runs from the origin to the plot's edge" {
  expect diagram_of("100 to 1000", hum)
    .contains(`<line class="ray" x1="80.0" y1="690.0" x2="590.0" y2="130.0"`)
}

test "a mode is solid between its measurements, and dashed beyond them" {
  drawn = diagram_of("100 to 1000", hum)
  expect drawn.contains(`<line class="assumed" x1="80.0" y1="186.0" x2="250.0" y2="186.0"`)
  expect drawn.contains(`<line class="mode" x1="250.0" y1="186.0" x2="760.0" y2="186.0"`)
  expect drawn.contains(`<line class="assumed" x1="760.0" y1="186.0" x2="930.0" y2="186.0"`)
}

test "a name can't become markup" {
  drawn = diagram_of("100 to 1000", "title <script>&\nmode <b>\nat 1 rpm 9 Hz")
  expect drawn.contains("&lt;script&gt;&amp;")
  expect not drawn.contains("<script") and not drawn.contains("<b>")
}

test "a crossing is marked in its band, with a recommended speed on each side" {
  drawn = diagram_of("100 to 1000", hum)
  expect drawn.contains(`<circle class="crossing" cx="539.0" cy="186.0"`)
  expect drawn.contains("<title>Avoid 513.0 to 567.0 rpm: rotor (R1) against hum</title>")
  expect drawn.contains(`<rect class="band" x="516.0" y="130.0" width="45.9" height="560.0"/>`)
  expect drawn.contains(`<line class="recommended" x1="340.1"`)  // 306 rpm
  expect drawn.contains(`<line class="recommended" x1="746.4"`)  // 784 rpm
}

test "the plot widens to show a crossing outside the speed range" {
  expect diagram_of(each("500 to 520", "560 to 570"), hum).contains(`<circle class="crossing"`)
}

test "a ray that runs along a mode is marked for the whole stretch" {
  expect diagram_of("700 to 800", "mode hum\nat 600 rpm 10 Hz\nat 1200 rpm 20 Hz")
    .contains(`<line class="along" x1="80.0"`)
}

test "each crossing, ray, mode, band and recommended speed has its label" {
  label = each("C1: 540.0 rpm", "R1 rotor", "hum", "B1", "306 rpm", "784 rpm")
  expect diagram_of("100 to 1000", hum).contains(">{label}</text>")
}

test "a crowded band still names every part" {
  var gears = ""
  for teeth in 1000..1300 { gears.add("gear g{teeth} {teeth} teeth\n") }
  drawn = diagram_of("100 to 1000", "{gears}mode hum\nat 500 rpm 9000 Hz")
  expect drawn.count(`<rect class="band" `) == 1 and drawn.contains("There was no room for ")
  for teeth in 1000..1300 {
    // It's once in the band's table, and once in the table of crossings.
    expect drawn.count(">g{teeth} (R{teeth - 998}) against hum") == 2
  }
}

test "a ray that's above the plot is mentioned" {
  expect diagram_of("500 to 600", "gear fast 90 teeth\n{hum}")
    .contains(">Above the plot at these speeds: R2.</text>")
}

test "a mode keeps its label when rays fill the room beside the plot" {
  var gears = ""
  for teeth in 2..60 { gears.add("gear g{teeth} {teeth} teeth\n") }
  expect diagram_of("0 to 10", "{gears}mode hum\nat 5 rpm 10 Hz").contains(">hum</text>")
}

test "a band of a single speed is drawn" {
  drawn = diagram_of("100 to 513", hum)
  expect drawn.contains("<title>Avoid 513.0 to 513.0 rpm")
  expect not drawn.contains(`width="0.0"`)  // A viewer skips such a rectangle, outline and all.
}

type Digits = Int where 0 <= it <= 9

test "each band can be seen, however small it is beside the range" (zeros: Digits, hertz: u8) {
  speeds = "speeds 0 to 1{"0".repeat(zeros)} rpm\nmargin {each("0", "0.01", "5")}%"
  source = "{speeds}\nmotor rotor\ngear g 7 teeth\nmode hum\nat 0 rpm {hertz}.1 Hz"
  map = speed_map.survey(drive_file.parse(source))
  shaded = tags_of(each("band", "band-strip"), svg(map))
  expect shaded.count(tag => attribute("width", tag) > 0.0) == map.bands.size
}

fn point_in(tag: Str, x: Str, y: Str) -> Point {
  Point { x: attribute(x, tag), y: attribute(y, tag) }
}

fn dots_in(drawn: Str) -> List<Point> {
  tags_of("crossing", drawn).map(tag => point_in(tag, "cx", "cy"))
}

// Returns the leaders that pass over a crossing's dot, other than one that overlaps their start.
fn misleading_leaders(drawn: Str) -> List<Str> {
  dots = dots_in(drawn)
  tags_of("leader", drawn).filter(tag => {
    from = point_in(tag, "x1", "y1")
    to = point_in(tag, "x2", "y2")
    (dx, dy) = (to.x - from.x, to.y - from.y)
    dots.any(dot => {
      share =
        (((dot.x - from.x) * dx + (dot.y - from.y) * dy) / (dx * dx + dy * dy)).clamp(0.0, 1.0)
      closest = Point { x: from.x + share * dx, y: from.y + share * dy }
      placement.distance(dot, from) > 10.0 and placement.distance(dot, closest) < 4.0
    })
  })
}

test "a label doesn't seem to belong to the next crossing" {
  var drive = drive_file.parse(escalator)
  drive.margin = Margin.read("0%") else panic("a margin")
  expect misleading_leaders(svg(speed_map.survey(drive))) == []
}

type Teeth = Int where 2 <= it <= 40
type Gears = List<Teeth> where it.size <= 12
type Level = Int where 5 <= it <= 120
type Levels = List<Level> where 1 <= it.size <= 4

// The map of a motor with these gears on its shaft, and a mode at each of these frequencies.
fn crowded_map(gears: [Int], levels: [Int]) -> SpeedMap {
  var source = "speeds 100 to 1500 rpm\nmargin 2%\nmotor rotor\n"
  for at, teeth in gears { source.add("gear g{at} {teeth} teeth\n") }
  for at, hertz in levels { source.add("mode m{at}\nat 0 rpm {hertz} Hz\n") }
  speed_map.survey(drive_file.parse(source))
}

test "each crossing's label leads to its own dot, past no other" (gears: Gears, levels: Levels) {
  drawn = svg(crowded_map(gears, levels))
  expect misleading_leaders(drawn) == []

  dots = dots_in(drawn)
  tags = drawn.lines()
  for at, tag in tags {
    (_, some(wording)) = tag.cut_text(`fill="#b71c1c">C`) else continue
    number = wording.cut('<').0.cut(':').0.to_int() else panic("a crossing has a number")
    expect point_in(tags[at - 1], "x1", "y1") == dots[number - 1]
  }
}

test "a dozen crossings that are close together all have labels" {
  drawn = svg(crowded_map([26, 28, 4, 18, 34, 33, 27, 21, 32, 24, 39, 15], [69]))
  expect dots_in(drawn).size == 12 and drawn.count(`fill="#b71c1c">C`) == 12
}

test "any dozen crossings in a row on one mode have labels" (fewest: Teeth, level: Level) {
  drawn = svg(crowded_map(List.filled_by(12, at => fewest + at), [level]))
  expect drawn.count(`fill="#b71c1c">C`) == dots_in(drawn).size
}

test "a set speed has its line and label, and a blocked run has another kind at its wanted speed" {
  runs = "run slow 200 rpm\nrun shifted 560 rpm within 5%\nrun stuck 540 rpm\nrun fast 2000 rpm"
  drawn = diagram_of("100 to 1000", "{hum}\n{runs}")
  expect tags_of("set", drawn).map(tag => attribute("x1", tag)) == [250.0, 562.0]  // 567.1 rpm
  expect tags_of("blocked", drawn).map(tag => attribute("x1", tag)) == [539.0]
  expect tags_of("set-mark", drawn).size == 2 and drawn.contains(".set \{")

  (plot, some(tables)) = drawn.cut_text(">Running speeds</text>") else panic("it has the table")
  for label in ["slow", "shifted", "stuck (blocked)"] { expect plot.contains(">{label}</text>") }
  expect not plot.contains("fast") and not plot.contains("no room")
  for cell in ["fast", "2000.0", "nearest clear: 1000.0 rpm", "Recommended speeds"] {
    expect tables.contains(">{cell}</text>")
  }
}

test "a run that's moved into the range is drawn where it's set, even on the plot's edge" {
  drawn = diagram_of("0 to 1000", "{hum}\nrun fast 1050 rpm within 5%\nrun still 0.01 rpm")
  expect tags_of("set", drawn).map(tag => attribute("x1", tag)) == [930.0, 80.0]
  expect not drawn.contains("no room")
}

test "a moved run's line follows the drift, and a drift of 0 changes nothing" {
  drive = "{hum}\nrun slow 200 rpm\nrun shifted 560 rpm within 5%\nrun stuck 540 rpm"
  drawn = diagram_of("100 to 1000", "{drive}\ndrift 12.9 rpm")
  expect tags_of("set", drawn).map(tag => attribute("x1", tag)) == [250.0, 573.0]  // 580.0 rpm
  expect tags_of("blocked", drawn).map(tag => attribute("x1", tag)) == [539.0]
  expect diagram_of("100 to 1000", "{drive}\ndrift 0 rpm") == diagram_of("100 to 1000", drive)
}

test "a crowd of runs is all drawn and listed, and leaves the crossing its label" {
  var runs = ""
  for at in 0..200 { runs.add("run <{at}> {400 + at} rpm within 20%\n") }
  drawn = diagram_of("100 to 1000", "{hum}\n{runs}")
  expect tags_of("set", drawn).size == 200 and drawn.contains("There was no room for ")
  expect tags_of("cell", drawn).count(tag => tag.contains(">&lt;")) == 200
  expect drawn.contains(">C1: 540.0 rpm</text>") and misleading_leaders(drawn) == []
}

test "every label on the example escalator has room" {
  expect not svg(speed_map.survey(drive_file.parse(escalator))).contains("no room")
}

fn step_ticks(drawn: Str) -> List<(F64, F64)> {
  tags_of("quiet step-speed", drawn).map(tag => (number_after(">", tag), attribute("x", tag)))
}

test "a pitch adds a scale in m/s, even with no runs" {
  // 1000 rpm is 0.25 m/s.
  steps = "{hum}\nsprocket step 3 teeth"
  drawn = diagram_of("100 to 1000", "{steps}\npitch step 5 mm")
  expect step_ticks(drawn)
    == [(0.0, 80.0), (0.05, 250.0), (0.1, 420.0), (0.15, 590.0), (0.2, 760.0), (0.25, 930.0)]
  expect drawn.contains(">Step speed (m/s)</text>") and not drawn.contains("Running speeds")
  expect not diagram_of("100 to 1000", "{steps}\nrun r 200 rpm").contains("m/s")
}

test "the scale in m/s agrees with the one in rpm, wherever that starts" (pitch: Level) {
  (low, high) = each((0, 400), (900, 1000))
  drawn = diagram_of("{low} to {high}", "{hum}\ngear step 1 tooth\npitch step {pitch} mm")
  ticks = step_ticks(drawn)
  expect ticks.size >= 3
  for (speed, x) in ticks {
    share = (speed * 60_000.0 / F64(pitch) - F64(low)) / F64(high - low)
    expect 80.0 <= x <= 930.0 and (80.0 + 850.0 * share - x).abs() < 0.051
  }
}
