const two_shafts = "motor m\ngear a 20 teeth\nsprocket p 9 teeth\nshaft s\ngear b 50 teeth\n"
const settings = "\nspeeds 100 to 200 rpm\nmargin 5%\n"
const one_mode = "\nmode hum\nat 100 rpm 9 Hz\n"

fn parse_train(text: Str) -> Drive { parse(text + settings + one_mode) }

fn complaint(text: Str) -> Text {
  _ = parse(text) catch e { return "{e}" }
  "accepted"
}

test "a wheel is on the shaft above it, and the motor needn't come first" {
  train = parse_train("shaft s\ngear b 50 teeth\nmotor m\ngear a 1 tooth\nmesh a b").train
  a = Wheel { name: "a", kind: :gear, shaft: 1, teeth: 1 }
  b = Wheel { name: "b", kind: :gear, shaft: 0, teeth: 50 }
  expect train
    == Train { shafts: ["s", "m"], motor: 1, wheels: [b, a], links: [Link { first: a, second: b }] }
}

test "neither a blank line nor a mode ends a shaft" {
  between = each("\n", "mode buzz\nat 0 rpm 5 Hz\n")
  train = parse_train("motor m\nshaft s\n{between}gear b 50 teeth").train
  expect train.wheels == [Wheel { name: "b", kind: :gear, shaft: 1, teeth: 50 }]
}

test "one chain can pass over several sprockets" {
  text = "motor m\nsprocket a 10 teeth\nshaft s\nsprocket b 20 teeth\nshaft t\nsprocket c 5 teeth\n"
  turns = parse_train(text + "chain a b c").train.turns()
  expect turns.map(rate => rate.ratio_text()) == ["1", "1/2", "2"]
}

test "quotes, comments, tabs, CR LF and a byte-order mark are understood" {
  drive =
    parse_train("\u{feff}title \"No. #4\"# note\r\n\r\n# \"\r\n\tmotor\t\"Müller's rotor\"\r\n")
  expect drive.title == "No. #4"
  expect drive.train.shafts == ["Müller's rotor"]
}

test "a mistake in a line's words is reported with the line" {
  expect complaint("\nbelt a b").starts_with("line 2: \"belt\" isn't one of title, ")
  expect complaint("motor main shaft") == "line 1: expected motor NAME"
  expect complaint("motor \"m") == "line 1: a quote isn't closed"
  expect complaint("motor \" \"") == "line 1: a name can't be blank"
  expect complaint("motor \"m{each("\u{1b}", "\t", "\u{202e}", "\u{ffff}")}\"")
    == "line 1: there's a character that can't be printed"
}

test "a train that can't be built is refused" {
  expect complaint("shaft s") == "there's no motor line, as in: motor NAME"
  expect complaint("motor m\nmotor n") == "line 2: there's already a motor line"
  expect complaint("motor m\ngear M 5 teeth") == "line 2: the name \"M\" is already taken"
  expect complaint("gear a 5 teeth") == "line 1: a gear has to follow the shaft that carries it"
  expect complaint(two_shafts + "mesh a c") == "line 6: no gear above this line is called \"c\""
  expect complaint(two_shafts + "mesh p b") == "line 6: \"p\" is a sprocket, not a gear"
  expect complaint(two_shafts + "mesh a a")
    == "line 6: \"a\" can't be linked to a gear on its own shaft"

  count = each("0", "-3", "2.5", "9223372036854775808")
  expect complaint("motor m\ngear a {count} teeth")
    == "line 2: \"{count}\" isn't a tooth count, such as 20"
}

test "measurements are put in order of speed" {
  drive = parse("motor m" + settings + "mode hum\nat 900 rpm 8.25 Hz\nat 20.125 rpm 7 Hz")
  points = drive.modes[0].measurements.map(at => (at.speed.ratio_text(), at.hertz.ratio_text()))
  expect "{points}" == `[("161/8", "7"), ("900", "33/4")]`
  expect drive.speeds == Range { low: 1000, high: 2000 } and "{drive.margin}" == "5%"
}

test "the speeds and the margin are needed, and have to make sense" {
  expect complaint("motor m\nmargin 5%" + one_mode).starts_with("there's no speeds line")
  expect complaint("motor m\nspeeds 0 to 9 rpm" + one_mode).starts_with("there's no margin line")
  expect complaint("speeds 9 to {each(8, 9)} rpm")
    == "line 1: the first speed has to be below the second"
  expect complaint("margin 100%")
    == "line 1: the margin must be a percentage below 100, such as 5% (the % sign is needed)"

  speed = each("-1", "0.05", "fast", "99999999999999999")
  expect complaint("speeds {speed} to 9 rpm")
    == "line 1: \"{speed}\" isn't a speed to a tenth of an rpm, such as 1450.5"
}

test "a mode needs measurements that make sense" {
  expect complaint("motor m" + settings) == "there's no mode line, as in: mode NAME"
  expect complaint("motor m" + settings + "mode hum") == "the mode \"hum\" has no measurements"
  expect complaint("at 9 rpm 9 Hz") == "line 1: a measurement has to follow its mode"
  expect complaint("mode hum\nat 9 Hz 9 rpm") == "line 2: expected at 900 rpm 12.5 Hz"
  expect complaint("mode hum\nat -9 rpm 9 Hz") == "line 2: \"-9\" isn't a number, such as 12.5"
  expect complaint("mode hum\nat 9 rpm 0.0 Hz") == "line 2: a natural frequency has to be above 0"
  expect complaint("mode hum\nat 9 rpm 5 Hz\nat 9.0 rpm 6 Hz")
    == "line 3: \"hum\" was already measured at 9.0 rpm"
}

test "a blank line ends a mode, even before its first measurement" {
  expect complaint(
    each("mode hum\n\n# note\nat 9 rpm 5 Hz", "mode hum\n\ndrift 1 rpm\nat 9 rpm 5 Hz")
  ) == "line 4: a measurement has to follow its mode, with no blank line between"
}

table Blank | text: Str {
  empty     | ""
  spaces    | "  "
  tabs      | "\t \t"
}

table Comment | text: Str {
  bare        | "#"
  indented    | " \t# note"
  measurement | "# at 7 rpm 1 Hz"
}

// A mode's part of a file: a blank line, its `mode` line, and the comments above each `at` line.
type Paragraph { blank: Blank, comments: List<List<Comment>> } where comments.size > 0
type Paragraphs = List<Paragraph> where it.size > 0

test "no measurement joins another mode across a blank line" (paragraphs: Paragraphs, pick: u8) {
  // Mode n is measured at n + 1 Hz, and no speed is used twice.
  var lines: List<Text> = ["motor m", "speeds 100 to 200 rpm", "margin 5%"]
  for mode, Paragraph { blank, comments } in paragraphs {
    lines.append([blank.text, "mode m{mode}"])
    for above in comments {
      for comment in above { lines.push(comment.text) }
      lines.push("at {lines.size} rpm {mode + 1} Hz")
    }
  }

  line_end = each("\n", "\r\n")
  found = parse(lines.join(line_end)).modes
  expect found.map(mode => mode.measurements.map(at => at.hertz.ratio_text()))
    == List.filled_by(paragraphs.size, at => List.filled(paragraphs[at].comments.size, "{at + 1}"))

  lost = Int(pick) % paragraphs.size
  heading = lines.find("mode m{lost}") else panic("each mode has a line")
  if each(false, true) { lines[heading].insert(0, "#") } else { _ = lines.remove(heading) }
  stray = lines.find_where(line => line.starts_with("at ") and line.ends_with(" {lost + 1} Hz"))
    else panic("each mode is measured")
  expect complaint(lines.join(line_end))
    .starts_with("line {stray + 1}: a measurement has to follow")
}

test "runs are kept in order, and have no leeway unless it's given" {
  drive = parse_train("run z 660.05 rpm\nmotor m\nrun \"a b\" 7 rpm within 2.5%")
  runs = drive.runs.map(run => (run.name, run.speed.ratio_text(), run.leeway.share.ratio_text()))
  expect "{runs}" == `[("z", "13201/20", "0"), ("a b", "7", "1/40")]`
}

test "a run needs a name of its own, a speed above 0 and a leeway like a margin" {
  expect complaint("{each("motor a", "mode a", "run a 9 rpm")}\nrun A 5 rpm")
    == "line 2: the name \"A\" is already taken"
  expect complaint("run a 9 rpm\nshaft A") == "line 2: the name \"A\" is already taken"
  expect complaint("run \"\" 9 rpm") == "line 1: a name can't be blank"
  expect complaint("run a 0.0 rpm") == "line 1: a run's speed has to be above 0"
  expect complaint("run a -9 rpm") == "line 1: \"-9\" isn't a number, such as 12.5"
  expect complaint("run a 9 rpm within {each("100%", "-1%", "some", "2.5")}")
    == "line 1: the leeway must be a percentage below 100, such as 5% (the % sign is needed)"
  expect complaint("run {each("9 rpm", "a 9", "a 9 Hz", "a 9 rpm 5%", "a 9 rpm within")}")
    .starts_with("line 1: expected run NAME ")
}

test "a pitch is of a gear or a sprocket, and may follow the runs that need it" {
  wheel = each("a", "p")
  drive = parse_train("run r 0.5 m/s within 5%\n{two_shafts}pitch {wheel} 135.47 mm")
  expect drive.pitch?.wheel.name == wheel and drive.pitch?.millimeters.ratio_text() == "13547/100"
  expect drive.runs[0].unit is :meters_per_second
}

test "there's at most one pitch, above 0, of a wheel that's above it" {
  name = each("m", "A", "later")
  expect complaint(two_shafts + "pitch {name} 5 mm\ngear later 5 teeth")
    == "line 6: no gear or sprocket above this line is called \"{name}\""
  expect complaint(two_shafts + "pitch a 5 mm\npitch p 5 mm")
    == "line 7: there's already a pitch line"
  expect complaint(two_shafts + "pitch a 0 mm") == "line 6: the pitch has to be above 0"
  expect complaint(two_shafts + "pitch a 5 m") == "line 6: expected pitch WHEEL 135.5 mm"
}

test "a missing pitch is reported at the first run in m/s" {
  expect complaint(
    "motor m\nrun a 9 rpm\nrun b 1 m/s\nrun c 2 m/s\nrun d 9 rpm{settings}{one_mode}"
  ) == "line 3: a run in m/s needs a pitch line, as in: pitch WHEEL 135.5 mm"
}

test "a drift is in tenths, may come anywhere, and is 0 unless it's given" {
  expect parse_train("drift 12.5 rpm\nmotor m").drift == 125
  expect parse_train(each("motor m", "motor m\ndrift 0 rpm")).drift == 0

  drive = parse("motor m{settings}{one_mode}drift 8 rpm\nat 200 rpm 9 Hz")
  expect drive.drift == 80 and drive.modes[0].measurements.size == 2
}

test "there's at most one drift, written like an end of the speed range" {
  expect complaint("drift {each("0", "5")} rpm\ndrift 5 rpm")
    == "line 2: there's already a drift line"
  expect complaint("drift {each("", "8", "8rpm", "8 m/s", "8 rpm up")}")
    == "line 1: expected drift 8 rpm"

  speed = each("-1", "2.55", "fast", "99999999999999999")
  expect complaint("drift {speed} rpm")
    == "line 1: \"{speed}\" isn't a speed to a tenth of an rpm, such as 1450.5"
}
