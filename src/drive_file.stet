// Reads the text that describes a drive. README.md gives the format.
import decimal
import scan
import unicode
import ./fraction { Fraction }
import ./modes { Measurement, Mode }
import ./percentage { Percentage }
import ./runs { Pitch, Run, Unit }
import ./tenths { Range, Tenths }
import ./train { Link, Teeth, Train, Wheel, WheelKind }

pub data Drive {
  title: Text,
  speeds: Range,
  margin: Percentage,
  train: Train,
  modes: List<Mode>,
  pitch: Pitch?,
  runs: List<Run>,
  drift: Tenths,
}

// `line` is none for something that's missing from the whole file.
pub data Error { line: Int?, message: Text }

pub Error is Shown {
  fn text(self) -> Text {
    if @line is some(line) { "line {line}: {@message}" } else { @message }
  }
}

// What's wrong with the line that's being read.
type Mistake { message: Text }

table Keyword | form: Str {
  title       | "title \"TEXT\""
  speeds      | "speeds 300 to 1500 rpm"
  margin      | "margin 5%"
  motor       | "motor NAME"
  shaft       | "shaft NAME"
  gear        | "gear NAME 20 teeth"
  sprocket    | "sprocket NAME 20 teeth"
  mesh        | "mesh GEAR GEAR"
  chain       | "chain SPROCKET SPROCKET ..."
  mode        | "mode NAME"
  at          | "at 900 rpm 12.5 Hz"
  pitch       | "pitch WHEEL 135.5 mm"
  run         | "run NAME 900 rpm, or run NAME 0.5 m/s within 5%"
  drift       | "drift 8 rpm"
}

// What the lines so far have said.
type Draft {
  line_number: Int = 0,  // of the latest line
  title: Text? = none,
  speeds: Range? = none,
  margin: Percentage? = none,
  motor: Size? = none,
  shafts: List<Text> = [],
  wheels: Map<Text, Wheel> = Map(),
  links: List<Link> = [],
  modes: List<DraftMode> = [],
  is_in_mode: Bool = false,  // from a mode line to the next blank one
  pitch: Pitch? = none,
  runs: List<Run> = [],
  first_line_needing_pitch: Int? = none,
  drift: Tenths? = none,
  name_keys: Set<Text> = Set(),
}

// Its speeds are in their lowest terms, so that 900 and 900.0 are the same key.
type DraftMode { name: Text, hertz_by_speed: Map<Fraction, Fraction> = Map() }

pub fn parse(text: Str) -> Drive {
  var draft = Draft {}
  for line in text.trim_prefix("\u{feff}").lines() {
    draft.read_line(line) catch mistake {
      fail Error { line: draft.line_number, message: mistake.message }
    }
  }

  if draft.pitch is none and draft.first_line_needing_pitch is some(line) {
    fail Error { line, message: "a run in m/s needs a pitch line, as in: {Keyword.pitch.form}" }
  }

  motor = draft.motor else fail missing(:motor)
  if draft.modes.is_empty() { fail missing(:mode) }
  Drive {
    title: draft.title else "Drive resonance speed map",
    speeds: draft.speeds else fail missing(:speeds),
    margin: draft.margin else fail missing(:margin),
    modes: draft.modes.map(mode => mode.finish()),
    train: Train { shafts: draft.shafts, motor, wheels: draft.wheels.values(), links: draft.links },
    pitch: draft.pitch,
    runs: draft.runs,
    drift: draft.drift else 0,
  }
}

fn missing(keyword: Keyword) -> Error {
  Error { line: none, message: "there's no {keyword.name} line, as in: {keyword.form}" }
}

fn Draft.read_line(edit self, line: Str) {
  @line_number += 1
  if line.trim_chars(blanks).is_empty() { @is_in_mode = false }
  words = split_words(line)
  first = words.first() else return
  keyword = Keyword.from_name(first) else {
    known = Keyword.all.map(each => each.name).join(", ")
    fail Mistake { message: "\"{first}\" isn't one of {known}" }
  }

  match (keyword, words[1..]) {
    (:title, [title]) => set_once(edit @title, Text(title), keyword)
    (:speeds, [low, "to", high, "rpm"]) => set_once(edit @speeds, read_range(low, high), keyword)
    (:margin, [percent]) => set_once(edit @margin, read_margin(percent), keyword)
    (:motor, [name]) => {
      set_once(edit @motor, @shafts.size, keyword)
      @add_shaft(name)
    }
    (:shaft, [name]) => @add_shaft(name)
    (:gear, [name, teeth, "teeth" | "tooth"]) => @add_wheel(:gear, name, teeth)
    (:sprocket, [name, teeth, "teeth" | "tooth"]) => @add_wheel(:sprocket, name, teeth)
    (:mesh, [_, _]) => @link(:gear, words[1..])
    (:chain, [_, _, ..]) => @link(:sprocket, words[1..])
    (:mode, [name]) => @add_mode(name)
    (:at, [speed, "rpm", hertz, "Hz" | "hz"]) => @add_measurement(speed, hertz)
    (:pitch, [wheel, length, "mm"]) => set_once(edit @pitch, @read_pitch(wheel, length), keyword)
    (:run, [name, speed, unit]) => @add_run(name, speed, unit, "0%")
    (:run, [name, speed, unit, "within", leeway]) => @add_run(name, speed, unit, leeway)
    (:drift, [speed, "rpm"]) => set_once(edit @drift, read_tenths(speed), keyword)
    else => fail malformed(keyword)
  }
}

fn malformed(keyword: Keyword) -> Mistake { Mistake { message: "expected {keyword.form}" } }

const word_ends = ascii_set(" \t#\"")
const blanks = ascii_set(" \t")

// Splits a line at its blanks, apart from those in quotes, and drops a comment.
fn split_words(line: Str) -> List<Str> {
  var scanner = scan.new(line), words = List<Str>()
  loop {
    scanner.skip_while(blanks)
    if scanner.is_at_end() or scanner.eat("#") { return words }
    is_quoted = scanner.eat("\"")
    word = if is_quoted { scanner.eat_until('"') } else { scanner.eat_until_one_of(word_ends) }
    if is_quoted and not scanner.eat("\"") { fail Mistake { message: "a quote isn't closed" } }
    if word.chars.any(is_unprintable) {
      fail Mistake { message: "there's a character that can't be printed" }
    }

    words.push(word)
  }
}

// Names go to the terminal, and into XML, which can't hold U+FFFE or U+FFFF.
fn is_unprintable(c: Char) -> Bool {
  c < ' ' or c.is_unsafe_to_print() or c is '\u{fffe}' | '\u{ffff}'
}

fn set_once<T>(edit setting: T?, take value: T, keyword: Keyword) {
  if setting is not none {
    fail Mistake { message: "there's already a {keyword.name} line" }
  }

  setting = some(value)
}

// A band names its causes, so two names have to differ by more than their case or outer spaces.
fn Draft.reserve_name(edit self, name: Str) {
  if unicode.trim(name).is_empty() { fail Mistake { message: "a name can't be blank" } }
  key = unicode.name_key(name)
  if @name_keys.has(key) {
    fail Mistake { message: "the name \"{name}\" is already taken" }
  }

  @name_keys.add(key)
}

fn Draft.add_shaft(edit self, name: Str) {
  @reserve_name(name)
  @shafts.push(name)
}

fn Draft.add_wheel(edit self, kind: WheelKind, name: Str, count: Str) {
  shaft = Size.of(@shafts.size - 1)
    else fail Mistake { message: "a {kind.name} has to follow the shaft that carries it" }
  teeth = read_teeth(count)
    else fail Mistake { message: "\"{count}\" isn't a tooth count, such as 20" }
  @reserve_name(name)
  @wheels[name] = Wheel { name, kind, shaft, teeth }
}

fn read_teeth(word: Str) -> Teeth? { Teeth.of(try word.to_int()) }

// Links each of these wheels to the one before it.
fn Draft.link(edit self, kind: WheelKind, names: [Str]) {
  var previous: Wheel? = none, shafts = Set<Size>()
  for name in names {
    wheel = @wheels.get(name)
      else fail Mistake { message: "no {kind.name} above this line is called \"{name}\"" }
    if wheel.kind != kind {
      fail Mistake { message: "\"{name}\" is a {wheel.kind.name}, not a {kind.name}" }
    }

    if shafts.has(wheel.shaft) {
      fail Mistake { message: "\"{name}\" can't be linked to a {kind.name} on its own shaft" }
    }

    shafts.add(wheel.shaft)
    if previous is some(first) { @links.push(Link { first, second: wheel }) }
    previous = wheel
  }
}

fn read_range(low_word: Str, high_word: Str) -> Range {
  low = read_tenths(low_word)
  high = read_tenths(high_word)
  if low >= high {
    fail Mistake { message: "the first speed has to be below the second" }
  }

  Range { low, high }
}

fn read_tenths(word: Str) -> Tenths {
  if decimal.read(word, 1) is some(number) and Tenths.of(number) is some(tenths) { return tenths }
  fail Mistake { message: "\"{word}\" isn't a speed to a tenth of an rpm, such as 1450.5" }
}

fn read_margin(word: Str) -> Percentage {
  Percentage.read(word) else fail Mistake { message: "the margin {Percentage.misfit}" }
}

fn read_number(word: Str) -> Fraction {
  Fraction.parse(word) else fail Mistake { message: "\"{word}\" isn't a number, such as 12.5" }
}

fn read_positive(word: Str, what: Str) -> Fraction {
  number = read_number(word)
  if not number.is_positive() { fail Mistake { message: "{what} has to be above 0" } }
  number
}

fn Draft.add_mode(edit self, name: Str) {
  @reserve_name(name)
  @modes.push(DraftMode { name })
  @is_in_mode = true
}

fn Draft.add_measurement(edit self, speed_word: Str, hertz_word: Str) {
  edit mode = @modes.last() else fail Mistake { message: "a measurement has to follow its mode" }
  if not @is_in_mode {
    fail Mistake { message: "a measurement has to follow its mode, with no blank line between" }
  }

  speed = read_number(speed_word).lowest_terms()
  hertz = read_positive(hertz_word, "a natural frequency")
  if mode.hertz_by_speed.has(speed) {
    fail Mistake { message: "\"{mode.name}\" was already measured at {speed_word} rpm" }
  }

  mode.hertz_by_speed[speed] = hertz
}

fn Draft.read_pitch(self, name: Str, length: Str) -> Pitch {
  wheel = @wheels.get(name)
    else fail Mistake { message: "no gear or sprocket above this line is called \"{name}\"" }
  Pitch { wheel, millimeters: read_positive(length, "the pitch") }
}

fn Draft.add_run(edit self, name: Str, speed_word: Str, unit_word: Str, leeway_word: Str) {
  unit: Unit = match unit_word {
    "rpm" => :rpm
    "m/s" => :meters_per_second
    else => fail malformed(:run)
  }

  @reserve_name(name)
  speed = read_positive(speed_word, "a run's speed")
  leeway = Percentage.read(leeway_word)
    else fail Mistake { message: "the leeway {Percentage.misfit}" }
  @runs.push(Run { name, speed, unit, leeway })
  if unit is :meters_per_second and @first_line_needing_pitch is none {
    @first_line_needing_pitch = @line_number
  }
}

fn DraftMode.finish(self) -> Mode {
  var measurements = @hertz_by_speed.map((speed, hertz) => Measurement { speed, hertz })
  measurements.sort_with((a, b) => a.speed.is_below(b.speed))
  if measurements.is_empty() {
    fail Error { line: none, message: "the mode \"{@name}\" has no measurements" }
  }

  Mode { name: @name, measurements }
}
