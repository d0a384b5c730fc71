// The tests' one way to build a drive that has only the motor's shaft. That's called rotor, and its
// ray is at 1 Hz for each 60 rpm.
import ./drive_file
import ./speed_map { SpeedMap }

// Its file has the lines that these fields give, in this order, and a motor line above the wheels.
pub data BareMotor {
  title: Text? = none,
  speeds: Text,             // in rpm, as in "300 to 900"
  margin: Text,             // as in "5%"
  wheels: List<Text> = [],  // as in "gear fan 7 teeth"
  modes: List<Mode>,
  pitch: Text? = none,    // as in "fan 25 mm"
  runs: List<Text> = [],  // as in "rated 600 rpm within 5%"
  drift: Text? = none,    // in rpm, as in "8"
}

pub data Mode { name: Text, measurements: List<Text> }

// Each measurement is written as in "600 rpm 10 Hz".
pub fn mode(name: Str, take measurements: List<Text>) -> Mode { Mode { name, measurements } }

pub fn BareMotor.source(self) -> Text {
  var text = ""
  if @title is some(title) { text.add("title {title}\n") }
  text.add("speeds {@speeds} rpm\nmargin {@margin}\nmotor rotor\n")
  for wheel in @wheels { text.add("{wheel}\n") }
  for Mode { name, measurements } in @modes {
    text.add("mode {name}\n")
    for measurement in measurements { text.add("at {measurement}\n") }
  }

  if @pitch is some(pitch) { text.add("pitch {pitch}\n") }
  for run in @runs { text.add("run {run}\n") }
  if @drift is some(drift) { text.add("drift {drift} rpm\n") }
  text
}

pub fn BareMotor.survey(self) -> SpeedMap { speed_map.survey(drive_file.parse(@source())) }
