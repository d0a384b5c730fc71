const two_shafts = "motor m\ngear a 20 teeth\nsprocket p 9 teeth\nshaft s\ngear b 50 teeth\n"

fn complaint(text: Str) -> Text {
  _ = parse(text) catch e { return "{e}" }
  "accepted"
}

test "a wheel is on the shaft above it, and the motor needn't come first" {
  train = parse("shaft s\ngear b 50 teeth\nmotor m\ngear a 1 tooth\nmesh a b").train
  a = Wheel { name: "a", kind: :gear, shaft: 1, teeth: 1 }
  b = Wheel { name: "b", kind: :gear, shaft: 0, teeth: 50 }
  expect train
    == Train { shafts: ["s", "m"], motor: 1, wheels: [b, a], links: [Link { first: a, second: b }] }
}

test "one chain can pass over several sprockets" {
  text = "motor m\nsprocket a 10 teeth\nshaft s\nsprocket b 20 teeth\nshaft t\nsprocket c 5 teeth\n"
  turns = parse(text + "chain a b c").train.turns()
  expect turns.map(rate => rate.ratio_text()) == ["1", "1/2", "2"]
}

test "quotes, comments, tabs, CR LF and a byte-order mark are understood" {
  drive = parse("\u{feff}title \"No. #4\"# note\r\n\r\n# \"\r\n\tmotor\t\"Müller's rotor\"\r\n")
  expect drive.title == "No. #4"
  expect drive.train.shafts == ["Müller's rotor"]
}

test "a mistake in a line's words is reported with the line" {
  expect complaint("\nbelt a b").starts_with("line 2: \"belt\" isn't one of title, ")
  expect complaint("motor main shaft") == "line 1: expected motor NAME"
  expect complaint("motor \"m") == "line 1: a quote isn't closed"
  expect complaint("motor \" \"") == "line 1: a name can't be blank"
  expect complaint("motor \"m{each("\u{1b}", "\t", "\u{202e}", "\u{ffff}")}\"")
    == "line 1: there's a character that can't be printed"
}

test "a train that can't be built is refused" {
  expect complaint("shaft s") == "there's no motor line, as in: motor NAME"
  expect complaint("motor m\nmotor n") == "line 2: there's already a motor line"
  expect complaint("motor m\ngear M 5 teeth") == "line 2: the name \"M\" is already taken"
  expect complaint("gear a 5 teeth") == "line 1: a gear has to follow the shaft that carries it"
  expect complaint(two_shafts + "mesh a c") == "line 6: no gear above this line is called \"c\""
  expect complaint(two_shafts + "mesh p b") == "line 6: \"p\" is a sprocket, not a gear"
  expect complaint(two_shafts + "mesh a a")
    == "line 6: \"a\" can't be linked to a gear on its own shaft"

  count = each("0", "-3", "2.5", "9223372036854775808")
  expect complaint("motor m\ngear a {count} teeth")
    == "line 2: \"{count}\" isn't a tooth count, such as 20"
}
