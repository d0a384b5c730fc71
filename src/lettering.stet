// Estimates how wide text will be, since an SVG can't measure it, and fits it to a width.
import unicode

// The width in pixels at the usual size of 12. It errs on the wide side for Helvetica.
pub fn width(text: Str) -> F64 {
  var total = 0.0
  for c in text.chars { total += char_width(c) }
  total
}

fn char_width(c: Char) -> F64 {
  match c {
    ' ' | '.' | ',' | ':' | ';' | '/' | 'i' | 'j' | 'l' | 't' | 'f' => 3.6
    '(' | ')' | '-' | 'r' => 4.3
    'm' | 'w' | 'M' | 'W' | '%' | '@' => 12.2
    'A'..='Z' | '&' => 9.4
    ' '..='~' => 7.0
    else => 9.4 * F64(unicode.char_width(c))
  }
}

// Returns how many of the text's bytes fit in the room, which is at least one character's.
fn fitting_size(text: Str, room: F64) -> Size {
  var used = 0.0
  for (at, c) in unicode.char_indices(text) {
    used += char_width(c)
    if used > room and at > 0 { return at }
  }

  text.size
}

// Cuts the text short with an ellipsis, if it's too wide.
pub fn shortened(text: Str, room: F64) -> Text {
  if fitting_size(text, room) == text.size { return text }
  "{text[..fitting_size(text, room - width("…"))].trim_end()}…"
}

// Breaks the text into lines at its spaces, or inside a word that's too wide by itself.
pub fn wrapped(text: Str, room: F64) -> List<Text> {
  var lines = List<Text>(), rest = text
  loop {
    fitting = fitting_size(rest, room)
    if fitting == rest.size { break }
    end = rest.bytes[1..=fitting].find_last(' ').map(at => at + 1) else fitting
    lines.push(rest[..end])
    rest = rest[end..].trim_start()
  }

  lines.push(rest)
  lines
}

test "a text is wrapped at its spaces, if it has any" {
  expect wrapped("aa aa aaaa", 35.0) == ["aa aa", "aaaa"]
  expect wrapped("aaaaaaa a", 35.0) == ["aaaaa", "aa a"]
  expect wrapped("", 35.0) == [""]
}

test "wrapping loses nothing but blanks" (text: Text, room: u8) {
  expect wrapped(text, F64(room)).join("").words().list().join("") == text.words().list().join("")
}

test "a text is only shortened if it's too wide" {
  expect shortened("aaaaa", 35.0) == "aaaaa"
  expect shortened("aaaaaa", 35.0) == "aaa…"
  expect shortened("歯車歯車", 50.0) == "歯車…"
}
