// Reads a report back for the tests.

// Returns the rows of one of the report's tables, with one space between each word and the next.
pub fn rows_under(heading: Str, printed: Str) -> List<Text> {
  rest = printed.cut_text("\n{heading}").1 else panic("the report has every table")
  rest.cut_text("\n\n").0.lines()[2..].map(line => line.words().list().join(" "))
}

// Returns each band's speeds, and its causes in the order that they're printed.
pub fn printed_bands(printed: Str) -> List<(Text, List<Text>)> {
  var bands = List<(Text, List<Text>)>()
  for row in rows_under("Speeds to avoid", printed) {
    if row.strip_prefix("B{bands.size + 1} ") is some(rest) {
      words = rest.words().list()
      bands.push((words[..3].join(" "), [words[3..].join(" ")]))
    } else {
      bands[bands.size - 1].1.push(row)
    }
  }

  bands
}

pub fn printed_crossings(printed: Str) -> List<Text> {
  rows = rows_under("Crossings", printed)
  List.filled_by(rows.size, at => {
    Text(rows[at].strip_prefix("C{at + 1} ") else panic("the crossings are numbered in order"))
  })
}

pub fn are_in_order_of_speed(rows: [Text]) -> Bool {
  rows.map(row => row.cut(' ').0.replace(".", "").to_int() else panic("a speed")).is_sorted()
}
