// Reads a diagram back for the tests. Each of its tags is on a line of its own.
pub fn number_after(start: Str, tag: Str) -> F64 {
  rest = tag.cut_text(start).1 else panic("{tag} has {start}")
  rest.cut('"').0.cut('<').0.to_float() else panic("a number follows {start}")
}

pub fn attribute(name: Str, tag: Str) -> F64 { number_after(" {name}=\"", tag) }

pub fn tags_of(class: Str, drawn: Str) -> List<Str> {
  drawn.lines().filter(tag => tag.contains(" class=\"{class}\""))
}

// What the labels at the two ends of an axis say, and where on the page those ends are.
pub data Scale { low: F64, high: F64, start: F64, end: F64 }

pub fn read_scale(tags: [Str], anchor: Str, start: F64, end: F64) -> Scale {
  ticks = tags
    .filter(tag => tag.starts_with(`<text class="quiet"`) and tag.contains("anchor=\"{anchor}\""))
    .map(tag => number_after(">", tag))
  Scale { low: ticks[0], high: ticks[ticks.size - 1], start, end }
}

// Positions are written to a tenth of a pixel, and a band's right edge is the sum of two.
pub fn Scale.shows(self, value: F64, position: F64) -> Bool {
  (@start + (value - @low) / (@high - @low) * (@end - @start) - position).abs() < 0.101
}
