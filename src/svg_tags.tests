// Reads a diagram back for the tests. Each of its tags is on a line of its own.
pub fn number_after(start: Str, tag: Str) -> F64 {
  rest = tag.cut_text(start).1 else panic("{tag} has {start}")
  rest.cut('"').0.cut('<').0.to_float() else panic("a number follows {start}")
}

pub fn attribute(name: Str, tag: Str) -> F64 { number_after(" {name}=\"", tag) }

pub fn tags_of(class: Str, drawn: Str) -> List<Str> {
  drawn.lines().filter(tag => tag.contains(" class=\"{class}\""))
}
