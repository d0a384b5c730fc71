// Puts the findings into words and tables.
import unicode { Align }
import ./train { Part, Ray }

// Only the last column holds the user's names, so only that one can be long.
pub data Table { heading: Text, columns: List<Column>, rows: List<List<Text>> }
pub data Column { name: Text, align: Align = :right }

pub fn text(title: Str, rays: [Ray]) -> Text { "{title}\n\n{table_text(ray_table(rays))}" }

fn table_text(table: Table) -> Text {
  names = table.columns.map(column => column.name)
  lines = unicode.format_table([names] + table.rows, table.columns.map(column => column.align))
  var output = "{table.heading}\n"
  for line in lines.lines() { output.add("  {line}\n") }
  output
}

fn ray_table(rays: [Ray]) -> Table {
  var rows = List<List<Text>>()
  for at, ray in rays {
    parts = ray.parts.map(described_part).join(", ")
    rows.push([ray_label(at), ray.order.ratio_text(), parts])
  }

  Table {
    heading: "Rays",
    columns: [
      Column { name: "Ray", align: :left },
      Column { name: "Per motor turn" },
      Column { name: "Parts", align: :left },
    ],
    rows,
  }
}

pub fn ray_label(position: Size) -> Text { "R{position + 1}" }

fn described_part(part: Part) -> Text {
  teeth = part.teeth else return "{part.name} (turning)"
  "{part.name} ({teeth.with_noun("tooth", "teeth")})"
}
