// The notes and tables under the plot. They wrap and grow downward, so no name is ever cut off.
import markup
import ./lettering
import ./report { Column, Table }
import ./shapes { Point }

const line_height = 17.0
const column_gap = 24.0

// Only the last column may be wider.
const widest_column = 200.0

// `bottom` is the baseline of the latest line.
pub type Key { left: F64, right: F64, pub readonly bottom: F64, pub readonly shapes: List<Html> }

pub fn Key.new(left: F64, right: F64, top: F64) -> Key {
  Key { left, right, bottom: top, shapes: [] }
}

pub fn Key.add_note(edit self, note: Str) {
  for line in lettering.wrapped(note, @right - @left) {
    @bottom += line_height
    @shapes.push(shapes.text("quiet", Point { x: @left, y: @bottom }, line))
  }
}

pub fn Key.add_table(edit self, table: Table) {
  @bottom += 2.0 * line_height
  @shapes.push(shapes.text("heading", Point { x: @left, y: @bottom }, table.heading))
  @bottom += 3.0
  if table.rows.is_empty() { return @add_note(table.if_empty) }

  widths = column_widths(table, @right - @left)
  @add_row("quiet", table.columns.map(column => column.name), table.columns, widths)
  @bottom += 5.0
  @shapes.push(shapes.line("rule", Point { x: @left, y: @bottom }, Point { x: @right, y: @bottom }))
  for row in table.rows { @add_row("cell", row, table.columns, widths) }
}

// The last column gets the room that the others leave.
fn column_widths(table: Table, room: F64) -> List<F64> {
  var widths = List<F64>(), left_over = room
  for at, column in table.columns[..table.columns.size - 1] {
    var needed = lettering.width(column.name)
    for row in table.rows { needed = max(needed, lettering.width(row[at])) }
    width = min(needed, widest_column)
    widths.push(width)
    left_over -= width + column_gap
  }

  widths + [left_over]
}

fn Key.add_row(edit self, class: Str, cells: [Text], columns: [Column], widths: [F64]) {
  top = @bottom
  var left = @left
  for at, cell in cells {
    is_right = columns[at].align is :right
    x = if is_right { left + widths[at] } else { left }
    var y = top
    for line in lettering.wrapped(cell, widths[at]) {
      y += line_height
      if line.is_empty() { continue }
      @shapes.push(shapes.text(class, Point { x, y }, line, if is_right { :end } else { :start }))
    }

    @bottom = max(@bottom, y)
    left += widths[at] + column_gap
  }
}
