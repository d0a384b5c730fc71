// Finds room for labels, so that none covers another label or a marker, or seems to point at the
// wrong marker, and few cover a line.
import ./shapes { Point, Rect }

const label_height = 14.0
const cell_size = 2.0
pub const marker_radius = 5.0

// A label would rather be this many pixels further from its target than cover one busy cell.
const busy_penalty = 1.5

// A busy cell has a line through it, or is close to a marker.
type Cell = free | busy | label | marker

// What has been drawn so far in each small square of the page, by row and then column.
pub type Board { bounds: Rect, rows: List<List<Cell>> }

// Labels will stay within `bounds`.
pub fn Board.new(bounds: Rect) -> Board {
  row = List.filled(cell_of(bounds.right) + 1, Cell.free)
  Board { bounds, rows: List.filled(cell_of(bounds.bottom) + 1, row) }
}

fn cell_of(pixels: F64) -> Size {
  (pixels / cell_size).to_int(0, Size.max_items()) else panic("only the page is drawn on")
}

// Returns points along a line, no more than a cell apart.
fn points_along(from: Point, to: Point) -> List<Point> {
  steps = cell_of(distance(from, to)) + 1
  List.filled_by(steps + 1, step => {
    share = F64(step) / F64(steps)
    Point { x: from.x + share * (to.x - from.x), y: from.y + share * (to.y - from.y) }
  })
}

pub fn Board.mark_line(edit self, from: Point, to: Point) {
  for point in points_along(from, to) {
    edit cell = @rows[cell_of(point.y)][cell_of(point.x)]
    if cell is :free { cell = :busy }
  }
}

// Keeps labels off a marker. They also keep their distance if they can, so that one marker's label
// isn't mistaken for its neighbor's.
pub fn Board.mark_dot(edit self, at: Point) {
  for row in cell_of(at.y - 14.0)..=cell_of(at.y + 14.0) {
    for edit cell in @rows[row][cell_of(at.x - 14.0)..=cell_of(at.x + 14.0)] {
      if cell is :free { cell = :busy }
    }
  }

  half = marker_radius
  @reserve(
    Rect { left: at.x - half, top: at.y - half, right: at.x + half, bottom: at.y + half },
    :marker,
  )
}

fn Board.reserve(edit self, area: Rect, content: Cell) {
  for row in cell_of(area.top)..=cell_of(area.bottom) {
    for column in cell_of(area.left)..=cell_of(area.right) { @rows[row][column] = content }
  }
}

// Reserves the best of the spots for a label of `target`, or returns none if none will do.
pub fn Board.place(edit self, target: Point, spots: [Rect]) -> Rect? {
  priced = spots.filter_map(spot => {
    cost = try @cost_of_covering(spot)
    nearest = spot.nearest_to(target)
    if @passes_other_marker(target, nearest) { return none }
    (cost + distance(target, nearest), spot)
  })

  (_, best) = try priced.min_by(((cost, _)) => cost)
  @reserve(best, :label)
  best
}

// A line to a label that passed over another marker would seem to start there. Its first stretch
// doesn't count, since that's on the target's own marker, or on one that overlaps it.
fn Board.passes_other_marker(self, target: Point, end: Point) -> Bool {
  points_along(target, end).any(point => {
    @rows[cell_of(point.y)][cell_of(point.x)] is :marker
      and distance(target, point) > 2.0 * marker_radius
  })
}

fn Board.cost_of_covering(self, spot: Rect) -> F64? {
  if not @bounds.surrounds(spot) { return none }
  var cost = 0.0
  for row in cell_of(spot.top)..=cell_of(spot.bottom) {
    for cell in @rows[row][cell_of(spot.left)..=cell_of(spot.right)] {
      match cell {
        :free => {}
        :busy => cost += busy_penalty
        :label | :marker => return none
      }
    }
  }

  cost
}

pub fn distance(a: Point, b: Point) -> F64 { (a.x - b.x).hypot(a.y - b.y) }

fn spot_at(left: F64, middle: F64, width: F64) -> Rect {
  half = label_height / 2.0
  Rect { left, top: middle - half, right: left + width, bottom: middle + half }
}

// Spots on every side of a point.
pub fn around(target: Point, width: F64) -> List<Rect> {
  var spots = List<Rect>()
  for rise in [24.0, -24.0, 12.0, -12.0, 0.0, 40.0, -40.0, 56.0, -56.0, 72.0, -72.0] {
    for shift in [-width - 8.0, 8.0, -width / 2.0, -width - 28.0, 28.0] {
      spots.push(spot_at(target.x + shift, target.y - rise, width))
    }
  }

  spots
}

// Spots in rings around a point, for when those next to it are taken.
pub fn further(target: Point, width: F64) -> List<Rect> {
  var spots = List<Rect>()
  for radius in [40.0, 70.0, 100.0, 130.0, 160.0] {
    for degrees in 0..360 by 15 {
      angle = F64(degrees).to_radians()
      middle = Point { x: target.x + radius * angle.cos(), y: target.y + radius * angle.sin() }
      spots.push(spot_at(middle.x - width / 2.0, middle.y, width))
    }
  }

  spots
}

// Spots in a column to the right of a point.
pub fn beside(target: Point, width: F64) -> List<Rect> {
  var spots = List<Rect>()
  for step in 0..=30 {
    for direction in [-1.0, 1.0] {
      spots.push(spot_at(target.x + 16.0, target.y + direction * 4.0 * F64(step), width))
    }
  }

  spots
}

// Spots centered over a point, from the one that's level with it to `rows` further up.
pub fn over(target: Point, width: F64, rows: Size) -> List<Rect> {
  List.filled_by(
    rows + 1,
    row => spot_at(target.x - width / 2.0, target.y - 16.0 * F64(row), width),
  )
}
