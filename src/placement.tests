type Pixel = Int where 0 <= it <= 200

const page = Rect { left: 0.0, top: 0.0, right: 200.0, bottom: 200.0 }

fn are_apart(a: Rect, b: Rect) -> Bool {
  a.right < b.left or b.right < a.left or a.bottom < b.top or b.bottom < a.top
}

test "labels stay on the page, and never overlap" (targets: List<(Pixel, Pixel)>) {
  var board = Board(page), placed = List<Rect>()
  for (x, y) in targets {
    target = Point { x: F64(x), y: F64(y) }
    spot = board.place(target, around(target, 50.0)) else continue
    expect spot.left >= 0.0 and spot.top >= 0.0 and spot.right <= 200.0 and spot.bottom <= 200.0
    expect placed.all(other => are_apart(spot, other))
    placed.push(spot)
  }

  expect placed.is_empty() == targets.is_empty()
}

test "a label moves off a line" {
  var board = Board(page)
  board.mark_line(Point { x: 0.0, y: 100.0 }, Point { x: 200.0, y: 100.0 })
  target = Point { x: 100.0, y: 100.0 }
  spot = board.place(target, around(target, 50.0)) else panic("there's room")
  expect spot.bottom < 100.0 or spot.top > 100.0
}
