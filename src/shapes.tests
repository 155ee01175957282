// A slow, plain account of a picture's shape, which shares no code with the program's own.
import ./point { Point }

// Floods outward from `start` through `cells`.
fn flood(cells: Set<Point>, start: Point, crosses_corners: Bool) -> Set<Point> {
  var reached = Set.of([start]), waiting: List<Point> = [start]
  while waiting.pop() is some(cell) {
    for dy in -1..=1 {
      for dx in -1..=1 {
        next = Point { x: cell.x + dx, y: cell.y + dy }
        is_open = cells.has(next) and (crosses_corners or dx == 0 or dy == 0)
        if is_open and reached.add(next) { waiting.push(next) }
      }
    }
  }

  reached
}

fn pieces(cells: Set<Point>, crosses_corners: Bool) -> List<Set<Point>> {
  var found = List<Set<Point>>()
  for cell in cells {
    if not found.any(piece => piece.has(cell)) { found.push(flood(cells, cell, crosses_corners)) }
  }

  found
}

// Counts the areas that a paint bucket would fill separately.
fn blank_areas(ink: Set<Point>) -> Int {
  var blank = Set<Point>()
  for y in -1..=(ink.map(pixel => pixel.y).max() else 0) + 1 {
    for x in -1..=(ink.map(pixel => pixel.x).max() else 0) + 1 {
      if not ink.has(Point { x, y }) { blank.add(Point { x, y }) }
    }
  }

  pieces(blank, false).size
}

// No piece of ink has been split or joined to another, and no loop has been opened or closed.
pub fn expect_same_shape(before: Set<Point>, after: Set<Point>) {
  old_pieces = pieces(before, true).map(piece => piece.intersection(after))
  new_pieces = pieces(after, true).map(piece => piece.intersection(before))
  expect old_pieces.size == new_pieces.size and old_pieces.all(piece => new_pieces.has(piece))
  expect blank_areas(before) == blank_areas(after)
}
