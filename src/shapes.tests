// A slow, plain account of a picture's shape, which shares no code with the program's own.
import ./point { Point }
import ./sketches { at }

// Floods outward from `start` through `cells`.
fn flood(cells: Set<Point>, start: Point, crosses_corners: Bool) -> Set<Point> {
  var reached = Set.of([start]), waiting: List<Point> = [start]
  while waiting.pop() is some(cell) {
    for dy in -1..=1 {
      for dx in -1..=1 {
        next = Point { x: cell.x + dx, y: cell.y + dy }
        is_open = cells.has(next) and (crosses_corners or dx == 0 or dy == 0)
        if is_open and reached.add(next) { waiting.push(next) }
      }
    }
  }

  reached
}

pub fn pieces(cells: Set<Point>, crosses_corners: Bool) -> List<Set<Point>> {
  var found = List<Set<Point>>()
  for cell in cells {
    if not found.any(piece => piece.has(cell)) { found.push(flood(cells, cell, crosses_corners)) }
  }

  found
}

// Counts the areas that a paint bucket would fill separately.
fn blank_areas(ink: Set<Point>) -> Int {
  var blank = Set<Point>()
  for y in -1..=(ink.map(pixel => pixel.y).max() else 0) + 1 {
    for x in -1..=(ink.map(pixel => pixel.x).max() else 0) + 1 {
      if not ink.has(Point { x, y }) { blank.add(Point { x, y }) }
    }
  }

  pieces(blank, false).size
}

// No piece of ink has been split or joined to another, and no loop has been opened or closed.
pub fn expect_same_shape(before: Set<Point>, after: Set<Point>) {
  old_pieces = pieces(before, true).map(piece => piece.intersection(after))
  new_pieces = pieces(after, true).map(piece => piece.intersection(before))
  expect old_pieces.size == new_pieces.size and old_pieces.all(piece => new_pieces.has(piece))
  expect blank_areas(before) == blank_areas(after)
}

// Returns where a pen can go next: across a side, or across a corner that it can't go around.
fn ways_from(ink: Set<Point>, pixel: Point) -> List<Point> {
  var ways = List<Point>()
  for y in pixel.y - 1..=pixel.y + 1 {
    for x in pixel.x - 1..=pixel.x + 1 {
      if at(x, y) == pixel or not ink.has(at(x, y)) { continue }
      is_beside = x == pixel.x or y == pixel.y
      if is_beside or not (ink.has(at(x, pixel.y)) or ink.has(at(pixel.x, y))) {
        ways.push(at(x, y))
      }
    }
  }

  ways
}

fn solid_pixels(ink: Set<Point>) -> Set<Point> {
  var solid = Set<Point>()
  for corner in ink {
    square = [
      corner,
      at(corner.x + 1, corner.y),
      at(corner.x, corner.y + 1),
      at(corner.x + 1, corner.y + 1),
    ]
    if square.all(pixel => ink.has(pixel)) { solid.extend(square) }
  }

  solid
}

// Returns the pixels where a thin stroke goes around a corner, whether it's square or doubled.
pub fn corner_pixels(ink: Set<Point>) -> Set<Point> {
  ink.difference(solid_pixels(ink)).filter(pixel => {
    ways_from(ink, pixel) is [a, b] and (a.x - b.x).abs() <= 1 and (a.y - b.y).abs() <= 1
  })
}

// Follows each way out of each of the `stops` until it meets another, and counts the pairs.
fn next_stops(ink: Set<Point>, stops: Set<Point>) -> Map<(Point, Point), Int> {
  var pairs = Map<(Point, Point), Int>()
  for start in stops {
    for first in ways_from(ink, start) {
      var previous = start, here = first
      while not stops.has(here) {
        onward = ways_from(ink, here).filter(way => way != previous)
        expect onward.size == 1
        previous = here
        here = onward[0]
      }

      pairs.increment((start, here))
    }
  }

  pairs
}

// Solid areas are the same, only plain stroke pixels have come or gone, and each pixel that has
// stayed leads to the same ones as before. So every stroke has the ends that it had.
pub fn expect_same_strokes(before: Set<Point>, after: Set<Point>) {
  expect solid_pixels(before) == solid_pixels(after)
  expect before.difference(after).all(pixel => ways_from(before, pixel).size == 2)
  expect after.difference(before).all(pixel => ways_from(after, pixel).size == 2)
  stayed = before.intersection(after)
  expect next_stops(before, stayed) == next_stops(after, stayed)
}
