// Finds a true line among the pixels of a path that has more of them than a line needs.
import ./point { Point }
import ./stairs { Span }

// Returns the pixels of one true line that goes from the path's first pixel to its last and leaves
// out only spare ones, or none if there's no such line. A spare pixel has to be a doubled corner.
pub fn line_within(path: [Point], spare: Set<Point>) -> Set<Point>? {
  way = path[path.size - 1].minus(path[0])
  heading = Point { x: way.x.sign(), y: way.y.sign() }
  for at in 1..path.size {
    if not is_onward(path[at].minus(path[at - 1]), heading) { return none }
  }

  // Seen from here, the line starts at (0,0) and has a slope from 0 to 1.
  seen = path.map(pixel => {
    offset = pixel.minus(path[0])
    (x, y) = (offset.x.abs(), offset.y.abs())
    if way.x.abs() >= way.y.abs() { Point { x, y } } else { Point { x: y, y: x } }
  })

  // The line has one pixel in each column, which has to be any there that isn't spare.
  var columns = List<Span>(), needed = Set<Int>()
  for at, pixel in seen {
    if pixel.x == columns.size { columns.push(Span { first: pixel.y, last: pixel.y }) }
    if 0 < at < path.size - 1 and spare.has(path[at]) {
      if not needed.has(pixel.x) { columns[pixel.x].last = pixel.y }
    } else {
      if not needed.add(pixel.x) { return none }
      columns[pixel.x] = Span { first: pixel.y, last: pixel.y }
    }
  }

  heights = try heights_within(columns)
  var line = Set<Point>()
  for at, pixel in seen {
    if heights[pixel.x] == pixel.y { line.add(path[at]) }
  }

  line
}

fn is_onward(move: Point, heading: Point) -> Bool {
  (move.x == 0 or move.x == heading.x) and (move.y == 0 or move.y == heading.y)
}

// Returns the height in each column of a true line that stays within them all, and whose slope is
// from 0 to 1. A slope that won't do shows two columns that rule it out, along with every slope on
// one side of it. So a few tries close in on one that fits, or leave none.
fn heights_within(columns: [Span]) -> List<Int>? {
  var too_flat = Point { x: 1, y: 0 }, too_steep = Point { x: 1, y: 1 }
  while too_flat.cross(too_steep) > 0 {
    slope = too_flat.plus(too_steep)

    // The line is y = (slope.y * x + phase) / slope.x, and each column sets limits on the phase.
    lows = List.filled_by(columns.size, x => columns[x].first * slope.x - slope.y * x)
    highs = List.filled_by(columns.size, x => (columns[x].last + 1) * slope.x - slope.y * x)
    low = lows.find_max_by(phase => phase) else panic("a path has a column")
    high = highs.find_min_by(phase => phase) else panic("a path has a column")
    if lows[low] < highs[high] {
      return List.filled_by(columns.size, x => (slope.y * x + lows[low]) / slope.x)
    }

    under = Point { x: low, y: columns[low].first }
    over = Point { x: high, y: columns[high].last + 1 }
    if low > high { too_flat = under.minus(over) } else { too_steep = over.minus(under) }
  }

  none
}
