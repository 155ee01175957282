// Tells, one pixel at a time, whether a path could have come from a true line. This is the
// arithmetic method of Debled-Rennesson and Reveillès (1995).
import ./point { Point }

// The pixels (x,y) for which offset <= rise * x - run * y < offset + thickness.
pub data Line { rise: Int, run: Int, offset: Int }

// With this thickness a line has one pixel in each column, or in each row if it's steep.
pub fn Line.thickness(self) -> Int { max(@rise.abs(), @run.abs()) }

pub fn Line.has(self, pixel: Point) -> Bool {
  @offset <= @rise * pixel.x - @run * pixel.y < @offset + @thickness()
}

// The first and the last pixel that lie exactly on one edge of the line.
data Edge { first: Point = Point { x: 0, y: 0 }, last: Point = Point { x: 0, y: 0 } }

// A straight path makes at most two kinds of move: one along a row or a column, and a diagonal next
// to that. So the ruler works in its own coordinates, where x counts all the moves and y counts the
// diagonal ones, and every slope is from 0 to 1.
pub type Ruler {
  start: Point,
  end: Point,
  flat: Point? = none,
  diagonal: Point? = none,
  counts: Point = Point { x: 0, y: 0 },
  fit: Line = Line { rise: 0, run: 1, offset: 0 },
  low: Edge = Edge {},
  high: Edge = Edge {},
}

pub fn Ruler.new(start: Point) -> Ruler { Ruler { start, end: start } }

// Returns none if no line has the whole path. The pixel has to touch the previous one.
pub fn Ruler.extended(self, pixel: Point) -> Ruler? {
  move = pixel.minus(@end)
  (same_kind, other_kind) = if move.is_diagonal() { (@diagonal, @flat) } else { (@flat, @diagonal) }
  if same_kind is some(earlier) and earlier != move { return none }
  if other_kind is some(other) and other.dot(move) <= 0 { return none }

  var next = Ruler { ..self, end: pixel }
  if move.is_diagonal() { next.diagonal = move } else { next.flat = move }
  next.counts = @counts.plus(Point { x: 1, y: if move.is_diagonal() { 1 } else { 0 } })
  if next.refit() { next } else { none }
}

// A pixel that misses the line by the least possible amount tilts it, about the first pixel on that
// edge. One that misses by more can't be on any line with the others.
fn Ruler.refit(edit self) -> Bool {
  pixel = @counts
  height = @fit.rise * pixel.x - @fit.run * pixel.y - @fit.offset
  if height < -1 or height > @fit.run { return false }

  if height <= 0 { @low.last = pixel }
  if height >= @fit.run - 1 { @high.last = pixel }
  if height == -1 {
    @high.first = @high.last
    @fit = line_through(@low.first, pixel.minus(@low.first))
  } else if height == @fit.run {
    @low.first = @low.last
    @fit = line_through(@high.first, pixel.minus(@high.first))
    @fit.offset -= @fit.run - 1
  }

  true
}

fn line_through(pixel: Point, slope: Point) -> Line {
  Line { rise: slope.y, run: slope.x, offset: slope.y * pixel.x - slope.x * pixel.y }
}

// Returns the line with the smallest terms that has the whole path, in the picture's coordinates.
pub fn Ruler.line(self) -> Line {
  flat = @flat else Point { x: @diagonal?.x else 1, y: 0 }
  sideways = if @diagonal is some(move) { move.minus(flat) } else { Point { x: flat.y, y: flat.x } }
  rise = @fit.rise * flat.x - @fit.run * sideways.x
  run = @fit.run * sideways.y - @fit.rise * flat.y
  offset = @fit.offset + rise * @start.x - run * @start.y
  if run > 0 or (run == 0 and rise > 0) { return Line { rise, run, offset } }

  // The same pixels, with the sign on the rise, where a reader expects it.
  Line { rise: -rise, run: -run, offset: 1 - offset - @fit.run }
}

// Returns the line of each straight beginning of the path: of one pixel, of two, and so on.
pub fn lines_along(path: [Point]) -> List<Line> {
  var ruler = Ruler(path[0]), lines: List<Line> = [ruler.line()]
  for pixel in path[1..] {
    ruler = ruler.extended(pixel) else break
    lines.push(ruler.line())
  }

  lines
}

pub fn is_straight(path: [Point]) -> Bool { lines_along(path).size == path.size }
