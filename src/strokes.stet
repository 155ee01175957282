// Follows the thin strokes of a picture from one endpoint, junction or solid area to the next.
import ./point { Point }
import ./roles { links, role }
import ./stairs { Span }

// Each pixel touches the next. A ring is a loop that meets nothing else. It starts at the left of
// its top row, goes clockwise, and has that pixel again as its last.
pub data Stroke { pixels: List<Point>, is_ring: Bool } where pixels.size >= 2

// Returns a path, and the span of it that has each of the stroke's pixels once. A ring's path goes
// around three times, so that one can look ahead and behind from anywhere in that span.
pub fn Stroke.unrolled(self) -> (List<Point>, Span) {
  if not @is_ring { return (@pixels, Span { first: 0, last: @pixels.size - 1 }) }

  lap = @pixels[..@pixels.size - 1]
  (lap.repeat(3), Span { first: lap.size, last: 2 * lap.size - 1 })
}

// Returns the strokes in the reading order of their first pixels.
pub fn follow_all(ink: Set<Point>) -> List<Stroke> {
  pixels = ink.keys().sorted_by(pixel => (pixel.y, pixel.x))
  ends = ink.filter(pixel => role(ink, pixel) is not :middle)
  var strokes = List<Stroke>(), followed = Set<Point>()
  for start in pixels.filter(pixel => ends.has(pixel)) {
    followed.add(start)
    for next in links(ink, start) {
      if followed.has(next) or is_filling(ink, start, next) { continue }
      strokes.push(Stroke { pixels: follow(ink, ends, start, next, edit followed), is_ring: false })
    }
  }

  for start in pixels {
    if not followed.add(start) { continue }
    next = links(ink, start)[0]
    strokes.push(Stroke { pixels: follow(ink, ends, start, next, edit followed), is_ring: true })
  }

  strokes.sorted_by(stroke => (stroke.pixels[0].y, stroke.pixels[0].x))
}

fn is_filling(ink: Set<Point>, a: Point, b: Point) -> Bool {
  role(ink, a) is :solid and role(ink, b) is :solid
}

fn follow(
  ink: Set<Point>,
  ends: Set<Point>,
  start: Point,
  next: Point,
  edit followed: Set<Point>,
) -> List<Point> {
  var pixels: List<Point> = [start, next], previous = start, here = next
  while here != start and not ends.has(here) {
    followed.add(here)
    onward = next_after(ink, previous, here)
    pixels.push(onward)
    previous = here
    here = onward
  }

  pixels
}

// Returns a short piece of a stroke that has all these pixels, with at least one more at each end.
// They have to be in the middle of one stroke.
pub fn piece_around(ink: Set<Point>, pixels: [Point]) -> List<Point> {
  [one, other] = links(ink, pixels[0]) else panic("a stroke's middle has two links")
  var piece: List<Point> = [one, pixels[0], other]
  while not pixels.all(pixel => piece[1..piece.size - 1].has(pixel)) {
    size = piece.size
    lengthen(ink, edit piece)
    piece.reverse()
    lengthen(ink, edit piece)
    if piece.size == size { panic("the pixels are in the middle of one stroke") }
  }

  piece
}

// Adds the next pixel, unless the stroke ends there.
fn lengthen(ink: Set<Point>, edit piece: List<Point>) {
  (previous, last) = (piece[piece.size - 2], piece[piece.size - 1])
  if role(ink, last) is :middle { piece.push(next_after(ink, previous, last)) }
}

fn next_after(ink: Set<Point>, previous: Point, middle: Point) -> Point {
  choices = links(ink, middle)
  if choices[0] == previous { choices[1] } else { choices[0] }
}
