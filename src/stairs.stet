// Cuts a path into stairs, and measures their steps.
//
// A stair heads into one quarter of the compass, and its diagonal moves divide it into steps.
import ./point { Point }

// The positions in a path of a piece's first pixel and its last.
pub data Span { first: Int, last: Int }

// A stair ends at a sharp corner, or where the path turns back, as at the top of an arch. There the
// step at the top belongs to the stairs on both sides.
pub fn split(path: [Point]) -> List<Span> {
  var spans = List<Span>(), first = 0, step_first = 0, diagonal: Point? = none
  for at in 1..path.size {
    move = path[at].minus(path[at - 1])
    if at >= 2 and is_sharp(path[at - 2], path[at - 1], path[at]) {
      spans.push(Span { first, last: at - 1 })
      first = at - 1
      step_first = first
      diagonal = none
    }

    if not move.is_diagonal() { continue }
    if diagonal is some(earlier) and earlier != move {
      spans.push(Span { first, last: at - 1 })
      first = step_first
    }

    diagonal = move
    step_first = at
  }

  spans + [Span { first, last: path.size - 1 }]
}

// Returns true if the path turns by a right angle or more.
pub fn is_sharp(before: Point, pixel: Point, after: Point) -> Bool {
  pixel.minus(before).dot(after.minus(pixel)) <= 0
}

// Puts steps in one order, from steep to shallow: a column of 3 is -2, a lone pixel is 0, and a row
// of 3 is 2. This returns what one move along a row or a column adds.
pub fn flatness_of(move: Point) -> Int { move.x.abs() - move.y.abs() }

pub fn flatnesses(stair: [Point]) -> List<Int> {
  var steps: List<Int> = [0]
  for at in 1..stair.size {
    move = stair[at].minus(stair[at - 1])
    if move.is_diagonal() { steps.push(0) } else { steps[steps.size - 1] += flatness_of(move) }
  }

  steps
}

// Is lower the more gradually the steps change.
pub fn roughness(stair: [Point]) -> Int {
  steps = flatnesses(stair)
  var total = 0
  for at in 1..steps.size { total += (steps[at] - steps[at - 1]).pow(2) }
  total
}

// Widens a span to whole steps, and then by `margin` more steps on each side, if there are any.
pub fn widened(stair: [Point], span: Span, margin: Int) -> Span {
  Span {
    first: step_edge(stair, span.first, -1, margin),
    last: step_edge(stair, span.last, 1, margin),
  }
}

fn step_edge(stair: [Point], start: Int, direction: Int, margin: Int) -> Int {
  var at = start, crossed = 0
  while stair.get(at + direction) is some(next) {
    if next.minus(stair[at]).is_diagonal() { crossed += 1 }
    if crossed > margin { break }
    at += direction
  }

  at
}
