// Reads a stair as even parts. A part is even if it's exactly straight, or if it's a curve, whose
// steps only get flatter or only get steeper. A stair that's well drawn needs few of them.
import ./point { Point }
import ./ruler { Ruler }
import ./stairs { flatness_of }

// Follows a curve one move at a time. Its first and last steps may have been cut short, so they
// count against it only by being too long.
type Curve {
  step: Int = 0,  // the flatness of the step so far
  previous: Int = 0,
  finished_steps: Int = 0,
  trend: Int = 0,  // 1 if the steps get flatter, -1 if they get steeper, and 0 until they differ
}

fn Curve.extended(self, move: Point) -> Curve? {
  if move.is_diagonal() {
    change = @change(is_finished: true)
    if change * @trend < 0 { return none }
    trend = if change == 0 { @trend } else { change }
    return Curve { previous: @step, finished_steps: @finished_steps + 1, trend }
  }

  if flatness_of(move) * @step < 0 { return none }  // This would be a corner.
  next = Curve { ..self, step: @step + flatness_of(move) }
  if next.change(is_finished: false) * @trend < 0 { none } else { next }
}

// Returns 1 if this step is sure to be flatter than the one before, -1 if steeper, or else 0.
fn Curve.change(self, is_finished: Bool) -> Int {
  if @finished_steps == 0 { return 0 }

  change = (@step - @previous).sign()
  if @finished_steps == 1 and change != -@previous.sign() { return 0 }
  if not is_finished and change != @step.sign() { return 0 }
  change
}

// Follows a path for as long as it's even in either way.
pub type Part { pub readonly end: Point, ruler: Ruler?, curve: Curve? }

pub fn Part.new(start: Point) -> Part { Part { end: start, ruler: Ruler(start), curve: Curve {} } }

// The pixel has to carry on the same stair.
pub fn Part.extended(self, pixel: Point) -> Part? {
  ruler = if @ruler is some(so_far) { so_far.extended(pixel) } else { none }
  curve = if @curve is some(so_far) { so_far.extended(pixel.minus(@end)) } else { none }
  if ruler is none and curve is none { none } else { Part { end: pixel, ruler, curve } }
}

// Returns the position of the last pixel that a part can reach from the stair's first.
pub fn reach(stair: [Point]) -> Int {
  var part = Part(stair[0])
  for at in 1..stair.size { part = part.extended(stair[at]) else return at - 1 }
  stair.size - 1
}

// If the piece is a curve whose steps change at least twice, returns 1 if they get flatter and -1
// if they get steeper. Otherwise it returns 0.
pub fn gradual_trend(piece: [Point]) -> Int {
  var curve = Curve {}, total = 0
  for at in 1..piece.size {
    move = piece[at].minus(piece[at - 1])
    if move.is_diagonal() { total += curve.change(is_finished: true) }
    curve = curve.extended(move) else return 0
  }

  total += curve.change(is_finished: false)
  if total.abs() >= 2 { total.sign() } else { 0 }
}

// Makes each part as long as it can be, and returns where they begin, and then the stair's end.
fn boundaries(stair: [Point]) -> List<Int> {
  var found: List<Int> = [0], at = 0
  while at < stair.size - 1 {
    at += reach(stair[at..])
    found.push(at)
  }

  found
}

// Returns the fewest parts that cover the stair.
pub fn count(stair: [Point]) -> Int { boundaries(stair).size - 1 }

// Where two parts meet, as positions in the stair. The pixels from `shared_first` to `shared_last`
// could belong to either. If `first` to `last` were one part, the stair would need one fewer.
pub data Seam { first: Int, shared_first: Int, shared_last: Int, last: Int }

pub fn seams(stair: [Point]) -> List<Seam> {
  require stair.size >= 2

  latest = boundaries(stair)
  earliest = boundaries(stair.reversed()).reversed().map(at => stair.size - 1 - at)
  List.filled_by(latest.size - 2, at => Seam {
    first: latest[at],
    shared_first: earliest[at + 1],
    shared_last: latest[at + 1],
    last: earliest[at + 2],
  })
}
