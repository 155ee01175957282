// Finds the bends and sharp points, where two straight sides meet, as they do in a polygon. The
// steps on one side have nothing to do with those on the other, so they mustn't be evened out as
// one curve.
import ./point { Point }
import ./ruler { lines_along }
import ./stairs { Span }
import ./straights { counted_span }
import ./strokes { Stroke }

// A curve is made of straight pieces too, but the longer they are, the less it turns between them.
// So in a circle of any size, one doesn't stray from the line of the next by more pixels than this.
const max_curve_spread = 8

// A bend's tip may be on neither side, as when its doubled corner has been erased.
const max_tip_moves = 2

// With fewer moves than this on a side, a sharp point can't be told from a tight curve.
const min_point_moves = 4

// Where one straight piece of a path gives way to another. The tip has the pixels that they share,
// or else the gap between them.
data Meeting { before: Span, tip: Span, after: Span }

// Returns the pixels where a side ends at a bend or a sharp point.
pub fn find(ink: Set<Point>, stroke: Stroke) -> Set<Point> {
  (path, own) = stroke.unrolled()
  turns = meetings(path).filter(each => each.is_bend(path) or each.is_point(path))
  sides = whole_sides(turns, counted_span(ink, path))
  ends = turns
    .filter(turn => turn.tip.last >= own.first and turn.tip.first <= own.last)
    .flat_map(turn => if turn.is_bend(path) {
      turn.ends_at_bend()
    } else {
      turn.ends_at_point(sides)
    })

  Set.of(ends.map(at => path[at]))
}

// No curve has a bend, so both of its pieces are sides.
fn Meeting.ends_at_bend(self) -> List<Int> { [@tip.first, @tip.last] }

// A piece of a curve can seem to end in a point, so here only a whole side counts.
fn Meeting.ends_at_point(self, sides: Set<Span>) -> List<Int> {
  var ends = List<Int>()
  if sides.has(@before) { ends.push(@tip.first) }
  if sides.has(@after) { ends.push(@tip.last) }
  ends
}

// Returns the straight pieces that have, at each end, either a turn or the end of the stroke.
fn whole_sides(turns: [Meeting], counted: Span) -> Set<Span> {
  from_a_turn = Set.of(turns.map(turn => turn.after))
  to_a_turn = Set.of(turns.map(turn => turn.before))
  from_a_turn.union(to_a_turn).filter(piece => {
    (from_a_turn.has(piece) or piece.first <= counted.first)
      and (to_a_turn.has(piece) or piece.last >= counted.last)
  })
}

fn meetings(path: [Point]) -> List<Meeting> {
  sides = longest_straights(path)
  var found = List<Meeting>()
  for at, before in sides {
    for after in sides[at + 1..] {
      if after.first > before.last + max_tip_moves { break }
      tip = Span { first: min(before.last, after.first), last: max(before.last, after.first) }
      found.push(Meeting { before, tip, after })
    }
  }

  found
}

// Returns the ways into the tip and out of it.
fn Meeting.ways(self, path: [Point]) -> (Point, Point) {
  (path[@tip.first].minus(path[@before.first]), path[@after.last].minus(path[@tip.last]))
}

fn Meeting.is_bend(self, path: [Point]) -> Bool {
  (way_in, way_out) = @ways(path)
  spread(way_in, way_out) > max_curve_spread
}

fn Meeting.is_point(self, path: [Point]) -> Bool {
  is_blunt = @after.first > @before.last + 1
  shortest = min(@before.last - @before.first, @after.last - @after.first)
  if is_blunt or shortest < min_point_moves { return false }

  // On short sides, a right angle can measure up to 108 degrees.
  (way_in, way_out) = @ways(path)
  3 * way_in.dot(way_out) < way_in.cross(way_out).abs()
}

// Returns, in order, each straight piece that isn't part of a longer one. They overlap.
fn longest_straights(path: [Point]) -> List<Span> {
  backward = path.reversed()
  var spans = List<Span>(), first = 0
  loop {
    last = first + lines_along(path[first..]).size - 1
    spans.push(Span { first, last })
    if last == path.size - 1 { return spans }

    // The next begins as far back as it can and still have the pixel after this one's last.
    first = last + 2 - lines_along(backward[path.size - 2 - last..]).size
  }
}

// Returns how far the shorter side's far end is from where the longer side was heading.
fn spread(way_in: Point, way_out: Point) -> Int {
  if way_in.dot(way_out) <= 0 { return min(moves(way_in), moves(way_out)) }
  way_in.cross(way_out).abs() / max(moves(way_in), moves(way_out))
}

fn moves(way: Point) -> Int { max(way.x.abs(), way.y.abs()) }

// Cuts a span of the path at each of these pixels.
pub fn cut(path: [Point], span: Span, ends: Set<Point>) -> List<Span> {
  var pieces = List<Span>(), first = span.first
  for at in span.first + 1..=span.last {
    if at < span.last and not ends.has(path[at]) { continue }
    pieces.push(Span { first, last: at })
    first = at
  }

  pieces
}
