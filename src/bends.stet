// Finds the bends, where two straight sides meet, as they do in a polygon. The steps on one side of
// a bend have nothing to do with those on the other, so they mustn't be evened out as one curve.
import ./point { Point }
import ./ruler { lines_along }
import ./stairs { Span }
import ./strokes { Stroke }

// A curve is made of straight pieces too, but the longer they are, the less it turns between them.
// So in a circle of any size, one doesn't stray from the line of the next by more pixels than this.
const max_curve_spread = 8

// A bend's tip may be on neither side, as when its doubled corner has been erased.
const max_tip_moves = 2

// Returns the pixels where a side ends at a bend.
pub fn find(stroke: Stroke) -> Set<Point> {
  (path, own) = stroke.unrolled()
  sides = longest_straights(path)
  var ends = Set<Point>()
  for at, before in sides {
    for after in sides[at + 1..] {
      if after.first > before.last + max_tip_moves { break }

      // This leaves out the pixels that the two share.
      tip = Span { first: min(before.last, after.first), last: max(before.last, after.first) }
      if tip.last < own.first or tip.first > own.last { continue }

      way_in = path[tip.first].minus(path[before.first])
      way_out = path[after.last].minus(path[tip.last])
      if spread(way_in, way_out) > max_curve_spread {
        ends.extend([path[tip.first], path[tip.last]])
      }
    }
  }

  ends
}

// Returns, in order, each straight piece that isn't part of a longer one. They overlap.
fn longest_straights(path: [Point]) -> List<Span> {
  backward = path.reversed()
  var spans = List<Span>(), first = 0
  loop {
    last = first + lines_along(path[first..]).size - 1
    spans.push(Span { first, last })
    if last == path.size - 1 { return spans }

    // The next begins as far back as it can and still have the pixel after this one's last.
    first = last + 2 - lines_along(backward[path.size - 2 - last..]).size
  }
}

// Returns how far the shorter side's far end is from where the longer side was heading.
fn spread(way_in: Point, way_out: Point) -> Int {
  if way_in.dot(way_out) <= 0 { return min(moves(way_in), moves(way_out)) }
  way_in.cross(way_out).abs() / max(moves(way_in), moves(way_out))
}

fn moves(way: Point) -> Int { max(way.x.abs(), way.y.abs()) }

// Cuts a span of the path at each of these pixels.
pub fn cut(path: [Point], span: Span, ends: Set<Point>) -> List<Span> {
  var pieces = List<Span>(), first = span.first
  for at in span.first + 1..=span.last {
    if at < span.last and not ends.has(path[at]) { continue }
    pieces.push(Span { first, last: at })
    first = at
  }

  pieces
}
