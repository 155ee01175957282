// Tells the strokes that are already straight, and so have to be left alone.
//
// A stroke meets a junction or a solid area by a side wherever it can. So its end there may be a
// pixel beside the one that the artist's line went to, and mustn't count against the line:
//
//   ##....%%
//   ..##..%%
//   ....##%%   The stroke ends here,
//   ......%%   and the line went on to here.
import ./point { Point }
import ./roles { role }
import ./ruler { is_straight }
import ./stairs { Span }
import ./strokes { Stroke }

// Returns the span of a path that counts in judging its line: all of it, apart from any junction or
// solid pixel that it ends on.
pub fn counted_span(ink: Set<Point>, path: [Point]) -> Span {
  end = path.size - 1
  Span {
    first: if is_shared(ink, path[0]) { 1 } else { 0 },
    last: if is_shared(ink, path[end]) { end - 1 } else { end },
  }
}

// Returns true if the counted span of a stroke, or of a piece of one, is straight.
pub fn has_even_steps(ink: Set<Point>, pixels: [Point]) -> Bool {
  counted = counted_span(ink, pixels)
  counted.first > counted.last or is_straight(pixels[counted.first..=counted.last])
}

// Returns true if one line runs all along the stroke, and on into the ink at each of its ends. Then
// even a doubled corner at an end is only where the line enters that ink.
pub fn is_true_line(ink: Set<Point>, stroke: Stroke) -> Bool {
  pixels = stroke.pixels
  if not has_even_steps(ink, pixels) { return false }
  if is_straight(pixels) { return true }

  inner = pixels[1..pixels.size - 1]
  starts = possible_ends(ink, pixels[0], inner[0])
  finishes = possible_ends(ink, pixels[pixels.size - 1], inner[inner.size - 1])
  starts.any(start => finishes.any(finish => is_straight([start] + inner + [finish])))
}

fn possible_ends(ink: Set<Point>, end: Point, before: Point) -> List<Point> {
  if is_shared(ink, end) { before.neighbors().filter(pixel => ink.has(pixel)) } else { [end] }
}

fn is_shared(ink: Set<Point>, end: Point) -> Bool { role(ink, end) is :junction(_) | :solid }
