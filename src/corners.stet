// Treats doubled corners, where a stroke goes around a corner that it should have cut:
//
//   ###..        ##...      ###..
//   ..###   ->   ..###  or  ...##
import ./chains { Chain, Corner, chained, corners_of, without }
import ./chart { Chart }
import ./edits { Change, Edit, Suggestion }
import ./fits
import ./halves
import ./picture { Picture }
import ./point { Point }
import ./ruler { is_straight }
import ./squares { is_square }
import ./stairs { Span }
import ./straights { counted_span, has_even_steps }
import ./strokes { Stroke }

// Returns true if it erased any corner.
pub fn treat(
  edit chart: Chart,
  stroke: Stroke,
  cuts_square_corners: Bool,
  max_pixels: Int,
) -> Bool {
  (path, own) = stroke.unrolled()
  corners = corners_of(path).filter(corner => {
    cuts_square_corners or not is_square(chart.canvas.drawn.ink, corner.pixel)
  })

  chains = chained(corners).filter(chain => own.first <= chain[0].at <= own.last)
  if chains.is_empty() { return false }

  chosen = choose(chart.canvas.drawn, path, corners, chains, max_pixels)

  // If the canvas refuses a chosen corner, the one beside it gets its turn.
  var is_edited = false
  for corner in chains.flat_map(chain => chain).sorted_by(each => not chosen.has(each.pixel)) {
    bend = path[corner.at - 1..=corner.at + 1]
    if not bend.all(pixel => chart.canvas.ink.has(pixel)) { continue }

    proposal = Edit { path: copy bend, changes: [Change { from: corner.pixel, to: none }] }
    if chart.offer(Suggestion { flaw: :doubled_corner, proposal }) { is_edited = true }
  }

  is_edited
}

// Returns the corners to erase. The first of these that can be had wins:
//
// 1. Corners that leave one straight run, since then no pixel will have to move.
// 2. Corners that leave the stroke straight apart from a junction or solid pixel that it ends on.
// 3. The best half of each chain, which leaves the least for later rounds to mend.
//
// The first two needn't be half of each chain, but the best halves win a tie.
fn choose(
  drawn: Picture,
  path: [Point],
  corners: [Corner],
  chains: [Chain],
  max_pixels: Int,
) -> Set<Point> {
  best_halves = halves.best(path, chains, max_pixels)

  // Only a lock can make it unsafe to erase a corner whose neighbors stay.
  spare = Set.of(corners.map(corner => corner.pixel).filter(pixel => not drawn.is_locked(pixel)))
  var choices = straightenings(drawn.ink, path, spare)
  if spare.has_all(best_halves) { choices.insert(0, best_halves) }

  choices.first_where(choice => is_straight(without(path, choice)))
    else choices.first_where(choice => has_even_steps(drawn.ink, without(path, choice)))
    else best_halves
}

// For each true line that's found along the stroke, returns the spare corners that are off it.
fn straightenings(drawn: Set<Point>, path: [Point], spare: Set<Point>) -> List<Set<Point>> {
  least = least_line_span(drawn, path, spare)
  var found = List<Set<Point>>()
  for first in 0..=least.first {
    for last in reverse max(first, least.last)..path.size {
      line = fits.line_within(path[first..=last], spare) else continue
      found.push(spare.difference(line))
    }
  }

  found
}

// Returns the least of a stroke that its line has to run along. Where the stroke's end doesn't
// count against the line, nor does a spare corner beside it.
fn least_line_span(drawn: Set<Point>, path: [Point], spare: Set<Point>) -> Span {
  var span = counted_span(drawn, path)
  if span.first > 0 and spare.has(path[span.first]) { span.first += 1 }
  if span.last < path.size - 1 and spare.has(path[span.last]) { span.last -= 1 }
  span
}
