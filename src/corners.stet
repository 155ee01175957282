// Treats doubled corners, where a stroke goes around a corner that it should have cut:
//
//   ###..        ##...      ###..
//   ..###   ->   ..###  or  ...##
import ./bumps
import ./chains { Chain, Corner, chained, corners_of, half, without }
import ./chart { Chart }
import ./edits { Change, Edit, Suggestion }
import ./fits
import ./parts
import ./picture { Picture }
import ./point { Point }
import ./ruler { is_straight }
import ./squares { is_square }
import ./stairs { Span }
import ./straights { counted_span, has_even_steps }
import ./strokes { Stroke }

// A choice between two corners is judged on this many pixels of the stroke on each side.
const context_pixels = 32

// Returns true if it erased any corner.
pub fn treat(
  edit chart: Chart,
  stroke: Stroke,
  cuts_square_corners: Bool,
  max_pixels: Int,
) -> Bool {
  (path, own) = stroke.unrolled()
  corners = corners_of(path).filter(corner => {
    cuts_square_corners or not is_square(chart.canvas.drawn.ink, corner.pixel)
  })

  chains = chained(corners).filter(chain => own.first <= chain[0].at <= own.last)
  if chains.is_empty() { return false }

  var halves = choose(path, chains)
  narrow_bumps(edit halves, path, chains, max_pixels)
  chosen = straightening(chart.canvas.drawn, path, corners, halves) else halves

  // If the canvas refuses a chosen corner, the one beside it gets its turn.
  var is_edited = false
  for corner in chains.flat_map(chain => chain).sorted_by(each => not chosen.has(each.pixel)) {
    bend = path[corner.at - 1..=corner.at + 1]
    if not bend.all(pixel => chart.canvas.ink.has(pixel)) { continue }

    proposal = Edit { path: copy bend, changes: [Change { from: corner.pixel, to: none }] }
    if chart.offer(Suggestion { flaw: :doubled_corner, proposal }) { is_edited = true }
  }

  is_edited
}

// Returns corners whose erasure leaves one straight run, or failing that, even steps between the
// ink that the stroke ends on. They needn't be half of each chain, but `preferred` wins a tie.
fn straightening(
  drawn: Picture,
  path: [Point],
  corners: [Corner],
  preferred: Set<Point>,
) -> Set<Point>? {
  // Only a lock can make it unsafe to erase a corner whose neighbors stay.
  spare = Set.of(corners.map(corner => corner.pixel).filter(pixel => not drawn.is_locked(pixel)))
  var choices = List<Set<Point>>()
  if spare.has_all(preferred) { choices.push(preferred) }
  least = least_line_span(drawn.ink, path, spare)
  for first in 0..=least.first {
    for last in reverse max(first, least.last)..path.size {
      line = fits.line_within(path[first..=last], spare) else continue
      choices.push(spare.difference(line))
    }
  }

  choices.first_where(choice => is_straight(without(path, choice)))
    else choices.first_where(choice => has_even_steps(drawn.ink, without(path, choice)))
}

// Returns the least of a stroke that its line has to run along. Where the stroke's end doesn't
// count against the line, nor does a spare corner beside it.
fn least_line_span(drawn: Set<Point>, path: [Point], spare: Set<Point>) -> Span {
  var span = counted_span(drawn, path)
  if span.first > 0 and spare.has(path[span.first]) { span.first += 1 }
  if span.last < path.size - 1 and spare.has(path[span.last]) { span.last -= 1 }
  span
}

// A bump has to lose its own corners and not those of its row, since it couldn't be flattened onto
// a cell that has changed already. Its own both turn the same way.
fn narrow_bumps(edit chosen: Set<Point>, path: [Point], chains: [Chain], max_pixels: Int) {
  var widths = Map<Point, Int>()  // of the bump that erasing this corner would leave
  for is_clockwise in [true, false] {
    erased = Set.of(chains.flat_map(chain => half(chain, is_clockwise)))
    for bump in bumps.flattenings(without(path, erased), max_pixels) {
      if bump.added().any(cell => erased.has(cell)) { continue }
      for beside in bump.erased().flat_map(pixel => pixel.sides().list()) {
        if erased.has(beside) { widths[beside] = bump.changes.size }
      }
    }
  }

  for chain in chains {
    tops = chain.map(corner => corner.pixel).filter(pixel => widths.has(pixel))
    if tops.min_by(pixel => widths[pixel]) is some(top) and not chosen.has(top) {
      switch_sides(edit chosen, chain)
    }
  }
}

// Chooses half of each chain to erase. Taking the same side everywhere suits a line or a circle
// that was drawn too heavily, so this starts from each side in turn, and keeps the better result.
fn choose(path: [Point], chains: [Chain]) -> Set<Point> {
  first_side = chains[0][0].is_clockwise
  ordered = from_the_center(path, chains)
  plans = [first_side, not first_side].map(side => improve(path, ordered, side))
  if score(path, plans[1]) < score(path, plans[0]) { plans[1] } else { plans[0] }
}

// Each choice depends on those before it, so this order is the same for a drawing's mirror image.
fn from_the_center(path: [Point], chains: [Chain]) -> List<Chain> {
  (xs, ys) = (path.map(pixel => pixel.x).sorted(), path.map(pixel => pixel.y).sorted())
  twice_center = Point { x: xs[0] + xs[xs.size - 1], y: ys[0] + ys[ys.size - 1] }
  chains.sorted_by(chain => {
    offset = chain[0].pixel.plus(chain[chain.size - 1].pixel).minus(twice_center)
    (offset.x.abs(), offset.y.abs())
  })
}

// Starts with one side of every chain, and takes the other side wherever that's better.
fn improve(path: [Point], chains: [Chain], is_clockwise: Bool) -> Set<Point> {
  var chosen = Set.of(chains.flat_map(chain => half(chain, is_clockwise)))
  for chain in chains.filter(each => each.size > 1) {
    last = min(chain[chain.size - 1].at + context_pixels, path.size - 1)
    context = path[max(chain[0].at - context_pixels, 0)..=last]
    before = score(context, chosen)
    switch_sides(edit chosen, chain)
    if score(context, chosen) >= before { switch_sides(edit chosen, chain) }
  }

  chosen
}

fn switch_sides(edit chosen: Set<Point>, chain: Chain) {
  for corner in chain {
    if not chosen.swap_remove(corner.pixel) { chosen.add(corner.pixel) }
  }
}

// Lower is better: first the seams and sharp points that are left, then the stairs that aren't
// straight, then the pixels erased, and last the roughness.
fn score(path: [Point], erased: Set<Point>) -> (Int, Int, Int, Int) {
  kept = without(path, erased)
  var kinks = 0, curves = 0, roughness = 0
  for at in 2..kept.size {
    if stairs.is_sharp(kept[at - 2], kept[at - 1], kept[at]) { kinks += 1 }
  }

  for span in stairs.split(kept) {
    stair = kept[span.first..=span.last]
    kinks += parts.count(stair) - 1
    if is_straight(stair) { continue }
    curves += 1
    roughness += stairs.roughness(stair)
  }

  (kinks, curves, path.size - kept.size, roughness)
}
