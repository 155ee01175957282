// Searches for the edits that close a seam, by making the two parts that meet there into one.
import ./edits { Change, Edit, Flaw, Suggestion, changed }
import ./parts { Part, Seam }
import ./point { Point }
import ./ruler { is_straight }
import ./runs
import ./stairs { Span }

// An edit is local: it stays within this many steps of its seam.
const nearby_steps = 3

// Returns every such edit that changes exactly `size` pixels, with the most even result first.
// `free` is the pixels that may change, and never includes the stair's ends.
pub fn closing(stair: [Point], free: Span, seam: Seam, size: Int) -> List<Suggestion> {
  near =
    stairs.widened(stair, Span { first: seam.shared_first, last: seam.shared_last }, nearby_steps)
  way = stair[stair.size - 1].minus(stair[0])
  var search = Search {
    path: stair[..=seam.last],
    window: Span {
      first: max(max(near.first, free.first), seam.first + 1),
      last: min(min(near.last, free.last), seam.last - 1),
    },
    heading: Point { x: way.x.sign(), y: way.y.sign() },
    size,
  }

  search.carry_on(Part(stair[seam.first]), seam.first + 1)
  mends = search.found.map(changes => judge(stair, seam, changes))
  mends.sorted_by(mend => mend.rank).map(mend => mend.suggestion)
}

type Search {
  path: [Point],
  window: Span,
  heading: Point,
  size: Int,
  changes: List<Change> = [],
  found: List<List<Change>> = [],
}

// Keeps each pixel from `start` on, and also tries changing it. Most changes make the part uneven
// within a step or two, which is what keeps this search small.
fn Search.carry_on(edit self, so_far: Part, start: Int) {
  var part = so_far
  for at in start..@path.size {
    if @changes.size < @size and at >= @window.first {
      if at > @window.last { return }
      @try_changing(part, at)
    }

    part = @advance(part, @path[at]) else return
  }

  if @changes.size == @size { @found.push(@changes) }
}

fn Search.try_changing(edit self, part: Part, at: Int) {
  from = @path[at]
  for to in from.neighbors() {
    if to.minus(from).is_diagonal() or to == @path[at - 1] or to == @path[at + 1] { continue }
    if @advance(part, to) is some(next) { @try_change(Change { from, to }, next, at) }
  }

  @try_change(Change { from, to: none }, part, at)
}

fn Search.try_change(edit self, change: Change, part: Part, at: Int) {
  @changes.push(change)
  @carry_on(part, at + 1)
  @changes.pop()
}

fn Search.advance(self, part: Part, pixel: Point) -> Part? {
  move = pixel.minus(part.end)
  onward = [@heading, Point { x: @heading.x, y: 0 }, Point { x: 0, y: @heading.y }]
  if onward.has(move) { part.extended(pixel) } else { none }
}

data Mend { suggestion: Suggestion, rank: (Int, Bool, Int, Int) }

// Of two edits of the same size, the better one leaves fewer parts. After that a line is better
// than a curve, and a line is better if it carries on further, and a curve if it's more gradual.
fn judge(stair: [Point], seam: Seam, changes: [Change]) -> Mend {
  is_curve = not is_straight(changed(stair[seam.first..=seam.last], changes))
  mended = changed(stair, changes)
  run_count = if is_curve { 0 } else { runs.split(mended).size }

  around = steps_around(stair, changes)
  proposal = Edit { path: stair[around.first..=around.last], changes }

  // A wobble can also lie in a straight stretch of a longer curve. The extra pixel at each end
  // shows that the outer steps are whole.
  stretch = stair[max(around.first - 1, 0)..min(around.last + 2, stair.size)]
  flaw: Flaw = if is_curve and not is_straight(changed(stretch, changes)) {
    :reversal
  } else {
    :wobble
  }

  Mend {
    suggestion: Suggestion { flaw, proposal },
    rank: (parts.count(mended), is_curve, run_count, stairs.roughness(mended)),
  }
}

// Returns the steps that lose or gain a pixel, and one more on each side.
fn steps_around(stair: [Point], changes: [Change]) -> Span {
  positions = changes.filter_map(change => stair.find(change.from))
  stairs.widened(
    stair,
    Span { first: positions[0] - 1, last: positions[positions.size - 1] + 1 },
    1,
  )
}
