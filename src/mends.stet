// Searches for the edits that make a stair even around one of its seams.
import ./edits { Change, Edit, Flaw, Suggestion, changed }
import ./parts { Part, Seam }
import ./point { Point }
import ./ruler { is_straight }
import ./runs
import ./stairs { Span }

// An edit is local: it evens out this many steps on each side of the seam, and stays within them.
const nearby_steps = 3

// Returns every such edit that changes exactly `size` pixels and improves the stair as a whole,
// with the best first. `free` is the pixels that may change.
pub fn closing(stair: [Point], free: Span, seam: Seam, size: Int) -> List<Suggestion> {
  shared = Span { first: seam.shared_first, last: seam.shared_last }
  near = stairs.widened(stair, shared, nearby_steps)
  goal = Span { first: max(near.first - 1, seam.first), last: min(near.last + 1, seam.last) }
  way = stair[stair.size - 1].minus(stair[0])
  var search = Search {
    path: stair[..=goal.last],
    window: Span { first: max(goal.first + 1, free.first), last: min(goal.last - 1, free.last) },
    heading: Point { x: way.x.sign(), y: way.y.sign() },
    size,
  }

  search.carry_on(Part(stair[goal.first]), goal.first + 1)
  mends = search.found.filter_map(changes => judge(stair, goal, changes))
  mends.sorted_by(mend => mend.rank).map(mend => mend.suggestion)
}

type Search {
  path: [Point],
  window: Span,
  heading: Point,
  size: Int,
  changes: List<Change> = [],
  found: List<List<Change>> = [],
}

// Keeps each pixel from `start` on, and also tries changing it. Most changes make the part uneven
// within a step or two, which is what keeps this search small.
fn Search.carry_on(edit self, so_far: Part, start: Int) {
  var part = so_far
  for at in start..@path.size {
    if @changes.size < @size and at >= @window.first {
      if at > @window.last { return }
      @try_changing(part, at)
    }

    part = @advance(part, @path[at]) else return
  }

  if @changes.size == @size { @found.push(@changes) }
}

fn Search.try_changing(edit self, part: Part, at: Int) {
  from = @path[at]
  for to in from.neighbors() {
    if to.minus(from).is_diagonal() or to == @path[at - 1] or to == @path[at + 1] { continue }
    if @advance(part, to) is some(next) { @try_change(Change { from, to }, next, at) }
  }

  @try_change(Change { from, to: none }, part, at)
}

fn Search.try_change(edit self, change: Change, part: Part, at: Int) {
  @changes.push(change)
  @carry_on(part, at + 1)
  @changes.pop()
}

fn Search.advance(self, part: Part, pixel: Point) -> Part? {
  move = pixel.minus(part.end)
  onward = [@heading, Point { x: @heading.x, y: 0 }, Point { x: 0, y: @heading.y }]
  if onward.has(move) { part.extended(pixel) } else { none }
}

// Of two edits of one size, the better leaves fewer parts. Next, a line or a gradual curve is
// better than a single kink, then less roughness is better, and then fewer straight runs.
data Mend { suggestion: Suggestion, rank: (Int, Bool, Int, Int) }

// Returns none unless the edit joins parts into a line, or takes off at least as much roughness
// as it changes pixels without needing more parts. Anything else just pushes the flaw along.
fn judge(stair: [Point], goal: Span, changes: [Change]) -> Mend? {
  around = steps_around(stair, changes)
  proposal = Edit { path: stair[around.first..=around.last], changes }

  // The search doesn't look beyond the goal, so it may have made a corner at either end of it.
  if stairs.split(proposal.new_path()).size > 1 { return none }

  mended = changed(stair, changes)
  part_count = parts.count(mended)
  roughness = stairs.roughness(mended)
  evened = changed(stair[goal.first..=goal.last], changes)
  saved_parts = parts.count(stair) - part_count
  makes_line = saved_parts > 0 and is_straight(evened)
  smooths = saved_parts >= 0 and stairs.roughness(stair) - roughness >= changes.size
  if not makes_line and not smooths { return none }

  is_kinked = not is_straight(evened) and parts.gradual_trend(evened) == 0
  Mend {
    suggestion: Suggestion { flaw: diagnosis(evened, proposal), proposal },
    rank: (part_count, is_kinked, roughness, runs.split(mended).size),
  }
}

// A wobble can also lie in a straight stretch of a longer curve.
fn diagnosis(evened: [Point], proposal: Edit) -> Flaw {
  steps = stairs.flatnesses(proposal.new_path())
  if is_straight(evened) or steps.all(step => step == steps[0]) { :wobble } else { :reversal }
}

// Returns the steps that lose or gain a pixel, and one more on each side.
fn steps_around(stair: [Point], changes: [Change]) -> Span {
  positions = changes.filter_map(change => stair.find(change.from))
  touched = Span { first: positions[0] - 1, last: positions[positions.size - 1] + 1 }
  stairs.widened(stair, touched, 1)
}
