// Treats the wobble in which a few pixels stick out of a straight row or column:
//
//   ....#....
//   ####.####   ->   #########
//
// The stroke turns back there, so it isn't a seam in any one stair.
import ./chart { Chart }
import ./edits { Change, Edit, Suggestion, changed }
import ./point { Point }
import ./ruler { is_straight }
import ./runs
import ./stairs { Span }
import ./strokes { Stroke }

// Two bumps that overlap are compared on this many pixels of the stroke on each side.
const context_pixels = 32

// One step of a path that sticks out of a row or a column. `footing` is that of its shorter side.
data Bump { step: Span, footing: Int, flattening: Edit }

fn Bump.width(self) -> Int { @step.last - @step.first + 1 }

// What flattening a bump would do to the number of straight runs in the stroke around it.
data Gain { bump: Bump, context: Span, runs_left: Int, runs_saved: Int }

// Flattens first the bumps that save the most straight runs. Returns true if it flattened any.
pub fn treat(edit chart: Chart, stroke: Stroke, max_pixels: Int) -> Bool {
  (path, own) = stroke.unrolled()
  gains = find(path, own, max_pixels).map(bump => gain_from(path, bump))
  var is_edited = false
  for gain in gains.sorted_by(each => -each.runs_saved) {
    // A smaller bump beside this one goes first, if it would do as well.
    rivals = smaller_beside(path, gain.bump)
      .filter(rival => runs_after(path, gain.context, rival) <= gain.runs_left)
    for bump in rivals + [gain.bump] {
      if flatten(edit chart, bump) { is_edited = true }
    }
  }

  is_edited
}

// Returns true if it made the edit. A bump is passed over once another edit has changed its path.
fn flatten(edit chart: Chart, bump: Bump) -> Bool {
  bump.flattening.path.all(pixel => chart.canvas.ink.has(pixel))
    and chart.offer(Suggestion { flaw: :wobble, proposal: bump.flattening })
}

fn gain_from(path: [Point], bump: Bump) -> Gain {
  context = Span {
    first: max(bump.step.first - context_pixels, 0),
    last: min(bump.step.last + context_pixels, path.size - 1),
  }

  runs_now = runs.split(path[context.first..=context.last]).size
  runs_left = runs_after(path, context, bump)
  Gain { bump, context, runs_left, runs_saved: runs_now - runs_left }
}

fn runs_after(path: [Point], context: Span, bump: Bump) -> Int {
  runs.split(changed(path[context.first..=context.last], bump.flattening.changes)).size
}

// Returns an edit for each bump in the path that's a flaw by itself.
pub fn flattenings(path: [Point], max_pixels: Int) -> List<Edit> {
  find(path, Span { first: 0, last: path.size - 1 }, max_pixels).map(bump => bump.flattening)
}

// Returns the bumps that begin in the span and are flaws by themselves. For that, even a short
// footing has to have more pixels than the bump.
fn find(path: [Point], span: Span, max_width: Int) -> List<Bump> {
  var found = List<Bump>()
  for first in span.first..=span.last {
    bump = bump_from(path, first, max_width) else continue
    if bump.footing > bump.width() { found.push(bump) }
  }

  found
}

// Returns the steps next to this bump that are narrower bumps, smallest first. This one shows that
// the stroke has a flaw here, so any footing will do for them.
fn smaller_beside(path: [Point], bump: Bump) -> List<Bump> {
  previous_step = stairs.widened(path, bump.step, 1).first
  [previous_step, bump.step.last + 1]
    .filter_map(first => bump_from(path, first, bump.width() - 1))
    .sorted_by(each => each.width())
}

// Returns the bump that begins here, if flattening it would leave it in line with its footing.
fn bump_from(path: [Point], first: Int, max_width: Int) -> Bump? {
  base = try path.get(first - 1)
  out = path[first].minus(base)
  if not out.is_diagonal() { return none }

  var last = first
  while not (try path.get(last + 1)).minus(path[last]).is_diagonal() { last += 1 }
  width = last - first + 1
  if width > max_width { return none }

  // The stroke has to come back to the row or the column that it left.
  way = path[last + 1].minus(base)
  if way.is_diagonal() or way.x.abs() + way.y.abs() != width + 1 { return none }

  lift = out.minus(Point { x: way.x.sign(), y: way.y.sign() })
  changes = path[first..=last].map(from => Change { from, to: from.minus(lift) })
  (before, after) = (footing(path, first, -1, width), footing(path, last, 1, width))
  flattening = Edit { path: path[first - before..=last + after], changes }
  if not is_straight(flattening.new_path()) { return none }

  Bump { step: Span { first, last }, footing: min(before, after), flattening }
}

// Returns how many pixels on one side have to be in line with a bump, so that it isn't the peak of
// a roof or an arch. Fewer will do if the stroke ends or turns a square corner.
fn footing(path: [Point], edge: Int, direction: Int, width: Int) -> Int {
  var size = 1
  while size < width + 3 and path.get(edge + (size + 1) * direction) is some(next) {
    if next.touches(path[edge + (size - 1) * direction]) { break }
    size += 1
  }

  size
}
