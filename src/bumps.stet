// Treats the wobble in which a few pixels stick out of a straight row or column:
//
//   ....#....
//   ####.####   ->   #########
//
// The stroke turns back there, so it isn't a seam in any one stair.
import ./chart { Chart }
import ./edits { Change, Edit, Suggestion, changed }
import ./point { Point }
import ./ruler { is_straight }
import ./runs
import ./strokes { Stroke }

// Two bumps that overlap are compared on this many pixels of the stroke on each side.
const context_pixels = 32

// The proposals are for any smaller bump beside it that would do as well, and then for this one.
data Bump { proposals: List<Edit>, runs_saved: Int }

// Returns true if it flattened any bump.
pub fn treat(edit chart: Chart, stroke: Stroke, max_pixels: Int) -> Bool {
  (path, own) = stroke.unrolled()
  var bumps = List<Bump>()
  for first in own.first..=own.last {
    proposal = flattening_at(path, first, max_pixels) else continue
    width = proposal.changes.size
    context = path[max(first - context_pixels, 0)..min(first + width + context_pixels, path.size)]
    runs_left = run_count(context, proposal)
    rivals =
      smaller_beside(path, first, width).filter(each => run_count(context, each) <= runs_left)
    runs_saved = runs.split(context).size - runs_left
    bumps.push(Bump { proposals: rivals + [proposal], runs_saved })
  }

  var is_edited = false
  for proposal in bumps.sorted_by(each => -each.runs_saved).flat_map(each => each.proposals) {
    if not proposal.path.all(pixel => chart.canvas.ink.has(pixel)) { continue }
    if chart.offer(Suggestion { flaw: :wobble, proposal }) { is_edited = true }
  }

  is_edited
}

// Returns the edits for the narrower bumps next to this one, smallest first. This one shows that
// the stroke has a flaw here, so they need no more footing than a pixel.
fn smaller_beside(path: [Point], first: Int, width: Int) -> List<Edit> {
  var found = List<Edit>()
  for size in 1..width {
    for start in [first - size, first + width].filter(at => 0 <= at < path.size) {
      proposal = flattening_at(path, start, size, needs_footing: false) else continue
      if proposal.changes.size == size { found.push(proposal) }
    }
  }

  found
}

// Returns an edit for each bump in the path.
pub fn flattenings(path: [Point], max_pixels: Int) -> List<Edit> {
  List.filled_by(path.size, at => at).filter_map(first => flattening_at(path, first, max_pixels))
}

fn flattening_at(path: [Point], first: Int, max_pixels: Int, needs_footing: Bool = true) -> Edit? {
  base = try path.get(first - 1)
  out = path[first].minus(base)
  if not out.is_diagonal() { return none }

  var last = first
  while not (try path.get(last + 1)).minus(path[last]).is_diagonal() {
    last += 1
    if last - first >= max_pixels { return none }
  }

  // The stroke has to come back to the row or the column that it left.
  width = last - first + 1
  way = path[last + 1].minus(base)
  if way.is_diagonal() or way.x.abs() + way.y.abs() != width + 1 { return none }

  lift = out.minus(Point { x: way.x.sign(), y: way.y.sign() })
  changes = path[first..=last].map(from => Change { from, to: from.minus(lift) })

  // Even a short footing has to have more pixels than the bump.
  (before, after) = (footing(path, first, -1, width), footing(path, last, 1, width))
  if needs_footing and min(before, after) <= width { return none }

  proposal = Edit { path: path[first - before..=last + after], changes }
  if is_straight(proposal.new_path()) { proposal } else { none }
}

fn run_count(context: [Point], proposal: Edit) -> Int {
  runs.split(changed(context, proposal.changes)).size
}

// Returns how many pixels on one side have to be in line with a bump, so that it isn't the peak of
// a roof or an arch. Fewer will do if the stroke ends or turns a square corner.
fn footing(path: [Point], edge: Int, direction: Int, width: Int) -> Int {
  var size = 1
  while size < width + 3 and path.get(edge + (size + 1) * direction) is some(next) {
    if next.touches(path[edge + (size - 1) * direction]) { break }
    size += 1
  }

  size
}
