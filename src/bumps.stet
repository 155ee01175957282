// Treats the wobble in which a few pixels stick out of a straight row or column:
//
//   ....#....
//   ####.####   ->   #########
//
// The stroke turns back there, so it isn't a seam in any one stair.
import ./chart { Chart }
import ./edits { Change, Edit, Suggestion, changed }
import ./point { Point }
import ./ruler { is_straight }
import ./runs
import ./strokes { Stroke }

// Two bumps that overlap are compared on this many pixels of the stroke on each side.
const context_pixels = 32

data Bump { proposal: Edit, runs_saved: Int }

pub fn treat(edit chart: Chart, stroke: Stroke, max_pixels: Int) {
  (path, own) = stroke.unrolled()
  var bumps = List<Bump>()
  for first in own.first..=own.last {
    proposal = flattening_at(path, first, max_pixels) else continue
    bumps.push(Bump { proposal, runs_saved: runs_saved(path, first, proposal.changes) })
  }

  for bump in bumps.sorted_by(each => -each.runs_saved) {
    if not bump.proposal.path.all(pixel => chart.canvas.ink.has(pixel)) { continue }
    _ = chart.treat(1, _ => [Suggestion { flaw: :wobble, proposal: bump.proposal }])
  }
}

// Returns an edit for each bump in the path.
pub fn flattenings(path: [Point], max_pixels: Int) -> List<Edit> {
  List.filled_by(path.size, at => at).filter_map(first => flattening_at(path, first, max_pixels))
}

fn flattening_at(path: [Point], first: Int, max_pixels: Int) -> Edit? {
  base = try path.get(first - 1)
  out = path[first].minus(base)
  if not out.is_diagonal() { return none }

  var last = first
  while not (try path.get(last + 1)).minus(path[last]).is_diagonal() {
    last += 1
    if last - first >= max_pixels { return none }
  }

  // The stroke has to come back to the row or the column that it left.
  width = last - first + 1
  way = path[last + 1].minus(base)
  if way.is_diagonal() or way.x.abs() + way.y.abs() != width + 1 { return none }

  lift = out.minus(Point { x: way.x.sign(), y: way.y.sign() })
  changes = path[first..=last].map(from => Change { from, to: from.minus(lift) })
  start = first - try footing(path, first, -1, width)
  end = last + try footing(path, last, 1, width)
  proposal = Edit { path: path[start..=end], changes }
  if is_straight(proposal.new_path()) { proposal } else { none }
}

fn runs_saved(path: [Point], first: Int, changes: [Change]) -> Int {
  end = min(first + changes.size + context_pixels, path.size)
  context = path[max(first - context_pixels, 0)..end]
  runs.split(context).size - runs.split(changed(context, changes)).size
}

// Returns how many pixels on one side have to be in line with a bump, so that it isn't the peak of
// a roof or an arch. Fewer will do if the stroke ends or turns a square corner, but they still have
// to be more than the bump's own.
fn footing(path: [Point], edge: Int, direction: Int, width: Int) -> Int? {
  var size = 1
  while size < width + 3 and path.get(edge + (size + 1) * direction) is some(next) {
    if next.touches(path[edge + (size - 1) * direction]) { break }
    size += 1
  }

  if size > width { size } else { none }
}
