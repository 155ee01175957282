// A proposal to redraw a piece of one stroke. Only a Canvas can carry one out.
import ./point { Point }

// A pixel moves to a cell beside it, or is erased if `to` is none.
pub data Change { from: Point, to: Point? }

// `path` is the piece as it is now, with at least one unchanged pixel at each end.
pub data Edit { path: List<Point>, changes: List<Change> }

pub fn Edit.erased(self) -> List<Point> { @changes.map(change => change.from) }

pub fn Edit.added(self) -> List<Point> { @changes.filter_map(change => change.to) }

pub fn Edit.new_path(self) -> List<Point> { changed(@path, @changes) }

pub fn changed(path: [Point], changes: [Change]) -> List<Point> {
  path.filter_map(pixel => {
    if changes.first_where(change => change.from == pixel) is some(change) {
      change.to
    } else {
      pixel
    }
  })
}

pub table Flaw   | title: Str {
  doubled_corner | "Doubled corner"
  wobble         | "Wobble"
  reversal       | "Reversal"
}

pub data Suggestion { flaw: Flaw, proposal: Edit }
