// Decides whether an edit would spoil the fills and shading beside its stroke.
import ./colors
import ./patches {
  covers_safely, is_paint_link, is_one_piece, keeps_patches, only_paint_counts, spares_links_among,
}
import ./picture { Picture }
import ./point { Point }

// Returns true if the cells can be covered, one after another, without wiping out a patch of paint
// or cutting one in two. `ink` is what has been covered already.
pub fn may_cover_all(drawn: Picture, ink: Set<Point>, cells: [Point]) -> Bool {
  claim if result and keeps_patches(drawn, covered(ink, [])) {
    keeps_patches(drawn, covered(ink, cells))
  }

  for at, cell in cells {
    invariant if keeps_patches(drawn, covered(ink, [])) {
      keeps_patches(drawn, covered(ink, cells[..at]))
    }

    spec before = covered(ink, cells[..at])
    spec after = covered(ink, cells[..at + 1])
    if not drawn.is_paint(cell) {
      proof only_paint_counts(drawn, before, after)
      continue
    }

    linked = cell.neighbors().filter(other => {
      are_linked_by_paint(drawn, cell, other) and not ink.has(other) and not cells[..at].has(other)
    })

    if linked.is_empty() or not hang_together(drawn, linked) { return false }
    prove if keeps_patches(drawn, before) { keeps_patches(drawn, after) } by {
      covers_safely(drawn, before, after, cell, linked)
    }
  }

  true
}

pub spec fn covered(ink: Set<Point>, cells: [Point]) -> SpecSet<Point> {
  claim every cell: Point { result.has(cell) == (ink.has(cell) or cells.has(cell)) }

  SpecSet.of(ink.keys() + cells)
}

// Paint of one color is linked across a side, and across a corner unless a line was drawn there.
fn are_linked_by_paint(drawn: Picture, a: Point, b: Point) -> Bool {
  claim result == is_paint_link(drawn, a, b)

  is_parted = drawn.ink.has(Point { x: a.x, y: b.y }) and drawn.ink.has(Point { x: b.x, y: a.y })
  a.touches(b)
    and drawn.is_paint(a)
    and drawn.is_paint(b)
    and drawn.color(a) == drawn.color(b)
    and not is_parted
}

// Returns true if the links among these cells connect them all.
fn hang_together(drawn: Picture, cells: [Point]) -> Bool {
  claim if result { is_one_piece(drawn, cells) }

  var reached: List<Point> = [cells[0]]
  while cells.first_where(cell => {
    not reached.has(cell) and reached.any(other => are_linked_by_paint(drawn, other, cell))
  }) is some(next) {
    invariant every cell in reached { cells.has(cell) }
    invariant every side: SpecSet<Point> {
      if spares_links_among(drawn, cells, side) {
        every cell in reached { side.has(cell) == side.has(cells[0]) }
      }
    }

    reached.push(next)
  }

  cells.all(cell => reached.has(cell))
}

// Returns true if the edit would let two colors meet that its line keeps apart.
pub fn would_leak(drawn: Picture, ink: Set<Point>, erased: [Point], added: [Point]) -> Bool {
  leaks_across_the_line(drawn, ink, erased, added) or leaks_along_an_edge(drawn, ink, erased, added)
}

// Blank is a color here, and it's that of any cell that wasn't drawn as paint.
fn are_one_color(drawn: Picture, cells: [Point]) -> Bool {
  found = cells.map(cell => if drawn.is_paint(cell) { drawn.color(cell) } else { colors.blank })
  found.all(color => color == found[0])
}

// A large edit can take a line past a cell without covering it. That cell keeps its color, so it's
// a leak unless everything beside the erased pixels, on both sides of the line, is of one color:
//
//   k--aa        kaaaa
//   g+g-a   ->   gkgaa
//   gg+-a        ggkaa
//   gggkk        gggkk
fn leaks_across_the_line(drawn: Picture, ink: Set<Point>, erased: [Point], added: [Point]) -> Bool {
  if not jumps_a_cell(ink, erased, added) { return false }

  beside = erased
    .flat_map(pixel => pixel.sides().list())
    .filter(cell => drawn.has(cell) and is_clear(ink, added, cell))
  not are_one_color(drawn, beside)
}

// Returns true if the new line runs between two cells that had no line between them.
fn jumps_a_cell(ink: Set<Point>, erased: [Point], added: [Point]) -> Bool {
  added.any(pixel => pixel.neighbors().any(next => {
    (added.has(next) or (ink.has(next) and not erased.has(next)))
      and is_clear(ink, added, Point { x: pixel.x, y: next.y })
      and is_clear(ink, added, Point { x: next.x, y: pixel.y })
  }))
}

// The cell isn't ink, either before the edit or after it.
fn is_clear(ink: Set<Point>, added: [Point], cell: Point) -> Bool {
  not ink.has(cell) and not added.has(cell)
}

// A line that touches the picture's edge is all that parts the cells on each side of that spot.
// Returns true if the edit would pull it off an edge, between two different colors.
fn leaks_along_an_edge(drawn: Picture, ink: Set<Point>, erased: [Point], added: [Point]) -> Bool {
  erased.any(pixel => ways_along_edges(drawn, pixel).any(ways => {
    beside = ways.map(way => first_past(pixel, way, cell => erased.has(cell)))
    if not beside.all(cell => is_clear(ink, added, cell)) { return false }

    parted = ways.map(way => first_past(pixel, way, cell => drawn.ink.has(cell)))
    not are_one_color(drawn, parted)
  }))
}

// Returns the two ways along each edge of the picture that the cell is on.
fn ways_along_edges(drawn: Picture, cell: Point) -> List<[Point; 2]> {
  [up, left, right, down] = Point { x: 0, y: 0 }.sides()
  var ways = List<[Point; 2]>()
  if cell.y == 0 or cell.y == drawn.rows.size - 1 { ways.push([left, right]) }
  if cell.x == 0 or cell.x == drawn.width - 1 { ways.push([up, down]) }
  ways
}

fn first_past(start: Point, way: Point, is_passed: fn(Point) -> Bool) -> Point {
  var cell = start
  while is_passed(cell) { cell = cell.plus(way) }
  cell
}
