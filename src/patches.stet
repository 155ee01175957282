// What a patch of paint is, and why a cell that passes the local check can be covered without
// wiping out or cutting any patch in the whole picture. Only proofs use this module.
import ./picture { Picture }
import ./point { Point, are_close }

// Two paint cells of one color are linked if they share a side, or share a corner whose other two
// cells weren't both drawn as ink.
pub spec fn is_paint_link(drawn: Picture, a: Point, b: Point) -> Bool {
  opaque

  is_beside = a.x == b.x or a.y == b.y
  is_parted = drawn.ink.has(Point { x: a.x, y: b.y }) and drawn.ink.has(Point { x: b.x, y: a.y })
  drawn.is_paint(a)
    and drawn.is_paint(b)
    and drawn.color(a) == drawn.color(b)
    and are_close(a, b)
    and (is_beside or not is_parted)
}

// No link between cells that still show goes across this cut.
pub spec fn spares_links(drawn: Picture, covered: SpecSet<Point>, side: SpecSet<Point>) -> Bool {
  every a: Point {
    every b: Point {
      if is_paint_link(drawn, a, b) and not covered.has(a) and not covered.has(b) {
        side.has(a) == side.has(b)
      }
    }
  }
}

pub spec fn share_a_patch(drawn: Picture, covered: SpecSet<Point>, a: Point, b: Point) -> Bool {
  every side: SpecSet<Point> {
    if spares_links(drawn, covered, side) { side.has(a) == side.has(b) }
  }
}

pub spec fn still_shows(drawn: Picture, covered: SpecSet<Point>, cell: Point) -> Bool {
  drawn.is_paint(cell) and not covered.has(cell)
}

// Whatever still shows of a patch that was drawn is one patch.
pub spec fn cuts_no_patch(drawn: Picture, covered: SpecSet<Point>) -> Bool {
  every a: Point {
    every b: Point {
      if still_shows(drawn, covered, a)
          and still_shows(drawn, covered, b)
          and share_a_patch(drawn, SpecSet<Point>(), a, b) {
        share_a_patch(drawn, covered, a, b)
      }
    }
  }
}

// Some of the patch that this cell was drawn in still shows.
pub spec fn survives(drawn: Picture, covered: SpecSet<Point>, cell: Point) -> Bool {
  any other: Point {
    still_shows(drawn, covered, other) and share_a_patch(drawn, SpecSet<Point>(), cell, other)
  }
}

pub spec fn keeps_patches(drawn: Picture, covered: SpecSet<Point>) -> Bool {
  opaque

  cuts_no_patch(drawn, covered) and every cell: Point {
    if drawn.is_paint(cell) { survives(drawn, covered, cell) }
  }
}

// No cut that spares the links among these cells can separate them.
pub spec fn is_one_piece(drawn: Picture, cells: [Point]) -> Bool {
  cells.size > 0 and every side: SpecSet<Point> {
    if spares_links_among(drawn, cells, side) {
      every cell in cells { side.has(cell) == side.has(cells[0]) }
    }
  }
}

pub spec fn spares_links_among(drawn: Picture, cells: [Point], side: SpecSet<Point>) -> Bool {
  every a in cells {
    every b in cells {
      if is_paint_link(drawn, a, b) { side.has(a) == side.has(b) }
    }
  }
}

pub proof fn drawing_keeps_patches(drawn: Picture) {
  claim keeps_patches(drawn, SpecSet.of(drawn.ink.keys()))

  only_paint_counts(drawn, SpecSet<Point>(), SpecSet.of(drawn.ink.keys()))
}

pub proof fn only_paint_counts(drawn: Picture, before: SpecSet<Point>, after: SpecSet<Point>) {
  require every cell: Point {
    still_shows(drawn, before, cell) == still_shows(drawn, after, cell)
  }

  claim if keeps_patches(drawn, before) { keeps_patches(drawn, after) }

  prove every side: SpecSet<Point> {
    if spares_links(drawn, after, side) { spares_links(drawn, before, side) }
  }
}

// `linked` is the cells that still show and that `cell` is linked to.
pub proof fn covers_safely(
  drawn: Picture,
  before: SpecSet<Point>,
  after: SpecSet<Point>,
  cell: Point,
  linked: [Point],
) {
  require every other: Point { after.has(other) == (before.has(other) or other == cell) }
  require every other: Point {
    linked.has(other) == (is_paint_link(drawn, cell, other) and not after.has(other))
  }

  require is_one_piece(drawn, linked), keeps_patches(drawn, before)
  claim keeps_patches(drawn, after)

  prove every a: Point {
    every b: Point {
      if a != cell and b != cell and share_a_patch(drawn, before, a, b) {
        share_a_patch(drawn, after, a, b)
      }
    }
  } by {
    prove every side: SpecSet<Point> {
      if spares_links(drawn, after, side) { side.has(a) == side.has(b) }
    } by {
      // The covered cell can go on the side that all its links lead to.
      prove spares_links_among(drawn, linked, side)
      prove every other in linked { side.has(other) == side.has(linked[0]) }
      spec alone = SpecSet.of([cell])
      spec carried = if side.has(linked[0]) {
        side.union(alone)
      } else {
        side.filter(each => each != cell)
      }

      prove spares_links(drawn, before, carried)
    }
  }

  prove cuts_no_patch(drawn, after)
  prove linked.has(linked[0])
  prove still_shows(drawn, after, linked[0])
  prove every start: Point {
    if share_a_patch(drawn, SpecSet<Point>(), start, cell) {
      share_a_patch(drawn, SpecSet<Point>(), start, linked[0])
    }
  }
}
