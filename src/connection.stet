// What it means for two pixels to be connected, and why an edit that passes the canvas's local
// checks changes no connection in the whole picture. Only proofs use this module.
import ./point { Point, are_close }

// No two ink pixels that touch are on opposite sides of this cut.
pub spec fn is_clean_cut(ink: Set<Point>, side: SpecSet<Point>) -> Bool {
  every a: Point {
    every b: Point {
      if ink.has(a) and ink.has(b) and are_close(a, b) { side.has(a) == side.has(b) }
    }
  }
}

// There's no way to separate the two pixels without cutting through ink.
pub spec fn are_connected(ink: Set<Point>, a: Point, b: Point) -> Bool {
  every side: SpecSet<Point> {
    if is_clean_cut(ink, side) { side.has(a) == side.has(b) }
  }
}

pub spec fn keeps_connections(before: Set<Point>, after: Set<Point>) -> Bool {
  every a: Point {
    every b: Point {
      if before.has(a) and after.has(a) and before.has(b) and after.has(b) {
        are_connected(before, a, b) == are_connected(after, a, b)
      }
    }
  }
}

pub spec fn is_unbroken(path: [Point]) -> Bool {
  every at in 1..path.size { are_close(path[at - 1], path[at]) }
}

pub spec fn is_beside(path: [Point], pixel: Point) -> Bool {
  any member in path { are_close(member, pixel) }
}

// `path` is unbroken ink in `base`, and each pixel that `other` adds touches only such ink of
// `base` as already touches the path.
pub spec fn adds_only_along(base: Set<Point>, other: Set<Point>, path: [Point]) -> Bool {
  is_unbroken(path) and (every member in path { base.has(member) }) and every added: Point {
    every kept: Point {
      if other.has(added)
          and not base.has(added)
          and other.has(kept)
          and base.has(kept)
          and are_close(added, kept) {
        is_beside(path, kept)
      }
    }
  }
}

pub proof fn changes_no_connection(
  before: Set<Point>,
  after: Set<Point>,
  path: [Point],
  new_path: [Point],
) {
  require adds_only_along(before, after, path), adds_only_along(after, before, new_path)
  claim keeps_connections(before, after)

  prove every a: Point {
    every b: Point {
      if before.has(a) and after.has(a) and before.has(b) and after.has(b) {
        are_connected(before, a, b) == are_connected(after, a, b)
      }
    }
  } by {
    if are_connected(after, a, b) { connects_nothing_new(before, after, path, a, b) }

    // A break is a join, seen backward.
    if are_connected(before, a, b) { connects_nothing_new(after, before, new_path, a, b) }
  }
}

// With the old picture as `base` this says that nothing is joined, and with the new one, that
// nothing is broken.
proof fn connects_nothing_new(
  base: Set<Point>,
  other: Set<Point>,
  path: [Point],
  a: Point,
  b: Point,
) {
  require adds_only_along(base, other, path)
  require base.has(a) and other.has(a) and base.has(b) and other.has(b)
  require are_connected(other, a, b)
  claim are_connected(base, a, b)

  prove every side: SpecSet<Point> {
    if is_clean_cut(base, side) { side.has(a) == side.has(b) }
  } by {
    cut_carries_over(base, other, path, side)
  }
}

// Puts the pixels that `other` adds on the path's side of the cut.
spec fn carried(
  base: Set<Point>,
  other: Set<Point>,
  path: [Point],
  side: SpecSet<Point>,
) -> SpecSet<Point> {
  is_path_inside = path.size > 0 and side.has(path[0])
  SpecSet.of(other.keys())
    .filter(pixel => if base.has(pixel) { side.has(pixel) } else { is_path_inside })
}

proof fn cut_carries_over(
  base: Set<Point>,
  other: Set<Point>,
  path: [Point],
  side: SpecSet<Point>,
) {
  require adds_only_along(base, other, path), is_clean_cut(base, side)
  claim is_clean_cut(other, carried(base, other, path, side))

  prove every at in 0..path.size { side.has(path[at]) == side.has(path[0]) }
}

proof fn path_is_on_one_side(ink: Set<Point>, path: [Point], side: SpecSet<Point>, at: Int) {
  require is_unbroken(path), every member in path { ink.has(member) }
  require is_clean_cut(ink, side), 0 <= at < path.size
  claim side.has(path[at]) == side.has(path[0])

  if at > 0 { path_is_on_one_side(ink, path, side, at - 1) }
}

// The next two show that `are_connected` means what it should, and so isn't always true or false.
pub proof fn a_path_connects(ink: Set<Point>, path: [Point]) {
  require path.size > 0, is_unbroken(path), every member in path { ink.has(member) }
  claim are_connected(ink, path[0], path[path.size - 1])

  prove every side: SpecSet<Point> {
    if is_clean_cut(ink, side) { side.has(path[0]) == side.has(path[path.size - 1]) }
  } by {
    path_is_on_one_side(ink, path, side, path.size - 1)
  }
}

pub proof fn a_blank_column_separates(ink: Set<Point>, a: Point, b: Point, x: Int) {
  require ink.has(a), a.x < x < b.x, every pixel in ink { pixel.x != x }
  claim not are_connected(ink, a, b)

  prove is_clean_cut(ink, SpecSet.of(ink.keys()).filter(pixel => pixel.x < x))
}
