// What it means for two pixels to be on one stroke, and why an edit that passes the canvas's local
// checks changes that for no two pixels. Only proofs use this module.
//
// connection.stet asks whether any ink at all connects two pixels. That says little about a sprite
// that's all one piece, so here a pen stops at every endpoint, junction and solid pixel.
import ./point { Point }
import ./roles {
  agree_around, has_same_links, has_same_roles, is_ink_link, is_middle, roles_are_local,
}

// A pen that starts on `start` can go on from this pixel.
spec fn is_open(ink: Set<Point>, start: Point, pixel: Point) -> Bool {
  ink.has(pixel) and (pixel == start or is_middle(ink, pixel))
}

// A pen that starts on `start` can't get out of `area`.
pub spec fn holds_pen(ink: Set<Point>, start: Point, area: SpecSet<Point>) -> Bool {
  area.has(start) and every a: Point {
    every b: Point {
      if area.has(a) and is_open(ink, start, a) and is_ink_link(ink, a, b) { area.has(b) }
    }
  }
}

// One stroke has both pixels, either of which may be an end of it.
pub spec fn share_a_stroke(ink: Set<Point>, a: Point, b: Point) -> Bool {
  every area: SpecSet<Point> {
    if holds_pen(ink, a, area) { area.has(b) }
  }
}

pub spec fn keeps_strokes(before: Set<Point>, after: Set<Point>) -> Bool {
  every a: Point {
    every b: Point {
      if before.has(a) and after.has(a) and before.has(b) and after.has(b) {
        share_a_stroke(before, a, b) == share_a_stroke(after, a, b)
      }
    }
  }
}

// The path is a piece of one stroke.
pub spec fn is_route(ink: Set<Point>, path: [Point]) -> Bool {
  (every member in path { ink.has(member) })
    and (every at in 1..path.size { is_ink_link(ink, path[at - 1], path[at]) })
    and (every at in 1..path.size - 1 { is_middle(ink, path[at]) })
}

pub proof fn routes_are_local(one: Set<Point>, other: Set<Point>, path: [Point]) {
  require is_route(one, path), every member in path { agree_around(one, other, member) }
  claim is_route(other, path)

  prove every member in path {
    has_same_links(one, other, member) and is_middle(one, member) == is_middle(other, member)
  } by {
    roles_are_local(one, other, member)
  }
}

// Each pixel of `base` that's off the path is in `other` too, with the same links. Each that's on
// it has either gone or is on the other path.
pub spec fn changes_only_along(
  base: Set<Point>,
  other: Set<Point>,
  path: [Point],
  other_path: [Point],
) -> Bool {
  every pixel in base {
    if path.has(pixel) {
      not other.has(pixel) or other_path.has(pixel)
    } else {
      other.has(pixel) and has_same_links(base, other, pixel)
    }
  }
}

pub proof fn changes_no_stroke(
  before: Set<Point>,
  after: Set<Point>,
  path: [Point],
  new_path: [Point],
) {
  require has_same_roles(before, after), is_route(before, path), is_route(after, new_path)
  require changes_only_along(before, after, path, new_path)
  require changes_only_along(after, before, new_path, path)
  claim keeps_strokes(before, after)

  prove every a: Point {
    every b: Point {
      if before.has(a) and after.has(a) and before.has(b) and after.has(b) {
        share_a_stroke(before, a, b) == share_a_stroke(after, a, b)
      }
    }
  } by {
    if share_a_stroke(before, a, b) { breaks_no_stroke(before, after, path, new_path, a, b) }

    // A join is a break, seen backward.
    if share_a_stroke(after, a, b) { breaks_no_stroke(after, before, new_path, path, a, b) }
  }
}

proof fn breaks_no_stroke(
  base: Set<Point>,
  other: Set<Point>,
  path: [Point],
  other_path: [Point],
  a: Point,
  b: Point,
) {
  require has_same_roles(base, other), is_route(other, other_path)
  require changes_only_along(base, other, path, other_path)
  require base.has(a) and other.has(a) and base.has(b) and other.has(b)
  require share_a_stroke(base, a, b)
  claim share_a_stroke(other, a, b)

  prove every area: SpecSet<Point> {
    if holds_pen(other, a, area) { area.has(b) }
  } by {
    // If the pen can get going on one path, it covers all of it, and so the other path stands in.
    if other_path.find_where(pixel => area.has(pixel) and is_open(other, a, pixel)) is some(at) {
      pen_covers_route(other, other_path, a, area, at)
      spec carried = area.intersection(SpecSet.of(other.keys())).union(SpecSet.of(path))
      prove holds_pen(base, a, carried)
      prove carried.has(b)
    } else {
      spec carried = area.intersection(SpecSet.of(other.keys()))
      prove holds_pen(base, a, carried)
      prove carried.has(b)
    }
  }
}

proof fn pen_covers_route(
  ink: Set<Point>,
  path: [Point],
  start: Point,
  area: SpecSet<Point>,
  from: Int,
) {
  require is_route(ink, path), holds_pen(ink, start, area)
  require 0 <= from < path.size, area.has(path[from]), is_open(ink, start, path[from])
  claim every pixel in path { area.has(pixel) }

  prove every at in 0..path.size { area.has(path[at]) } by {
    pen_reaches(ink, path, start, area, from, at)
  }
}

proof fn pen_reaches(
  ink: Set<Point>,
  path: [Point],
  start: Point,
  area: SpecSet<Point>,
  from: Int,
  to: Int,
) {
  require is_route(ink, path), holds_pen(ink, start, area)
  require 0 <= from < path.size, area.has(path[from]), is_open(ink, start, path[from])
  require 0 <= to < path.size
  decreases max(to - from, from - to)
  claim area.has(path[to])

  if to != from {
    spec nearer = if to > from { to - 1 } else { to + 1 }
    pen_reaches(ink, path, start, area, from, nearer)
  }
}

// The next two show that `share_a_stroke` means what it should, and so isn't always true or false.
pub proof fn a_route_is_one_stroke(ink: Set<Point>, path: [Point]) {
  require path.size > 0, is_route(ink, path)
  claim share_a_stroke(ink, path[0], path[path.size - 1])

  prove every area: SpecSet<Point> {
    if holds_pen(ink, path[0], area) { area.has(path[path.size - 1]) }
  }
}

// A stroke that has been followed to both of its ends has no other pixel, whatever it meets there.
pub proof fn a_stroke_stops_at_its_ends(
  ink: Set<Point>,
  path: [Point],
  start: Point,
  other: Point,
) {
  require path.size >= 3, is_route(ink, path), path[1..path.size - 1].has(start)
  require not is_middle(ink, path[0]), not is_middle(ink, path[path.size - 1])
  require every at in 1..path.size - 1 {
    every next: Point {
      if is_ink_link(ink, path[at], next) { next == path[at - 1] or next == path[at + 1] }
    }
  }

  require not path.has(other)
  claim not share_a_stroke(ink, start, other)

  prove holds_pen(ink, start, SpecSet.of(path))
}
