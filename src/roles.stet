// What part each ink pixel plays, judging by the ink around it.
import ./point { Point, are_close }

pub type Role =
  | dot
  | endpoint
  | middle  // of a stroke, and the only kind of pixel that an edit may move
  | junction(arms: Int)
  | solid  // in a filled square of four, so it isn't part of a thin stroke

// Returns the pixels that a pen could go on to from this one. It doesn't cut across a corner that
// it could go around, or every doubled corner would look like a junction.
pub fn links(ink: Set<Point>, pixel: Point) -> List<Point> {
  claim every other: Point { result.has(other) == is_ink_link(ink, pixel, other) }
  claim every i in 0..result.size {
    every j in 0..i { result[i] != result[j] }
  }

  claim result.size == link_count(ink, pixel) by { counts_the_links(ink, pixel, result) }

  pixel.neighbors().filter(other => ink.has(other) and not cuts_corner(ink, pixel, other))
}

fn cuts_corner(ink: Set<Point>, a: Point, b: Point) -> Bool {
  a.x != b.x
    and a.y != b.y
    and (ink.has(Point { x: a.x, y: b.y }) or ink.has(Point { x: b.x, y: a.y }))
}

fn is_solid(ink: Set<Point>, pixel: Point) -> Bool {
  claim result == is_in_square(ink, pixel)

  pixel.neighbors().any(other => {
    other.x != pixel.x
      and other.y != pixel.y
      and ink.has(other)
      and ink.has(Point { x: pixel.x, y: other.y })
      and ink.has(Point { x: other.x, y: pixel.y })
  })
}

pub fn role(ink: Set<Point>, pixel: Point) -> Role {
  claim if result is :middle { not is_endpoint(ink, pixel) and not is_junction(ink, pixel) }
  claim (result is :solid) == is_in_square(ink, pixel)
  claim (result is :middle) == (not is_in_square(ink, pixel) and link_count(ink, pixel) == 2)

  if is_solid(ink, pixel) { return :solid }

  arms = links(ink, pixel).size
  match arms {
    0 => :dot
    1 => :endpoint
    2 => :middle
    else => :junction(arms)
  }
}

// Two pixels are linked if they share a side, or share a corner with no ink beside them both.
pub spec fn is_ink_link(ink: Set<Point>, a: Point, b: Point) -> Bool {
  is_beside = a.x == b.x or a.y == b.y
  has_detour = ink.has(Point { x: a.x, y: b.y }) or ink.has(Point { x: b.x, y: a.y })
  ink.has(b) and a != b and are_close(a, b) and (is_beside or not has_detour)
}

pub spec fn link_count(ink: Set<Point>, pixel: Point) -> Int {
  opaque

  all_linked(ink, pixel).size
}

spec fn all_linked(ink: Set<Point>, pixel: Point) -> [Point] {
  claim result.all_distinct(other => other)
  claim every other: Point { result.has(other) == is_ink_link(ink, pixel, other) }

  ink.keys().filter(other => is_ink_link(ink, pixel, other))
}

// With three other pixels it fills a square, so it's part of a solid area.
pub spec fn is_in_square(ink: Set<Point>, pixel: Point) -> Bool {
  opaque

  any far: Point {
    are_close(pixel, far)
      and far.x != pixel.x
      and far.y != pixel.y
      and ink.has(far)
      and ink.has(Point { x: pixel.x, y: far.y })
      and ink.has(Point { x: far.x, y: pixel.y })
  }
}

// A thin stroke passes through it.
pub spec fn is_middle(ink: Set<Point>, pixel: Point) -> Bool {
  not is_in_square(ink, pixel) and link_count(ink, pixel) == 2
}

// It has at most one link.
pub spec fn is_endpoint(ink: Set<Point>, pixel: Point) -> Bool {
  every a: Point {
    every b: Point {
      if is_ink_link(ink, pixel, a) and is_ink_link(ink, pixel, b) { a == b }
    }
  }
}

// It has at least three links.
pub spec fn is_junction(ink: Set<Point>, pixel: Point) -> Bool {
  any a: Point {
    any b: Point {
      any c: Point {
        is_ink_link(ink, pixel, a)
          and is_ink_link(ink, pixel, b)
          and is_ink_link(ink, pixel, c)
          and a != b
          and b != c
          and a != c
      }
    }
  }
}

// Only the middles of strokes come and go, and a pixel that stays has as many links as before, and
// is solid just if it was.
pub spec fn has_same_roles(before: Set<Point>, after: Set<Point>) -> Bool {
  every pixel: Point { has_same_role(before, after, pixel) }
}

pub spec fn has_same_role(before: Set<Point>, after: Set<Point>, pixel: Point) -> Bool {
  if not before.has(pixel) { return not after.has(pixel) or is_middle(after, pixel) }
  if not after.has(pixel) { return is_middle(before, pixel) }

  link_count(before, pixel) == link_count(after, pixel)
    and is_in_square(before, pixel) == is_in_square(after, pixel)
}

// The two pictures are the same at the pixel and all around it.
pub spec fn agree_around(one: Set<Point>, other: Set<Point>, pixel: Point) -> Bool {
  every cell: Point {
    if are_close(pixel, cell) { one.has(cell) == other.has(cell) }
  }
}

pub spec fn has_same_links(one: Set<Point>, other: Set<Point>, pixel: Point) -> Bool {
  every cell: Point {
    is_ink_link(one, pixel, cell) == is_ink_link(other, pixel, cell)
  }
}

// This is why an edit can be judged on the ink nearby.
pub proof fn roles_are_local(one: Set<Point>, other: Set<Point>, pixel: Point) {
  require agree_around(one, other, pixel)
  claim has_same_links(one, other, pixel)
  claim link_count(one, pixel) == link_count(other, pixel)
  claim is_in_square(one, pixel) == is_in_square(other, pixel)

  counts_the_links(one, pixel, all_linked(other, pixel))
}

pub proof fn links_decide_ends_and_junctions(ink: Set<Point>, pixel: Point) {
  claim is_endpoint(ink, pixel) == (link_count(ink, pixel) <= 1)
  claim is_junction(ink, pixel) == (link_count(ink, pixel) >= 3)

  spec found = all_linked(ink, pixel)
  prove if found.size >= 3 {
    found[0] != found[2] and found[1] != found[2] and is_junction(ink, pixel)
  }
}

proof fn counts_the_links(ink: Set<Point>, pixel: Point, found: [Point]) {
  require found.all_distinct(other => other)
  require every other: Point { found.has(other) == is_ink_link(ink, pixel, other) }
  claim found.size == link_count(ink, pixel)

  pigeonhole(found, other => other, all_linked(ink, pixel))
  pigeonhole(all_linked(ink, pixel), other => other, found)
}
