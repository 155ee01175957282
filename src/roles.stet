// What part each ink pixel plays, judging by the ink around it.
import ./point { Point, are_close }

pub type Role =
  | dot
  | endpoint
  | middle  // of a stroke, and the only kind of pixel that an edit may move
  | junction(arms: Int)
  | solid  // in a filled square of four, so it isn't part of a thin stroke

// Returns the pixels that a pen could go on to from this one. It doesn't cut across a corner that
// it could go around, or every doubled corner would look like a junction.
pub fn links(ink: Set<Point>, pixel: Point) -> List<Point> {
  claim every other: Point { result.has(other) == is_linked(ink, pixel, other) }
  claim every i in 0..result.size {
    every j in 0..i { result[i] != result[j] }
  }

  pixel.neighbors().filter(other => ink.has(other) and not cuts_corner(ink, pixel, other))
}

fn cuts_corner(ink: Set<Point>, a: Point, b: Point) -> Bool {
  a.x != b.x
    and a.y != b.y
    and (ink.has(Point { x: a.x, y: b.y }) or ink.has(Point { x: b.x, y: a.y }))
}

fn is_solid(ink: Set<Point>, pixel: Point) -> Bool {
  pixel.neighbors().any(other => {
    other.x != pixel.x
      and other.y != pixel.y
      and ink.has(other)
      and ink.has(Point { x: pixel.x, y: other.y })
      and ink.has(Point { x: other.x, y: pixel.y })
  })
}

pub fn role(ink: Set<Point>, pixel: Point) -> Role {
  claim if result is :middle { not is_endpoint(ink, pixel) and not is_junction(ink, pixel) }

  if is_solid(ink, pixel) { return :solid }

  arms = links(ink, pixel).size
  match arms {
    0 => :dot
    1 => :endpoint
    2 => :middle
    else => :junction(arms)
  }
}

// Two pixels are linked if they share a side, or share a corner with no ink beside them both.
pub spec fn is_linked(ink: Set<Point>, a: Point, b: Point) -> Bool {
  is_beside = a.x == b.x or a.y == b.y
  has_detour = ink.has(Point { x: a.x, y: b.y }) or ink.has(Point { x: b.x, y: a.y })
  ink.has(b) and a != b and are_close(a, b) and (is_beside or not has_detour)
}

// It has at most one link.
pub spec fn is_endpoint(ink: Set<Point>, pixel: Point) -> Bool {
  every a: Point {
    every b: Point {
      if is_linked(ink, pixel, a) and is_linked(ink, pixel, b) { a == b }
    }
  }
}

// It has at least three links.
pub spec fn is_junction(ink: Set<Point>, pixel: Point) -> Bool {
  any a: Point {
    any b: Point {
      any c: Point {
        is_linked(ink, pixel, a)
          and is_linked(ink, pixel, b)
          and is_linked(ink, pixel, c)
          and a != b
          and b != c
          and a != c
      }
    }
  }
}
