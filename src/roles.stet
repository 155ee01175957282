// What part each ink pixel plays, judging by the ink around it.
import ./point { Point }

pub type Role =
  | dot
  | endpoint
  | middle  // of a stroke, and the only kind of pixel that an edit may move
  | junction(arms: Int)
  | solid  // in a filled square of four, so it isn't part of a thin stroke

// Returns the pixels that a pen could go on to from this one. It doesn't cut across a corner that
// it could go around, or every doubled corner would look like a junction.
pub fn links(ink: Set<Point>, pixel: Point) -> List<Point> {
  pixel.neighbors().filter(other => ink.has(other) and not cuts_corner(ink, pixel, other))
}

fn cuts_corner(ink: Set<Point>, a: Point, b: Point) -> Bool {
  a.x != b.x
    and a.y != b.y
    and (ink.has(Point { x: a.x, y: b.y }) or ink.has(Point { x: b.x, y: a.y }))
}

fn is_solid(ink: Set<Point>, pixel: Point) -> Bool {
  pixel.neighbors().any(other => {
    other.x != pixel.x
      and other.y != pixel.y
      and ink.has(other)
      and ink.has(Point { x: pixel.x, y: other.y })
      and ink.has(Point { x: other.x, y: pixel.y })
  })
}

pub fn role(ink: Set<Point>, pixel: Point) -> Role {
  if is_solid(ink, pixel) { return :solid }

  arms = links(ink, pixel).size
  match arms {
    0 => :dot
    1 => :endpoint
    2 => :middle
    else => :junction(arms)
  }
}
