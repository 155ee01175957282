// Tells the square corner of a box, which the artist meant, from a doubled corner.
import ./point { Point }
import ./roles { links, role }

// The corner of a box has two more pixels in a line on each side. So has a tall step in a curve
// that was drawn too heavily, but there the second of them is a doubled corner itself.
// This looks only at the drawing, so that it gives the same answer in every round.
pub fn is_square(drawn: Set<Point>, corner: Point) -> Bool {
  has_long_arms(drawn, corner) and links(drawn, corner).all(arm => {
    second = beyond(corner, arm)
    is_next_corner = role(drawn, arm) is :middle and is_drawn_corner(drawn, second)
    not is_next_corner or has_long_arms(drawn, second)
  })
}

fn is_drawn_corner(drawn: Set<Point>, pixel: Point) -> Bool {
  role(drawn, pixel) is :middle and links(drawn, pixel) is [one, other] and one.touches(other)
}

fn has_long_arms(drawn: Set<Point>, corner: Point) -> Bool {
  links(drawn, corner).all(arm => drawn.has(beyond(corner, arm)))
}

fn beyond(corner: Point, arm: Point) -> Point { arm.plus(arm.minus(corner)) }
