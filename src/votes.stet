// Chooses the color of a cell that ink has left.
import ./colors
import ./picture { Picture }
import ./point { Point }

// `ink` has to be that of the finished copy, since a later edit may cover a voter.
pub fn color_left(drawn: Picture, ink: Set<Point>, cell: Point) -> u8 {
  claim is_from_a_voter(drawn, ink, cell, result)

  voters =
    cell.sides().filter(side => drawn.has(side) and not drawn.ink.has(side) and not ink.has(side))
  votes = voters.map(voter => drawn.color(voter))

  // A tie goes to the first.
  votes.max_by(color => votes.count(vote => vote == color)) else colors.blank
}

// The color comes from across a side, so never from beyond a line. It's blank if none can.
pub spec fn is_from_a_voter(drawn: Picture, ink: Set<Point>, cell: Point, color: u8) -> Bool {
  (any other: Point {
    is_voter(drawn, ink, cell, other) and drawn.color(other) == color
  }) or (color == '.' and every other: Point { not is_voter(drawn, ink, cell, other) })
}

spec fn is_voter(drawn: Picture, ink: Set<Point>, cell: Point, other: Point) -> Bool {
  (cell.x - other.x).abs() + (cell.y - other.y).abs() == 1
    and drawn.has(other)
    and not drawn.ink.has(other)
    and not ink.has(other)
}
