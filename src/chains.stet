// Finds the corners of a path, and gathers those that follow one another into chains.
import ./point { Point }

// `at` is the position of `pixel` in the path.
pub data Corner { at: Int, pixel: Point, is_clockwise: Bool }

// Corners that follow one another turn left and right by turns. Erasing either half cures them all.
pub type Chain = List<Corner> where it.size > 0

pub fn corners_of(path: [Point]) -> List<Corner> {
  var corners = List<Corner>()
  for at, pixel in path {
    if not is_corner(path, at) { continue }
    turn = pixel.minus(path[at - 1]).cross(path[at + 1].minus(pixel))
    corners.push(Corner { at, pixel, is_clockwise: turn > 0 })
  }

  corners
}

// The pixels on either side of a corner touch each other, so the stroke doesn't need it.
fn is_corner(path: [Point], at: Int) -> Bool {
  0 < at < path.size - 1 and path[at - 1].touches(path[at + 1])
}

pub fn chained(corners: [Corner]) -> List<Chain> {
  var chains = List<Chain>(), first = 0
  for index, corner in corners {
    if corners.get(index + 1)?.at == corner.at + 1 { continue }
    chains.push(corners[first..=index])
    first = index + 1
  }

  chains
}

// Returns the corners that turn one way. A lone corner is in both halves, since it has to go.
pub fn half(chain: Chain, is_clockwise: Bool) -> List<Point> {
  chain.filter(each => chain.size == 1 or each.is_clockwise == is_clockwise).map(each => each.pixel)
}

pub fn without(path: [Point], erased: Set<Point>) -> List<Point> {
  path.filter(pixel => not erased.has(pixel))
}
