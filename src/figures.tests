// Figures for tests to draw, each as a list of its pixels.
import random
import ./point { Point }
import ./stairs

// Returns the path that starts at `start` and makes these moves, where 0 is east, 1 is southeast,
// and so on around the compass.
pub fn walk(start: Point, moves: [Int]) -> List<Point> {
  var path: List<Point> = [start]
  for at, move in moves { path.push(path[at].neighbors()[move % 8]) }
  path
}

// Returns the pixels of the line y = (rise * x + phase) / run, rounded down.
pub fn true_line(rise: Int, run: Int, phase: Int, size: Int) -> List<Point> {
  List.filled_by(size, x => Point { x, y: (rise * x + phase) / run })
}

// Returns a stair that heads down and to the right. In "3 1 2v" it has a row of three pixels, a
// lone pixel, and a column of two.
pub fn stair(steps: Str) -> List<Point> {
  var moves = List<Int>()
  for step in steps.words() {
    size = step.trim_suffix("v").to_int() else panic("{step} isn't a step")
    moves.grow_by(size - 1, if step.ends_with("v") { 2 } else { 0 })
    moves.push(1)
  }

  walk(Point { x: 0, y: 0 }, moves[..moves.size - 1])
}

// A step's flatness. The range is small, so that generated stairs are often nearly even.
pub type Flatness = Int where -2 <= it <= 4

// Writes steps as `stair` reads them.
pub fn spelled(steps: [Int]) -> Text {
  steps.map(step => if step < 0 { "{1 - step}v" } else { "{1 + step}" }).join(" ")
}

// Returns a stair whose steps are rows and columns of up to four pixels, chosen at random.
pub fn rough_stair(edit rng: random.Rng, step_count: Int) -> List<Point> {
  stair(spelled(List.filled_by(step_count, _ => rng.below(7) - 3)))
}

pub fn steps_of(path: [Point]) -> Text { spelled(stairs.flatnesses(path)) }

// Returns copies of a stair, each three rows below the last.
pub fn hatching(steps: Str, count: Int) -> List<Point> {
  List
    .filled_by(count, at => 3 * at)
    .flat_map(y => { stair(steps).map(pixel => pixel.plus(Point { x: 0, y })) })
}

pub fn rectangle(left: Int, top: Int, width: Int, height: Int) -> List<Point> {
  List.filled_by(width * height, at => Point { x: left + at % width, y: top + at / width })
}

// Draws straight from each corner to the next, as a paint program's line tool does.
pub fn ruled(corners: [Point]) -> List<Point> {
  var pixels = List<Point>()
  for at in 1..corners.size {
    way = corners[at].minus(corners[at - 1])
    moves = max(way.x.abs(), way.y.abs())
    for done in 0..=moves {
      x = (2 * way.x * done + moves).floor_div(2 * moves)
      y = (2 * way.y * done + moves).floor_div(2 * moves)
      pixels.push(corners[at - 1].plus(Point { x, y }))
    }
  }

  pixels
}

// Returns the edge of a filled ellipse. A heavy one has every corner doubled.
pub fn ellipse(half_width: Int, half_height: Int, is_heavy: Bool) -> List<Point> {
  (a, b) = (2 * half_width + 1, 2 * half_height + 1)
  var filled = Set<Point>()
  for y in -half_height..=half_height {
    for x in -half_width..=half_width {
      if (2 * x * b).pow(2) + (2 * y * a).pow(2) <= (a * b).pow(2) {
        filled.add(Point { x: x + half_width, y: y + half_height })
      }
    }
  }

  filled.keys().filter(pixel => pixel.neighbors().any(other => {
    not filled.has(other) and (is_heavy or not other.minus(pixel).is_diagonal())
  }))
}

// Turns and mirrors a drawing within its picture, in one of the eight ways.
pub fn oriented(path: [Point], way: Int) -> List<Point> {
  far = Point { x: path.map(each => each.x).max() else 0, y: path.map(each => each.y).max() else 0 }
  path.map(pixel => {
    x = if way & 1 == 0 { pixel.x } else { far.x - pixel.x }
    y = if way & 2 == 0 { pixel.y } else { far.y - pixel.y }
    if way & 4 == 0 { Point { x, y } } else { Point { x: y, y: x } }
  })
}

pub type Term = Int where 0 <= it <= 11
pub data Aim { a: Term, b: Term, phase: Term, way: u8 }

pub const center = Point { x: 32, y: 32 }

// Returns a true line whose pixel number `at` is the center.
pub fn line_at_center(aim: Aim, size: Int, at: Int) -> List<Point> {
  run = max(aim.a, aim.b) + 1
  line = oriented(true_line(min(aim.a, aim.b), run, aim.phase % run, size), Int(aim.way))
  line.map(pixel => pixel.minus(line[at]).plus(center))
}

// Calls `check` on a line of each slope with terms up to 7, in each phase.
pub fn each_small_aim(way: u8, check: fn(Aim)) {
  for b in 0..7 {
    for a in 0..=b {
      for phase in 0..=b { check(Aim { a, b, phase, way }) }
    }
  }
}
