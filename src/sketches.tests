// Short ways to draw in a test.
import ./picture { Picture }
import ./point { Point }

// Reads a picture whose rows are separated by slashes or by line breaks.
pub fn sketch(rows: Str) -> Picture {
  picture.parse(rows.replace("/", "\n")) catch e { panic("{e}") }
}

// Six rows of six pixels, which are few enough for generated ink to run into itself.
pub fn scribble(rows: [u8; 6]) -> Picture {
  lines = rows.map(row => {
    List.filled_by(6, x => if (row >> x) & 1 == 1 { "#" } else { "." }).join("")
  })

  sketch(lines.join("\n"))
}

pub fn listed(pixels: [Point]) -> Text { pixels.map(pixel => "{pixel}").join("") }

// Returns the path that starts at `start` and makes these moves, where 0 is east, 1 is southeast,
// and so on around the compass.
pub fn walk(start: Point, moves: [Int]) -> List<Point> {
  var path: List<Point> = [start]
  for at, move in moves { path.push(path[at].neighbors()[move % 8]) }
  path
}

// Returns the pixels of the line y = (rise * x + phase) / run, rounded down.
pub fn true_line(rise: Int, run: Int, phase: Int, size: Int) -> List<Point> {
  List.filled_by(size, x => Point { x, y: (rise * x + phase) / run })
}
