// Short ways to draw in a test.
import random
import ./locks { Lock }
import ./picture { Picture }
import ./point { Point }

// Reads a picture whose rows are separated by slashes or by line breaks.
pub fn sketch(rows: Str, locks: [Lock] = []) -> Picture {
  picture.parse(rows.replace("/", "\n"), none, locks) catch e { panic("{e}") }
}

// Reads a colored picture in the same way. Its inks are k and b.
pub fn sprite(rows: Str, locks: [Lock] = []) -> Picture {
  picture.parse(rows.replace("/", "\n"), "kb", locks) catch e { panic("{e}") }
}

pub fn at(x: Int, y: Int) -> Point { Point { x, y } }

pub fn lock_at(x: Int, y: Int) -> Lock { Lock { corner: at(x, y), opposite: at(x, y) } }

// Six rows of six pixels, which are few enough for generated ink to run into itself.
pub fn scribble(rows: [u8; 6]) -> Picture {
  lines = rows.map(row => {
    List.filled_by(6, x => if (row >> x) & 1 == 1 { "#" } else { "." }).join("")
  })

  sketch(lines.join("\n"))
}

pub fn listed(pixels: [Point]) -> Text { pixels.map(pixel => "{pixel}").join("") }

// Draws the pixels as `sketch` reads them, with no blanks at the end of a row.
pub fn drawing(pixels: [Point]) -> Text {
  var rows = List<List<u8>>()
  for pixel in pixels {
    rows.grow_to(pixel.y + 1, [])
    rows[pixel.y].grow_to(pixel.x + 1, '.')
    rows[pixel.y][pixel.x] = '#'
  }

  rows.map(row => row.utf8_lossy()).join("/")
}

// Draws a few shaky pen strokes that cross one another, and locks some of their pixels. Then it
// drops solid blots on them.
pub fn doodle(seed: Int, size: Int, stroke_count: Int, blot_count: Int = 0) -> Text {
  var rng = random.new(seed), rows = List.filled(size, List.filled(size, u8('.')))
  for _ in 0..stroke_count {
    var pen = Point { x: rng.below(size), y: rng.below(size) }, heading = 8 + rng.below(8)
    for _ in 0..2 * size {
      if not (0 <= pen.x < size and 0 <= pen.y < size) { break }
      rows[pen.y][pen.x] = if rng.below(12) == 0 { '@' } else { '#' }
      if rng.below(12) == 0 { heading += 1 }
      shake = if rng.below(10) == 0 { rng.between(-1, 2) } else { rng.below(2) }
      pen = pen.neighbors()[(heading + shake) % 8]
    }
  }

  for _ in 0..blot_count {
    (left, top) = (rng.below(size - 2), rng.below(size - 2))
    (width, height) = (2 + rng.below(2), 2 + rng.below(2))
    for y in top..top + height {
      for x in left..left + width { rows[y][x] = '#' }
    }
  }

  rows.map(row => row.utf8_lossy()).join("\n")
}
