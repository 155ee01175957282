// Short ways to draw in a test.
import ./picture { Picture }
import ./point { Point }

// Reads a picture whose rows are separated by slashes or by line breaks.
pub fn sketch(rows: Str) -> Picture {
  picture.parse(rows.replace("/", "\n")) catch e { panic("{e}") }
}

// Six rows of six pixels, which are few enough for generated ink to run into itself.
pub fn scribble(rows: [u8; 6]) -> Picture {
  lines = rows.map(row => {
    List.filled_by(6, x => if (row >> x) & 1 == 1 { "#" } else { "." }).join("")
  })

  sketch(lines.join("\n"))
}

pub fn listed(pixels: [Point]) -> Text { pixels.map(pixel => "{pixel}").join("") }
