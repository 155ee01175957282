// The text image: one line for each row, and one character for each pixel.
import ./point { Point }

// Some editors begin a file with this. It isn't a pixel, and `lines` leaves it out.
const byte_order_mark = "\u{feff}"

pub type Picture {
  pub readonly ink: Set<Point>,  // in reading order
  pub readonly locked: Set<Point>,
  pub readonly rows: List<Text>,  // as they were written, so they may differ in length
}

// Lines and columns count from 1, as they do in a text editor.
pub data BadPixel { line: Int, column: Int, found: Char }

pub fn parse(source: Str) -> Picture {
  var ink = Set<Point>(), locked = Set<Point>(), rows = List<Text>()
  for y, row in source.lines() {
    for x, symbol in row.char_list() {
      match symbol {
        '.' | ' ' => {}
        '#' | '@' => ink.add(Point { x, y })
        else => fail BadPixel { line: y + 1, column: x + 1, found: symbol }
      }

      if symbol == '@' { locked.add(Point { x, y }) }
    }

    rows.push(row)
  }

  Picture { ink, locked, rows }
}

pub BadPixel is Shown {
  fn text(self) -> Text {
    is_visible = @found is '!'..='~'
    shown = if is_visible { "'{@found}'" } else { "U+{Int(@found).hex(4).upper_ascii()}" }
    "line {@line}, column {@column}: {shown} isn't a pixel (use # for ink, @ for locked ink, "
      + "and . or a space for blank)"
  }
}

// Returns the text that `source` was, with `ink` in place of its own. Every other byte stays as it
// was, so that a diff of the two files shows only the edits. `ink` has to have the locked pixels,
// and to stay within the picture's rows.
pub fn rewrite(source: Str, ink: Set<Point>) -> List<u8> {
  blank: u8 = if source.has('.') { '.' } else { ' ' }
  mark = if source.starts_with(byte_order_mark) { byte_order_mark } else { "" }
  lines = source[mark.size..].split('\n').list()
  var rows = lines.map(line => copy line.trim_suffix("\r").bytes)
  for y, edit row in rows {
    for x, edit symbol in row {
      if symbol == '#' and not ink.has(Point { x, y }) { symbol = blank }
    }
  }

  for pixel in ink {
    edit row = rows[pixel.y]
    row.grow_to(pixel.x + 1, blank)
    if row[pixel.x] != '@' { row[pixel.x] = '#' }
  }

  for y, line in lines {
    if line.ends_with("\r") { rows[y].push('\r') }
  }

  concat([mark, rows.join("\n")])
}
