// The text image: one line for each row, and one character for each pixel.
import ./colors { Inks }
import ./format {
  color_at, color_in_row, is_image, is_ink_color, is_row, joined_rows_split, lines_are_trimmed,
  raw_lines, shows_ink, unmarked,
}
import ./locks { Lock }
import ./point { Point }

// Some editors begin a file with this. It isn't a pixel, and `lines` leaves it out.
const byte_order_mark = "\u{feff}"

pub type Picture {
  pub readonly inks: Inks?,
  pub readonly ink: Set<Point>,     // in reading order
  pub readonly locked: Set<Point>,  // the ink that was written as @
  pub readonly locks: List<Lock>,
  pub readonly rows: List<Text>,  // as they were written, so they may differ in length
  pub readonly width: Int,        // of the longest row
}

pub fn Picture.has(self, cell: Point) -> Bool { 0 <= cell.x < @width and 0 <= cell.y < @rows.size }

pub fn Picture.is_locked(self, cell: Point) -> Bool {
  @locked.has(cell) or @locks.any(lock => lock.has(cell))
}

// Short rows end in blanks, and so does the picture.
pub fn Picture.color(self, cell: Point) -> u8 {
  if @rows.get(cell.y) is some(row) and row.get(cell.x) is some(symbol) and symbol != ' ' {
    symbol
  } else {
    colors.blank
  }
}

pub fn Picture.is_paint(self, cell: Point) -> Bool {
  @color(cell) != colors.blank and not @ink.has(cell)
}

// Lines and columns count from 1, as they do in a text editor.
pub data BadPixel { line: Int, column: Int, found: Char, has_colors: Bool = false }

pub fn parse(source: Str, inks: Inks? = none, locks: [Lock] = []) -> Picture {
  claim succeeds == is_image(source, inks is not none)
  claim if succeeds { result.inks == inks and result.locks == locks }
  claim if succeeds {
    every pixel: Point {
      result.color(pixel) == color_at(source, pixel)
        and result.ink.has(pixel) == shows_ink(source, pixel, inks)
        and result.is_paint(pixel) == (color_at(source, pixel) != '.' and not result.ink.has(pixel))
        and result.locked.has(pixel) == (color_at(source, pixel) == '@')
    }
  }

  proof lines_are_trimmed(source)
  var ink = Set<Point>(), locked = Set<Point>(), rows = List<Text>()
  for y, row in source.lines() {
    invariant every pixel: Point {
      ink.has(pixel) == (pixel.y < y and shows_ink(source, pixel, inks))
        and locked.has(pixel) == (pixel.y < y and color_at(source, pixel) == '@')
    }

    parse_row(row, y, inks, edit ink, edit locked)
    rows.push(row)
  }

  Picture { inks, ink, locked, locks, rows, width: rows.map(row => row.size).max() else 0 }
}

fn parse_row(row: Str, y: Int, inks: Inks?, edit ink: Set<Point>, edit locked: Set<Point>) {
  claim succeeds == is_row(row, true, inks is not none)
  claim if succeeds {
    every pixel: Point {
      color = color_in_row(row, pixel.x)
      ink.has(pixel) == ((old ink).has(pixel) or (pixel.y == y and is_ink_color(color, inks)))
        and locked.has(pixel) == ((old locked).has(pixel) or (pixel.y == y and color == '@'))
    }
  }

  // Every pixel is one byte, so up to the first mistake, bytes count columns.
  for x, symbol in row.bytes {
    if not colors.is_allowed(symbol, inks) {
      found = row[x..].char_list()[0]
      fail BadPixel { line: y + 1, column: x + 1, found, has_colors: inks is not none }
    }

    if colors.is_ink(symbol, inks) { ink.add(Point { x, y }) }
    if symbol == '@' { locked.add(Point { x, y }) }
  }
}

pub BadPixel is Shown {
  fn text(self) -> Text {
    is_visible = @found is '!'..='~'
    shown = if is_visible { "'{@found}'" } else { "U+{Int(@found).hex(4).upper_ascii()}" }
    hint = if @has_colors {
      "use a visible ASCII character for a color, and . or a space for blank"
    } else {
      "use # for ink, @ for locked ink, and . or a space for blank, or --ink for colors"
    }

    "line {@line}, column {@column}: {shown} isn't a pixel ({hint})"
  }
}

// Returns the text that `source` was, with these colors in these cells. Every other byte stays as
// it was, so that a diff of the two files shows only the edits. The cells have to be within the
// picture's rows.
pub fn rewrite(source: Str, cells: Map<Point, u8>) -> List<u8> {
  spec is_sound = is_image(source, true) and every _, color in cells { '!' <= color <= '~' }
  claim if is_sound { is_image(result, true) and is_utf8(result) }
  claim if is_sound {
    every cell: Point {
      color_at(result, cell) == (cells.get(cell) else color_at(source, cell))
    }
  }

  blank: u8 = if source.has('.') { '.' } else { ' ' }
  mark = if source.starts_with(byte_order_mark) { byte_order_mark } else { "" }
  lines = source[mark.size..].split('\n').list()
  prove lines == raw_lines(source)
  columns = columns_by_row(cells, lines.size)
  var rows = List<List<u8>>()
  for y, line in lines {
    invariant rows.size == y
    invariant every done in 0..y { is_rewritten(lines[done], columns[done], rows[done]) }

    rows.push(rewrite_row(line, columns[y], blank))
  }

  prove if is_sound {
    every y in 0..rows.size {
      every _, color in columns[y] { '!' <= color <= '~' }
    }
  } by {
    prove every y in 0..rows.size {
      every x: Int { columns[y].get(x) == cells.get(Point { x, y }) }
    }
  }

  body = rows.join("\n")
  written = concat([mark, body])
  prove if is_sound { raw_lines(written) == rows and is_utf8(written) } by {
    prove every y in 0..rows.size { is_row(rows[y], y == rows.size - 1, true) }
    joined_rows_split(rows)
    utf8_join(mark, body)
  }

  written
}

fn columns_by_row(cells: Map<Point, u8>, height: Size) -> List<Map<Int, u8>> {
  claim result.size == height
  claim every cell: Point {
    cells.get(cell) == if 0 <= cell.y < height { result[cell.y].get(cell.x) } else { none }
  }

  var columns = List.filled(height, Map<Int, u8>())
  for cell, color in cells {
    invariant every other: Point {
      (if _rest.has(other) { none } else { cells.get(other) })
        == if 0 <= other.y < height { columns[other.y].get(other.x) } else { none }
    }

    columns[cell.y][cell.x] = color
  }

  columns
}

// `row` has these colors in these columns, and those of `line` in the others.
spec fn is_rewritten(line: [u8], columns: Map<Int, u8>, row: [u8]) -> Bool {
  if not is_row(line, false, true) { return true }
  if not (every _, color in columns { '!' <= color <= '~' }) { return true }

  is_row(row, false, true)
    and (is_row(row, true, true) or not is_row(line, true, true))
    and every x: Int {
      color_in_row(row, x) == (columns.get(x) else color_in_row(line, x))
    }
}

fn rewrite_row(line: [u8], columns: Map<Int, u8>, blank: u8) -> List<u8> {
  require blank is '.' | ' '
  claim is_rewritten(line, columns, result)

  pixels = line.strip_suffix("\r") else line
  var row = copy pixels
  for x, color in columns {
    row.grow_to(x + 1, blank)
    row[x] = if color == colors.blank { blank } else { color }
  }

  if pixels.size < line.size { row.push('\r') }
  row
}
