// What a text image means, byte by byte. The reader and the writer are both proved against this,
// and only proofs use it.
import ./colors { Inks }
import ./point { Point }

// Returns the text's lines, with any carriage returns, and without a byte order mark.
pub spec fn raw_lines(text: [u8]) -> List<List<u8>> { unmarked(text).parts('\n') }

pub spec fn unmarked(text: [u8]) -> [u8] {
  if text.starts_with("\u{feff}") { text[3..] } else { text }
}

pub spec fn is_pixel(symbol: u8, has_colors: Bool) -> Bool {
  if has_colors { return ' ' <= symbol <= '~' }

  symbol == '#' or symbol == '@' or symbol == '.' or symbol == ' '
}

// A line has only pixels, and then perhaps a carriage return, if a newline is to follow.
pub spec fn is_row(line: [u8], is_last: Bool, has_colors: Bool) -> Bool {
  every x in 0..line.size {
    is_pixel(line[x], has_colors) or (line[x] == '\r' and x == line.size - 1 and not is_last)
  }
}

pub spec fn is_image(text: [u8], has_colors: Bool) -> Bool {
  lines = raw_lines(text)
  every y in 0..lines.size { is_row(lines[y], y == lines.size - 1, has_colors) }
}

// A blank is a dot here, whether it's written as one, or as a space, or not at all.
pub spec fn color_in_row(line: [u8], x: Int) -> u8 {
  if 0 <= x < line.size and line[x] != ' ' and line[x] != '\r' { line[x] } else { '.' }
}

pub spec fn color_at(text: [u8], cell: Point) -> u8 {
  lines = raw_lines(text)
  if 0 <= cell.y < lines.size { color_in_row(lines[cell.y], cell.x) } else { '.' }
}

pub spec fn is_ink_color(color: u8, inks: Inks?) -> Bool {
  color == '@' or if inks is some(named) { named.bytes.has(color) } else { color == '#' }
}

pub spec fn shows_ink(text: [u8], pixel: Point, inks: Inks?) -> Bool {
  is_ink_color(color_at(text, pixel), inks)
}

// An image with one ink is a colored one that uses no other colors.
pub proof fn one_ink_shows(text: [u8]) {
  claim is_image(text, false)
    == (is_image(text, true) and every cell: Point { is_pixel(color_at(text, cell), false) })

  spec lines = raw_lines(text)
  prove every y in 0..lines.size {
    every x in 0..lines[y].size { color_at(text, Point { x, y }) == color_in_row(lines[y], x) }
  }
}

pub spec fn without_return(line: [u8]) -> [u8] {
  if line.size > 0 and line[line.size - 1] == '\r' { line[..line.size - 1] } else { line }
}

// `rows` is `lines` without the line endings, and without the last line if that's empty.
pub spec fn are_trimmed(lines: [List<u8>], rows: [List<u8>]) -> Bool {
  lines.size > 0
    and rows.size == (if lines[lines.size - 1].size == 0 { lines.size - 1 } else { lines.size })
    and every y in 0..rows.size {
      rows[y] == if y == lines.size - 1 { lines[y] } else { without_return(lines[y]) }
    }
}

proof fn line_list_is_trimmed(text: [u8]) {
  decreases text.size
  claim are_trimmed(text.parts('\n'), text.line_list())

  spec end = text.find_or_end('\n')
  if end < text.size { line_list_is_trimmed(text[end + 1..]) }
}

pub proof fn lines_are_trimmed(text: Str) {
  claim are_trimmed(raw_lines(text), text.lines())

  line_list_is_trimmed(unmarked(text))
}

pub proof fn joined_rows_split(rows: [List<u8>]) {
  require rows.size > 0,
    every y in 0..rows.size {
      every x in 0..rows[y].size { rows[y][x] < 128 and rows[y][x] != '\n' }
    }

  decreases rows.size
  claim rows.join("\n").parts('\n') == rows
  claim every byte in rows.join("\n") { byte < 128 }

  if rows.size > 1 { joined_rows_split(rows[..rows.size - 1]) }
}
