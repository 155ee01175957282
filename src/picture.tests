test "ink, locked ink and both kinds of blank" {
  picture = parse("#. @\r\n\n #")
  expect picture.ink.keys() == [Point { x: 0, y: 0 }, Point { x: 3, y: 0 }, Point { x: 1, y: 2 }]
  expect picture.locked.keys() == [Point { x: 3, y: 0 }]
  expect picture.rows == ["#. @", "", " #"]
}

test "an empty file is an empty picture" { expect parse("").ink.is_empty() }

test "any other character is refused, with its place" {
  expect parse("##\n.#x") fails BadPixel { line: 2, column: 3, found: 'x', has_colors: false }
  expect parse("#\t#") fails BadPixel { line: 1, column: 2, found: '\t', has_colors: false }
  expect parse(".é") fails BadPixel { line: 1, column: 2, found: 'é', has_colors: false }
}

test "a byte order mark is allowed only at the start, and a carriage return only before a newline" {
  expect parse("\u{feff}.#").ink.keys() == [Point { x: 1, y: 0 }]
  expect parse("\u{feff}\u{feff}#") fails BadPixel { line: 1, column: 1, .. }
  expect parse("#\n\u{feff}#") fails BadPixel { line: 2, column: 1, .. }
  expect parse("#\r") fails BadPixel { line: 1, column: 2, found: '\r', has_colors: false }
  expect parse("#\r\r\n") fails BadPixel { line: 1, column: 2, found: '\r', has_colors: false }
}

test "the named colors and @ are ink, and every other color is paint" {
  picture = parse("k#. \r\n~@b", "kbz")
  expect picture.ink.keys() == [Point { x: 0, y: 0 }, Point { x: 1, y: 1 }, Point { x: 2, y: 1 }]
  expect picture.locked.keys() == [Point { x: 1, y: 1 }]

  cells = List.filled_by(8, at => Point { x: at % 4, y: at / 4 })
  expect cells.map(cell => picture.color(cell)) == "k#..~@b.".bytes
  expect cells.filter(cell => picture.is_paint(cell))
    == [Point { x: 1, y: 0 }, Point { x: 0, y: 1 }]
}

test "a color has to be visible ASCII" {
  found: Char = each('\t', '\r', '\u{7f}', 'é')
  expect parse("kg\ng{found}g", "k") fails BadPixel { line: 2, column: 2, has_colors: true, .. }
}

fn copy_with(source: Str, ink: Set<Point>) -> Text {
  drawn = parse(source)
  var cells = Map<Point, u8>()
  for pixel in drawn.ink.difference(ink) { cells[pixel] = '.' }
  for pixel in ink.difference(drawn.ink) { cells[pixel] = '#' }
  rewrite(source, cells).into_text() else panic("the copy isn't valid text")
}

fn rewritten(source: Str, wanted: Str) -> Text { copy_with(source, parse(wanted).ink) }

test rewritten {
  "##.\n..@\n", "#\n.##"       => "#..\n.#@\n"
  "##\r\n  #\r\n", "#\n.##"    => "# \r\n ##\r\n"
  "..#\r\n#", "\n#.#"          => "...\r\n#.#"
  "#\r\n.#", "..#\n.#"         => "..#\r\n.#"
  "\u{feff}...#....", "...#"   => "\u{feff}...#...."
  "\u{feff}##...", "##"        => "\u{feff}##..."
  "\u{feff}#\r\n.#", "..#\n.#" => "\u{feff}..#\r\n.#"
}

table Symbol      | text: Str {
  ink             | "#"
  locked          | "@"
  dot             | "."
  space           | " "
  newline         | "\n"
  windows_newline | "\r\n"
}

// These are all the texts that `parse` accepts.
fn image(has_mark: Bool, symbols: [Symbol]) -> Text {
  (if has_mark { "\u{feff}" } else { "" }) + symbols.map(symbol => symbol.text).join("")
}

test "with no edits, the copy is the same byte for byte" (has_mark: Bool, symbols: List<Symbol>) {
  source = image(has_mark, symbols)
  expect rewritten(source, source) == source
}

test "the copy reads back as the ink that it was given" (
  has_mark: Bool,
  symbols: List<Symbol>,
  flips: List<(u8, u8)>,
) {
  source = image(has_mark, symbols)
  drawn = parse(source)
  var ink = copy drawn.ink
  for (x, y) in flips {
    if drawn.rows.is_empty() { break }
    pixel = Point { x: Int(x) % 8, y: Int(y) % drawn.rows.size }
    if not drawn.locked.has(pixel) and not ink.swap_remove(pixel) { ink.add(pixel) }
  }

  cleaned = copy_with(source, ink)
  expect parse(cleaned).ink == ink and parse(cleaned).locked == drawn.locked
  expect cleaned.starts_with("\u{feff}") == has_mark
  expect cleaned.count("\r\n") == source.count("\r\n") and cleaned.count("\n") == source.count("\n")
}
