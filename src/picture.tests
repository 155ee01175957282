test "ink, locked ink and both kinds of blank" {
  picture = parse("#. @\r\n\n #")
  expect picture.ink.keys() == [Point { x: 0, y: 0 }, Point { x: 3, y: 0 }, Point { x: 1, y: 2 }]
  expect picture.locked.keys() == [Point { x: 3, y: 0 }]
  expect picture.rows == ["#. @", "", " #"]
}

test "an empty file is an empty picture" { expect parse("").ink.is_empty() }

test "any other character is refused, with its place" {
  expect parse("##\n.#x") fails BadPixel { line: 2, column: 3, found: 'x' }
  expect parse("#\t#") fails BadPixel { line: 1, column: 2, found: '\t' }
  expect parse(".é") fails BadPixel { line: 1, column: 2, found: 'é' }
}

fn rewritten(source: Str, wanted: Str) -> Text { rewrite(source, parse(wanted).ink).utf8_lossy() }

test rewritten {
  "##.\n..@\n", "#\n.##"    => "#..\n.#@\n"
  "##\r\n  #\r\n", "#\n.##" => "# \r\n ##\r\n"
  "..#\r\n#", "\n#.#"       => "...\r\n#.#"
  "#\r\n.#", "..#\n.#"      => "..#\r\n.#"
}

table Symbol      | text: Str {
  ink             | "#"
  locked          | "@"
  dot             | "."
  space           | " "
  newline         | "\n"
  windows_newline | "\r\n"
}

test "with no edits, the copy is the same byte for byte" (symbols: List<Symbol>) {
  source = symbols.map(symbol => symbol.text).join("")
  expect rewritten(source, source) == source
}
