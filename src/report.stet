// The text that the command prints.
import ./picture { Picture }

pub fn report(picture: Picture) -> Text { with_rulers(picture.rows) }

// Numbers the rows, and the columns: every tenth in full, above the last digit of each.
fn with_rulers(rows: [Text]) -> Text {
  width = rows.map(row => row.size).max() else 0
  if width == 0 { return "" }

  margin = "{rows.size - 1}".size
  var tens = "", units = ""
  for x in 0..width by 10 { tens.add("{x}".pad_end(10)) }
  for x in 0..width { units.add_int(x % 10) }

  var text = ""
  if width > 10 { text.add(labeled("", margin, tens)) }
  text.add(labeled("", margin, units))
  for y, row in rows { text.add(labeled("{y}", margin, row)) }
  text
}

fn labeled(label: Str, margin: Int, row: Str) -> Text {
  line = "{label.pad_start(margin)} {row}"
  "{line.trim_end()}\n"
}
