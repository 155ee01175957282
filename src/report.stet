// The text that the command prints.
import ./picture { Picture }
import ./point { Point }
import ./roles { role }
import ./ruler { Line }
import ./runs { Run, step_sizes }
import ./strokes { Stroke }

const legend = "# stroke  E endpoint  J junction  % solid  @ locked"

pub fn report(drawn: Picture) -> Text {
  var text = with_rulers(marked_rows(drawn))
  text.add("\n{legend}\n")
  for index, stroke in strokes.follow_all(drawn.ink) {
    text.add(describe_stroke(index + 1, stroke))
  }

  text
}

fn marked_rows(drawn: Picture) -> List<Text> {
  var rows = List<Text>()
  for y, row in drawn.rows {
    rows.push(List.filled_by(row.size, x => mark(drawn, Point { x, y })).join(""))
  }

  rows
}

fn mark(drawn: Picture, pixel: Point) -> Str {
  if not drawn.ink.has(pixel) { return "." }
  if drawn.locked.has(pixel) { return "@" }

  match role(drawn.ink, pixel) {
    :dot | :middle => "#"
    :endpoint => "E"
    :junction(_) => "J"
    :solid => "%"
  }
}

fn describe_stroke(number: Int, stroke: Stroke) -> Text {
  first = stroke.pixels[0]
  last = stroke.pixels[stroke.pixels.size - 1]
  course = if first == last { "a loop from {first}" } else { "{first} to {last}" }
  size = if first == last { stroke.pixels.size - 1 } else { stroke.pixels.size }
  straight_runs = runs.split(stroke.pixels)
  count = straight_runs.size.with_noun("straight run", "straight runs")
  "\nStroke {number}: {course}, {size} pixels in {count}\n"
    + straight_runs.map(describe_run).join("")
}

fn describe_run(run: Run) -> Text {
  course = "{run.pixels[0]} to {run.pixels[run.pixels.size - 1]}"
  slope = "{run.line.rise}/{run.line.run}"
  "  {course}: slope {slope}, steps {steps(run.pixels)}, line {inequality(run.line)}\n"
}

fn steps(path: [Point]) -> Text { step_sizes(path).map(size => "{size}").join(" ") }

fn inequality(line: Line) -> Text {
  "{line.offset} <= {line.rise}x - {line.run}y < {line.offset + line.thickness()}"
}

// Numbers the rows, and the columns: every tenth in full, above the last digit of each.
fn with_rulers(rows: [Text]) -> Text {
  width = rows.map(row => row.size).max() else 0
  if width == 0 { return "" }

  margin = "{rows.size - 1}".size
  var tens = "", units = ""
  for x in 0..width by 10 { tens.add("{x}".pad_end(10)) }
  for x in 0..width { units.add_int(x % 10) }

  var text = ""
  if width > 10 { text.add(labeled("", margin, tens)) }
  text.add(labeled("", margin, units))
  for y, row in rows { text.add(labeled("{y}", margin, row)) }
  text
}

fn labeled(label: Str, margin: Int, row: Str) -> Text {
  line = "{label.pad_start(margin)} {row}"
  "{line.trim_end()}\n"
}
