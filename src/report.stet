// The text that the command prints.
import ./canvas { Canvas }
import ./chart { Chart, Finding }
import ./colors
import ./edits { Change }
import ./picture { Picture }
import ./point { Point }
import ./roles { role }
import ./ruler { Line }
import ./runs { Run, step_sizes }
import ./strokes { Stroke }
import ./votes

const legend = """
  # stroke   E endpoint   J junction   % solid   @ locked
  - take this pixel away   + put one here   ! its edit was rejected
  """

pub fn report(chart: Chart) -> Text {
  var text = with_rulers(marked_rows(chart))
  text.add("\n{legend}\n")
  if chart.canvas.drawn.inks is not none { text.add(": paint\n") }
  for index, stroke in strokes.follow_all(chart.canvas.drawn.ink) {
    text.add(describe_stroke(index + 1, stroke))
  }

  if not chart.findings.is_empty() { text.add("\n") }
  for finding in chart.findings { text.add(describe_finding(chart.canvas, finding)) }
  text.add("\n{summary(chart)}\n")
  text
}

fn marked_rows(chart: Chart) -> List<Text> {
  drawn = chart.canvas.drawn
  var rows = drawn.rows.map(row => row.bytes.map(symbol => if symbol is '.' | ' ' {
    u8('.')
  } else {
    u8(':')
  }))

  for pixel in drawn.ink { put_mark(edit rows, pixel, mark(drawn, pixel)) }
  for finding in chart.findings.filter(each => each.refusal is not none) {
    // It may name a pixel that only a skipped edit would have put there.
    for pixel in finding.proposal.erased() {
      if drawn.ink.has(pixel) { put_mark(edit rows, pixel, '!') }
    }
  }

  for pixel in drawn.ink.difference(chart.canvas.ink) { put_mark(edit rows, pixel, '-') }
  for pixel in chart.canvas.ink.difference(drawn.ink) { put_mark(edit rows, pixel, '+') }
  rows.map(row => row.utf8_lossy())
}

// A pixel can move past the end of a short row.
fn put_mark(edit rows: List<List<u8>>, pixel: Point, symbol: u8) {
  rows[pixel.y].grow_to(pixel.x + 1, '.')
  rows[pixel.y][pixel.x] = symbol
}

fn mark(drawn: Picture, pixel: Point) -> u8 {
  if drawn.is_locked(pixel) { return '@' }

  match role(drawn.ink, pixel) {
    :dot | :middle => '#'
    :endpoint => 'E'
    :junction(_) => 'J'
    :solid => '%'
  }
}

fn describe_finding(canvas: Canvas, finding: Finding) -> Text {
  proposal = finding.proposal
  detail = match finding.flaw {
    :doubled_corner => ""
    :wobble | :reversal => {
      ": steps {steps(downward(proposal.path))} -> {steps(downward(proposal.new_path()))}"
    }
  }

  heading = "{finding.flaw.title} at {proposal.changes[0].from}{detail}\n"
  changes = proposal.changes
  if finding.refusal is some(refusal) {
    return "{heading}  rejected, as {refusal.reason}: {changes.map(describe_change).join(", ")}\n"
  }

  heading + changes.map(each => "  {describe_change(each)}{leaving(canvas, each.from)}\n").join("")
}

// An edit may have been found from either end, but it's always shown in reading order.
fn downward(path: [Point]) -> List<Point> {
  (first, last) = (path[0], path[path.size - 1])
  if (first.y, first.x) <= (last.y, last.x) { path } else { path.reversed() }
}

fn describe_change(change: Change) -> Text {
  if change.to is some(to) { "move {change.from} to {to}" } else { "erase {change.from}" }
}

fn leaving(canvas: Canvas, cell: Point) -> Text {
  if canvas.drawn.inks is none { return "" }

  color = votes.color_left(canvas.drawn, canvas.ink, cell)
  if color == colors.blank { ", leaving blank" } else { ", leaving {Char(color)}" }
}

fn summary(chart: Chart) -> Text {
  if chart.findings.is_empty() { return "No edits to suggest." }

  made = chart.findings.filter(finding => finding.refusal is none)
  changes = made.flat_map(finding => finding.proposal.changes)
  moved = changes.count(change => change.to is not none)
  "{made.size.with_noun("edit", "edits")} suggested, {chart.findings.size - made.size} rejected. "
    + "{moved.with_noun("pixel", "pixels")} to move, {changes.size - moved} to erase."
}

fn describe_stroke(number: Int, stroke: Stroke) -> Text {
  first = stroke.pixels[0]
  last = stroke.pixels[stroke.pixels.size - 1]
  course = if first == last { "a loop from {first}" } else { "{first} to {last}" }
  size = if first == last { stroke.pixels.size - 1 } else { stroke.pixels.size }
  straight_runs = runs.split(stroke.pixels)
  count = straight_runs.size.with_noun("straight run", "straight runs")
  "\nStroke {number}: {course}, {size} pixels in {count}\n"
    + straight_runs.map(describe_run).join("")
}

fn describe_run(run: Run) -> Text {
  course = "{run.pixels[0]} to {run.pixels[run.pixels.size - 1]}"
  slope = "{run.line.rise}/{run.line.run}"
  "  {course}: slope {slope}, steps {steps(run.pixels)}, line {inequality(run.line)}\n"
}

fn steps(path: [Point]) -> Text { step_sizes(path).map(size => "{size}").join(" ") }

fn inequality(line: Line) -> Text {
  "{line.offset} <= {line.rise}x - {line.run}y < {line.offset + line.thickness()}"
}

// Numbers the rows, and the columns: every tenth in full, above the last digit of each.
fn with_rulers(rows: [Text]) -> Text {
  width = rows.map(row => row.size).max() else 0
  if width == 0 { return "" }

  margin = "{rows.size - 1}".size
  var tens = "", units = ""
  for x in 0..width by 10 { tens.add("{x}".pad_end(10)) }
  for x in 0..width { units.add_int(x % 10) }

  var text = ""
  if width > 10 { text.add(labeled("", margin, tens)) }
  text.add(labeled("", margin, units))
  for y, row in rows { text.add(labeled("{y}", margin, row)) }
  text
}

fn labeled(label: Str, margin: Int, row: Str) -> Text {
  line = "{label.pad_start(margin)} {row}"
  "{line.trim_end()}\n"
}
