import ./point { Point }
import ./ruler { is_straight }
import ./sketches { drawing, sketch, stair, steps_of, true_line }

fn examined(rows: Str) -> Chart { examine(sketch(rows), Settings {}) }

fn verdicts(chart: Chart) -> Text {
  chart.findings.map(each => "{each.flaw.name} {each.refusal?.name else "made"}").join(", ")
}

fn cleaned_steps(drawn: Str) -> Text {
  chart = examined(drawing(stair(drawn)))
  steps_of(strokes.follow_all(chart.canvas.ink)[0].pixels)
}

test cleaned_steps {
  "2 2 3 1 2 2 2 1 3 2 2"   => "2 2 2 2 2 2 2 2 2 2 2"
  "2 3 2 3 2 3"             => "2 3 2 3 2 3"
  "3 3 3 2 2 2"             => "3 3 3 2 2 2"
  "5 3 4 2 1 1 2v 4v 3v 5v" => "5 4 3 2 1 1 2v 3v 4v 5v"
}

test "an S curve, a bevel, and a true line that runs into a curve are left alone" {
  drawn = each("3 2 1 2 3", "4 1 1 4", "2 3 2 3 2 3 2 1 1 1")
  expect examined(drawing(stair(drawn))).findings.is_empty()
}

test "a jolt is evened out even where no small edit makes the whole stair straight" {
  expect cleaned_steps("2 3 2 3 2 3 2 3 2 2 3 1 2 2 2 2 2 2 2")
    == "2 3 2 3 2 3 2 3 2 2 2 2 2 2 2 2 2 2 2"
}

test "a flaw whose edits are all refused is reported, and left as it is" {
  for (rows, expected) in [
    ("@@/..@@@/.....@/......@@/........@@", "wobble locked"),
    ("##/..###/.....#/...#..##/...#....##", "wobble joins"),
  ] {
    chart = examine(sketch(rows), Settings { max_pixels: 1 })
    expect verdicts(chart) == expected
    expect chart.canvas.ink == sketch(rows).ink
  }
}

test "if the best edit is refused, the next best is made" {
  chart = examined("##/..##@/.....#/......##/........##")
  expect verdicts(chart) == "wobble made"
  expect chart.canvas.ink.has(Point { x: 4, y: 1 })
  expect is_straight(strokes.follow_all(chart.canvas.ink)[0].pixels)
}

test "a stroke that ends on a solid area still ends on the same pixel of it" {
  chart = examined("..##/..##/...#/.##./#.../#...")
  expect chart.canvas.ink == sketch("..##/..##/...#/..#/.#/#").ink
  expect strokes.follow_all(chart.canvas.ink)[0].pixels[0] == Point { x: 3, y: 1 }
}

// Turns and mirrors a path that starts at (0,0), in one of the eight ways.
fn oriented(path: [Point], way: Int) -> List<Point> {
  far = path[path.size - 1]
  path.map(pixel => {
    x = if way & 1 == 0 { pixel.x } else { far.x - pixel.x }
    y = if way & 2 == 0 { pixel.y } else { far.y - pixel.y }
    if way & 4 == 0 { Point { x, y } } else { Point { x: y, y: x } }
  })
}

test "a true line is left alone" (a: u8, b: u8, phase: u8, size: u8, way: u8) {
  run = Int(max(a, b)) + 1
  line = true_line(Int(min(a, b)), run, Int(phase) % run, 2 + Int(size) % 60)
  expect examined(drawing(oriented(line, Int(way)))).findings.is_empty()
}

// Returns the edge of a filled ellipse. A heavy one has every corner doubled.
fn ellipse(half_width: Int, half_height: Int, is_heavy: Bool) -> List<Point> {
  (a, b) = (2 * half_width + 1, 2 * half_height + 1)
  var filled = Set<Point>()
  for y in -half_height..=half_height {
    for x in -half_width..=half_width {
      if (2 * x * b).pow(2) + (2 * y * a).pow(2) <= (a * b).pow(2) {
        filled.add(Point { x: x + half_width, y: y + half_height })
      }
    }
  }

  filled.keys().filter(pixel => pixel.neighbors().any(other => {
    not filled.has(other) and (is_heavy or not other.minus(pixel).is_diagonal())
  }))
}

test "a symmetric outline stays symmetric" {
  (half_width, half_height, is_heavy) = each((25, 25, false), (26, 16, false), (20, 10, true))
  chart = examined(drawing(ellipse(half_width, half_height, is_heavy)))
  ink = chart.canvas.ink
  expect chart.edit_count > 0
  expect ink.all(pixel => ink.has(Point { x: 2 * half_width - pixel.x, y: pixel.y }))
  expect ink.all(pixel => ink.has(Point { x: pixel.x, y: 2 * half_height - pixel.y }))
}
