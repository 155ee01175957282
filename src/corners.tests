import ./figures { true_line }
import ./sketches { drawing, sketch }

fn treated(rows: Str) -> Chart {
  var chart = Chart(sketch(rows))
  for stroke in strokes.follow_all(chart.canvas.ink) { treat(edit chart, stroke, false, 3) }
  chart
}

fn cleaned(rows: Str) -> Text { drawing(treated(rows).canvas.ink.keys()) }

test cleaned {
  "###/..###"                   => "##/..###"
  "##@/..###"                   => "###/...##"
  "##/.##/..##/...#"            => "#/.#/..#/...#"
  "####/#..#/#..#/####"         => "####/#..#/#..#/####"
  "###/..####/.....#/.....#"    => "##/..####/.....#/.....#"
  "#.#/.#/.###"                 => "#.#/.#/..##"
  ".###/##.##/#...#/##.##/.###" => ".###/#...#/#...#/#...#/.###"
}

test "a tall step among doubled corners isn't taken for the corner of a box" {
  expect cleaned("###/..#/..##/...#/...#") == "##/..#/..#/...#/...#"
}

test "each side is chosen to leave the steps even" {
  expect cleaned("###/...####/......###/........####/............###")
    == "###/...###/......###/.........###/............###"
}

test "a corner that can't go is reported" {
  expect treated("##@/..@##").findings.map(each => each.refusal) == [:locked, :locked]
}

test "a true line with every corner doubled comes out straight" (a: u8, b: u8, phase: u8) {
  run = Int(max(a, b)) + 1
  line = true_line(Int(min(a, b)), run, Int(phase) % run, 50)
  doubled = line + line[1..].map(pixel => Point { x: pixel.x - 1, y: pixel.y })
  after = strokes.follow_all(treated(drawing(doubled)).canvas.ink)
  expect after.size == 1 and is_straight(after[0].pixels)
}
