import ./sketches { drawing, sketch }
import ./strokes

fn cleaned(rows: Str) -> Text {
  var chart = Chart(sketch(rows))
  for stroke in strokes.follow_all(chart.canvas.ink) { treat(edit chart, stroke, 3) }
  drawing(chart.canvas.ink.keys())
}

test cleaned {
  "....#/####.####"                          => "/#########"
  "###..###/...##"                           => "########"
  "#/#/.#/#/#"                               => "#/#/#/#/#"
  "..#/##.##/#...#/#...#/#####"              => "/#####/#...#/#...#/#####"
  "######.#/......#.####/............######" => "######/......######/............######"
}

test "a roof, an arch, a zigzag and a wide rise are left alone" {
  rows = each(
    "....#/..##.##/##.....##",
    "..###/##...##",
    ".#.#.#/#.#.#.#",
    "......####/######....######",
  )
  expect cleaned(rows) == rows
}
