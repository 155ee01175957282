import ./doctor { Settings, examine }
import ./figures { oriented, rectangle, true_line }
import ./outcomes { examined, is_one_run, moved_count }
import ./sketches { drawing, lock_at, sketch }

fn cleaned(rows: Str) -> Text {
  var chart = Chart(sketch(rows))
  for stroke in strokes.follow_all(chart.canvas.ink) { _ = treat(edit chart, stroke, 3) }
  drawing(chart.canvas.ink.keys())
}

test cleaned {
  "....#/####.####"                          => "/#########"
  "###..###/...##"                           => "########"
  "#/#/.#/#/#"                               => "#/#/#/#/#"
  "..#/##.##/#...#/#...#/#####"              => "/#####/#...#/#...#/#####"
  "######.#/......#.####/............######" => "######/......######/............######"
}

test "a roof, an arch, a zigzag and a wide rise are left alone" {
  rows = each(
    "....#/..##.##/##.....##",
    "..###/##...##",
    ".#.#.#/#.#.#.#",
    "......####/######....######",
  )
  expect cleaned(rows) == rows
}

test "a true line with one pixel sticking out is straightened by moving one" {
  way = each(0..8)
  for run in 4..=14 {
    for rise in [1, 2] {
      line = true_line(rise, run, 0, 40).map(pixel => pixel.plus(Point { x: 0, y: 1 }))
      for at in 4..36 {
        if line[at - 1].y != line[at + 1].y { continue }
        for lift in [-1, 1] {
          var drawn = copy line
          drawn[at].y += lift
          chart = examined(drawing(oriented(drawn, way)))
          expect moved_count(chart) == 1 and is_one_run(chart.canvas.ink)
        }
      }
    }
  }
}

// Returns a line that takes a step down, a step back up, and a step down again.
fn side_by_side(sizes: [Int; 4]) -> List<Point> {
  var pixels = List<Point>()
  for at, size in sizes { pixels.extend(rectangle(pixels.size, at % 2, size, 1)) }
  pixels
}

test "where either of two bumps would straighten a line, the smaller safe one is flattened" {
  (way, first, second) = (each(0..8), each(1..=4), each(1..=4))
  settings = Settings { max_pixels: 4 }
  for tail in 1..=9 {
    drawn = oriented(side_by_side([9, first, second, tail]), way)
    chart = examine(sketch(drawing(drawn)), settings)

    // Too near the stroke's end, neither is a bump.
    if chart.findings.is_empty() and second + tail <= first and tail <= second { continue }
    expect moved_count(chart) == min(first, second) and is_one_run(chart.canvas.ink)

    if tail < 9 { continue }
    held = if first < second { drawn[9] } else { drawn[9 + first] }
    locked = examine(sketch(drawing(drawn), [lock_at(held.x, held.y)]), settings)
    expect moved_count(locked) == max(first, second) and is_one_run(locked.canvas.ink)
  }
}
