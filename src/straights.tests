import ./figures { Aim, each_small_aim, line_at_center, oriented, rectangle, stair, true_line }
import ./outcomes { edits_made, examined, only_erases }
import ./sketches { doodle, drawing, sketch }

test "a true line is left alone" (a: u8, b: u8, phase: u8, size: u8, way: u8) {
  run = Int(max(a, b)) + 1
  line = true_line(Int(min(a, b)), run, Int(phase) % run, 2 + Int(size) % 60)
  expect examined(drawing(oriented(line, Int(way)))).findings.is_empty()
}

test "a true line that ends on a solid area is left alone" {
  way = u8(each(0..8))
  each_small_aim(way, aim => {
    for cell in rectangle(30, 30, 3, 3) {
      drawn = line_at_center(aim, 14, 0) + rectangle(cell.x, cell.y, 3, 3)
      expect examined(drawing(drawn)).findings.is_empty()
    }
  })
}

test "a true line that ends on a row or a column, or crosses one, is left alone" {
  way = u8(each(0..8))
  each_small_aim(way, aim => {
    for wall in [rectangle(12, 32, 41, 1), rectangle(32, 12, 1, 41)] {
      for line in [line_at_center(aim, 14, 0), line_at_center(aim, 29, 14)] {
        expect examined(drawing(line + wall)).findings.is_empty()
      }
    }
  })
}

test "a true line that stops beside a solid area keeps its steps" (aim: Aim, side: u8) {
  line = line_at_center(aim, 20, 0)
  cell = rectangle(29, 29, 5, 5)[Int(side) % 25]
  expect only_erases(examined(drawing(line + rectangle(cell.x, cell.y, 3, 3))))
}

// Where they meet they can make a doubled corner, which is a flaw however it came about.
test "a shallow true line and a steep one that meet both keep their steps" {
  way = u8(each(0..4))
  each_small_aim(way, shallow => {
    if 2 * shallow.a > shallow.b + 1 { return }
    for (a, b, phase) in [(1, 1, 0), (1, 2, 1), (2, 4, 0), (2, 4, 3), (3, 6, 5)] {
      steep = line_at_center(Aim { a, b, phase, way: 4 }, 29, 14)
      for line in [line_at_center(shallow, 14, 0), line_at_center(shallow, 29, 14)] {
        expect only_erases(examined(drawing(line + steep)))
      }
    }
  })
}

test "a true line isn't bent toward the pixel that its stroke ends on" {
  rows =
    each("......#/......#/......#/....###/...#..#/.##...#/#.....#", "##/.###/.#/.#", "##/.##/.##")
  expect examined(rows).findings.is_empty()
}

test "a wobble is still treated in a stroke that ends at a junction or a solid area" {
  for ending in [rectangle(12, 3, 1, 5), rectangle(12, 5, 2, 2)] {
    chart = examined(drawing(stair("2 2 3 1 2 2") + ending))
    expect chart.canvas.ink == Set.of(stair("2 2 2 2 2 2") + ending)
  }
}

test "a true line is left alone while the strokes beside it are edited" {
  var edit_count = 0
  for seed in 0..40 {
    line = line_at_center(Aim { a: seed % 5, b: 4, phase: seed % 3, way: u8(seed) }, 30, 15)

    // These come as near as they can without touching: a shaky copy of the line, and some doodles.
    across = if seed & 4 == 0 { Point { x: 0, y: 1 } } else { Point { x: 1, y: 0 } }
    shaky = List.filled_by(line.size, at => {
      gap = if at % 7 == seed % 7 { 4 } else { 3 }
      line[at].plus(Point { x: gap * across.x, y: gap * across.y })
    })

    others = shaky + sketch(doodle(seed, 48, 3)).ink.keys()
    chart =
      examined(drawing(line + others.filter(other => not line.any(own => own.touches(other)))))
    expect chart.findings.all(
      finding => not finding.proposal.erased().any(pixel => line.has(pixel))
    )
    expect chart.canvas.ink.filter(pixel => line.any(own => own.touches(pixel))) == Set.of(line)
    edit_count += edits_made(chart)
  }

  expect edit_count >= 40
}
