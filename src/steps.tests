import ./doctor { Settings, examine }
import ./figures { stair }
import ./outcomes { cleaned_steps, examined }
import ./sketches { drawing, sketch }

test cleaned_steps {
  "2 2 3 1 2 2 2 1 3 2 2"   => "2 2 2 2 2 2 2 2 2 2 2"
  "2 3 2 3 2 3"             => "2 3 2 3 2 3"
  "3 3 3 2 2 2"             => "3 3 3 2 2 2"
  "5 3 4 2 1 1 2v 4v 3v 5v" => "5 4 3 2 1 1 2v 3v 4v 5v"
}

test "an S curve, a bevel, and a true line that runs into a curve are left alone" {
  drawn = each("3 2 1 2 3", "4 1 1 4", "2 3 2 3 2 3 2 1 1 1")
  expect examined(drawing(stair(drawn))).findings.is_empty()
}

test "a jolt is evened out even where no small edit makes the whole stair straight" {
  expect cleaned_steps("2 3 2 3 2 3 2 3 2 2 3 1 2 2 2 2 2 2 2")
    == "2 3 2 3 2 3 2 3 2 2 2 2 2 2 2 2 2 2 2"
}

test "evening out the steps doesn't make a doubled corner" {
  rows = each(
    "#/.##/...#/...#/...@/...#/....#/....@/.....##@/........#/.........##/...........#",
    drawing(stair("3 2 4 3v 4v 1 1 1")),
  )
  chart = examine(sketch(rows), Settings { max_pixels: 1 })
  expect chart.findings.all(finding => finding.flaw is not :doubled_corner)
}
