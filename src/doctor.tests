import random
import ./figures { ellipse, hatching, oriented, stair }
import ./outcomes { cleaned_steps, examined, verdicts }
import ./ruler { is_straight }
import ./sketches { drawing, lock_at, sketch, sprite }

test cleaned_steps {
  "2 2 3 1 2 2 2 1 3 2 2"   => "2 2 2 2 2 2 2 2 2 2 2"
  "2 3 2 3 2 3"             => "2 3 2 3 2 3"
  "3 3 3 2 2 2"             => "3 3 3 2 2 2"
  "5 3 4 2 1 1 2v 4v 3v 5v" => "5 4 3 2 1 1 2v 3v 4v 5v"
}

test "an S curve, a bevel, and a true line that runs into a curve are left alone" {
  drawn = each("3 2 1 2 3", "4 1 1 4", "2 3 2 3 2 3 2 1 1 1")
  expect examined(drawing(stair(drawn))).findings.is_empty()
}

test "a jolt is evened out even where no small edit makes the whole stair straight" {
  expect cleaned_steps("2 3 2 3 2 3 2 3 2 2 3 1 2 2 2 2 2 2 2")
    == "2 3 2 3 2 3 2 3 2 2 2 2 2 2 2 2 2 2 2"
}

test "a flaw whose edits are all refused is reported, and left as it is" {
  for (rows, expected) in [
    ("@@/..@@@/.....@/......@@/........@@", "wobble locked"),
    ("##/..###/.....#/...#..##/...#....##", "wobble joins"),
  ] {
    chart = examine(sketch(rows), Settings { max_pixels: 1 })
    expect verdicts(chart) == expected
    expect chart.canvas.ink == sketch(rows).ink
  }
}

test "a rejected edit is listed once, though it would have closed two seams" {
  drawn = drawing(stair("3 2 4 1 3 2 1"))
  expect verdicts(examined(drawn)) == "wobble made"
  expect verdicts(examined(drawn.replace("#", "@"))) == "wobble locked"
}

test "if the best edit is refused, the next best is made" {
  chart = examined("##/..##@/.....#/......##/........##")
  expect verdicts(chart) == "wobble made"
  expect chart.canvas.ink.has(Point { x: 4, y: 1 })
  expect is_straight(strokes.follow_all(chart.canvas.ink)[0].pixels)
}

test "a locked blank isn't covered, and the next best edit is made" {
  chart = examine(sketch("##/..###/.....#/......##/........##", [lock_at(4, 2)]), Settings {})
  expect verdicts(chart) == "wobble made"
  expect not chart.canvas.ink.has(Point { x: 4, y: 2 })
  expect is_straight(strokes.follow_all(chart.canvas.ink)[0].pixels)
}

test "a reason about the ink comes before a locked cell" {
  for (rows, expected) in [
    ("##/..###/.....#/......##/........##", "wobble covers_lock"),
    ("##/..##@/.....#/......##/........##", "wobble locked"),
    ("##/..###/.....#/...#..##/...#....##", "wobble joins"),
  ] {
    expect verdicts(examine(sketch(rows, [lock_at(4, 2)]), Settings { max_pixels: 1 })) == expected
  }
}

test "a highlight isn't covered, and the next best edit is made" {
  drawn = sprite("kk/..kkk/....wk/......kk/........kk")
  expect verdicts(examine(drawn, Settings { max_pixels: 1 })) == "wobble spoils_paint"

  chart = examine(drawn, Settings {})
  expect verdicts(chart) == "wobble made" and not chart.canvas.ink.has(Point { x: 4, y: 2 })
}

test "the paint is the last reason to be given" {
  for (rows, expected) in [
    ("kk/..kkk/....wk/......kk/........kk", "wobble covers_lock"),
    ("kk/..kk@/....wk/......kk/........kk", "wobble locked"),
  ] {
    expect verdicts(examine(sprite(rows, [lock_at(4, 2)]), Settings { max_pixels: 1 })) == expected
  }
}

test "a bump can't be flattened onto the whole of a highlight" {
  expect verdicts(examine(sprite("kkkkkwwkkkkk/.....kk"), Settings {})) == "wobble spoils_paint"
  expect verdicts(examine(sprite("......w/kkkkkwwkkkkk/.....kk"), Settings {})) == "wobble made"
}

// The steps 1 1 1 3 3v 1 1 1 become a diagonal, which passes on the other side of the g at (5,4).
const knee = """
  kaaaaaaaaa
  gkaaaaaaaa
  ggkaaaaaaa
  gggkkkaaaa
  ggggggkaaa
  ggggggkaaa
  ggggggkaaa
  gggggggkaa
  ggggggggka
  gggggggggk
  """

test "a line doesn't jump over a cell that would show on its other side" {
  rows = each(knee, knee.replace("a", "."), knee.replace("g", "."))
  expect verdicts(examine(sprite(rows), Settings { max_pixels: 4 })) == "wobble spoils_paint"
}

test "a line may jump over a cell that's the color of its other side" {
  rows = each(knee.replace("a", "g"), knee.replace("a", ".").replace("g", "."))
  expect verdicts(examine(sprite(rows), Settings { max_pixels: 4 })) == "wobble made"
}

test "a stroke that ends on a solid area still ends on the same pixel of it" {
  chart = examined("..##/..##/...#/.##./#.../#...")
  expect chart.canvas.ink == sketch("..##/..##/...#/..#/.#/#").ink
  expect strokes.follow_all(chart.canvas.ink)[0].pixels[0] == Point { x: 3, y: 1 }
}

test "evening out the steps doesn't make a doubled corner" {
  rows = each(
    "#/.##/...#/...#/...@/...#/....#/....@/.....##@/........#/.........##/...........#",
    drawing(stair("3 2 4 3v 4v 1 1 1")),
  )
  chart = examine(sketch(rows), Settings { max_pixels: 1 })
  expect chart.findings.all(finding => finding.flaw is not :doubled_corner)
}

test "hatching is mended in good time, though each stroke has to wait for the one below" {
  chart = examined(drawing(hatching("2 2 4 1 1 2 2 2", 3000)))
  expect chart.canvas.ink == Set.of(hatching("2 2 2 2 2 2 2 2", 3000))
}

test "strokes that wait for one another are mended in good time, whichever way they lie" {
  way = each(0..8)
  (drawn, mended) = (hatching("2 2 4 1 1 2 2 2", 1500), hatching("2 2 2 2 2 2 2 2", 1500))
  chart = examined(drawing(oriented(drawn, way)))
  expect chart.canvas.ink == Set.of(oriented(mended, way))
}

// Strokes are visited in the reading order of their tops, so here that isn't from side to side.
test "upright strokes that wait for one another are mended in good time, however ragged" {
  way = each(4..8)

  // In the second, two wobbles wait for the strokes on opposite sides.
  steps = each("2 2 2 2 4 1 1 2 2 2 2 2", "2 2 2 2 4 1 1 2 2 2 2 2 2 1 1 4 2 2 2 2")
  var rng = random.new(way), drawn = List<Point>()
  for y in 0..1500 {
    whole = stair(steps).map(pixel => pixel.plus(Point { x: 0, y: 3 * y }))
    drawn.extend(whole[rng.below(4)..whole.size - rng.below(4)])
  }

  cleaned = strokes.follow_all(examined(drawing(oriented(drawn, way))).canvas.ink)
  expect cleaned.size == 1500 and cleaned.all(stroke => is_straight(stroke.pixels))
}

test "a symmetric outline stays symmetric" {
  (half_width, half_height, is_heavy) = each((25, 25, false), (26, 16, false), (20, 10, true))
  chart = examined(drawing(ellipse(half_width, half_height, is_heavy)))
  ink = chart.canvas.ink
  expect chart.edit_count > 0
  expect ink.all(pixel => ink.has(Point { x: 2 * half_width - pixel.x, y: pixel.y }))
  expect ink.all(pixel => ink.has(Point { x: pixel.x, y: 2 * half_height - pixel.y }))
}
