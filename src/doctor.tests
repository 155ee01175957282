// The doctor's rounds over a whole picture. Each kind of flaw is tested beside its own module.
import random
import ./figures { ellipse, hatching, oriented, stair }
import ./outcomes { edits_made, examined }
import ./point { Point }
import ./ruler { is_straight }
import ./sketches { drawing, sketch }

test "a stroke that ends on a solid area still ends on the same pixel of it" {
  chart = examined("..##/..##/...#/.##./#.../#...")
  expect chart.canvas.ink == sketch("..##/..##/...#/..#/.#/#").ink
  expect strokes.follow_all(chart.canvas.ink)[0].pixels[0] == Point { x: 3, y: 1 }
}

test "hatching is mended in good time, though each stroke has to wait for the one below" {
  chart = examined(drawing(hatching("2 2 4 1 1 2 2 2", 3000)))
  expect chart.canvas.ink == Set.of(hatching("2 2 2 2 2 2 2 2", 3000))
}

test "strokes that wait for one another are mended in good time, whichever way they lie" {
  way = each(0..8)
  (drawn, mended) = (hatching("2 2 4 1 1 2 2 2", 1500), hatching("2 2 2 2 2 2 2 2", 1500))
  chart = examined(drawing(oriented(drawn, way)))
  expect chart.canvas.ink == Set.of(oriented(mended, way))
}

// Strokes are visited in the reading order of their tops, so here that isn't from side to side.
test "upright strokes that wait for one another are mended in good time, however ragged" {
  way = each(4..8)

  // In the second, two wobbles wait for the strokes on opposite sides.
  steps = each("2 2 2 2 4 1 1 2 2 2 2 2", "2 2 2 2 4 1 1 2 2 2 2 2 2 1 1 4 2 2 2 2")
  var rng = random.new(way), drawn = List<Point>()
  for y in 0..1500 {
    whole = stair(steps).map(pixel => pixel.plus(Point { x: 0, y: 3 * y }))
    drawn.extend(whole[rng.below(4)..whole.size - rng.below(4)])
  }

  cleaned = strokes.follow_all(examined(drawing(oriented(drawn, way))).canvas.ink)
  expect cleaned.size == 1500 and cleaned.all(stroke => is_straight(stroke.pixels))
}

test "a symmetric outline stays symmetric" {
  (half_width, half_height, is_heavy) = each((25, 25, false), (26, 16, false), (20, 10, true))
  chart = examined(drawing(ellipse(half_width, half_height, is_heavy)))
  ink = chart.canvas.ink
  expect edits_made(chart) > 0
  expect ink.all(pixel => ink.has(Point { x: 2 * half_width - pixel.x, y: pixel.y }))
  expect ink.all(pixel => ink.has(Point { x: pixel.x, y: 2 * half_height - pixel.y }))
}
