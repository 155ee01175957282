// Which edit is made when the canvas refuses the best one, and what's listed when it refuses all.
import ./doctor { Settings, examine }
import ./figures { stair }
import ./outcomes { examined, verdicts }
import ./ruler { is_straight }
import ./sketches { drawing, lock_at, sketch, sprite }
import ./strokes

test "if the best edit is refused, the next best is made" {
  chart = examined("##/..##@/.....#/......##/........##")
  expect verdicts(chart) == "wobble made"
  expect chart.canvas.ink.has(Point { x: 4, y: 1 })
  expect is_straight(strokes.follow_all(chart.canvas.ink)[0].pixels)
}

test "a locked blank isn't covered, and the next best edit is made" {
  chart = examine(sketch("##/..###/.....#/......##/........##", [lock_at(4, 2)]), Settings {})
  expect verdicts(chart) == "wobble made"
  expect not chart.canvas.ink.has(Point { x: 4, y: 2 })
  expect is_straight(strokes.follow_all(chart.canvas.ink)[0].pixels)
}

test "a flaw whose edits are all refused is reported, and left as it is" {
  for (rows, expected) in [
    ("@@/..@@@/.....@/......@@/........@@", "wobble locked"),
    ("##/..###/.....#/...#..##/...#....##", "wobble joins"),
  ] {
    chart = examine(sketch(rows), Settings { max_pixels: 1 })
    expect verdicts(chart) == expected
    expect chart.canvas.ink == sketch(rows).ink
  }
}

test "a rejected edit is listed once, though it would have closed two seams" {
  drawn = drawing(stair("3 2 4 1 3 2 1"))
  expect verdicts(examined(drawn)) == "wobble made"
  expect verdicts(examined(drawn.replace("#", "@"))) == "wobble locked"
}

test "a reason about the ink comes before a locked cell" {
  for (rows, expected) in [
    ("##/..###/.....#/......##/........##", "wobble covers_lock"),
    ("##/..##@/.....#/......##/........##", "wobble locked"),
    ("##/..###/.....#/...#..##/...#....##", "wobble joins"),
  ] {
    expect verdicts(examine(sketch(rows, [lock_at(4, 2)]), Settings { max_pixels: 1 })) == expected
  }
}

test "the paint is the last reason to be given" {
  for (rows, expected) in [
    ("kk/..kkk/....wk/......kk/........kk", "wobble covers_lock"),
    ("kk/..kk@/....wk/......kk/........kk", "wobble locked"),
  ] {
    expect verdicts(examine(sprite(rows, [lock_at(4, 2)]), Settings { max_pixels: 1 })) == expected
  }
}
