import random
import ./figures {
  each_small_aim, ellipse, hatching, line_at_center, oriented, rectangle, stair, true_line, walk,
}
import ./outcomes { cleaned_steps, examined, is_one_run, moved_count, only_erases, verdicts }
import ./ruler { is_straight }
import ./shapes { corner_pixels }
import ./sketches { drawing, lock_at, sketch, sprite }

test cleaned_steps {
  "2 2 3 1 2 2 2 1 3 2 2"   => "2 2 2 2 2 2 2 2 2 2 2"
  "2 3 2 3 2 3"             => "2 3 2 3 2 3"
  "3 3 3 2 2 2"             => "3 3 3 2 2 2"
  "5 3 4 2 1 1 2v 4v 3v 5v" => "5 4 3 2 1 1 2v 3v 4v 5v"
}

test "an S curve, a bevel, and a true line that runs into a curve are left alone" {
  drawn = each("3 2 1 2 3", "4 1 1 4", "2 3 2 3 2 3 2 1 1 1")
  expect examined(drawing(stair(drawn))).findings.is_empty()
}

test "a jolt is evened out even where no small edit makes the whole stair straight" {
  expect cleaned_steps("2 3 2 3 2 3 2 3 2 2 3 1 2 2 2 2 2 2 2")
    == "2 3 2 3 2 3 2 3 2 2 2 2 2 2 2 2 2 2 2"
}

test "a flaw whose edits are all refused is reported, and left as it is" {
  for (rows, expected) in [
    ("@@/..@@@/.....@/......@@/........@@", "wobble locked"),
    ("##/..###/.....#/...#..##/...#....##", "wobble joins"),
  ] {
    chart = examine(sketch(rows), Settings { max_pixels: 1 })
    expect verdicts(chart) == expected
    expect chart.canvas.ink == sketch(rows).ink
  }
}

test "a rejected edit is listed once, though it would have closed two seams" {
  drawn = drawing(stair("3 2 4 1 3 2 1"))
  expect verdicts(examined(drawn)) == "wobble made"
  expect verdicts(examined(drawn.replace("#", "@"))) == "wobble locked"
}

test "a locked doubled corner is still reported once the next one has been erased" {
  expect verdicts(examined("##@/..#/..##/...#/...#"))
    == "doubled_corner made, doubled_corner locked"
}

test "if the best edit is refused, the next best is made" {
  chart = examined("##/..##@/.....#/......##/........##")
  expect verdicts(chart) == "wobble made"
  expect chart.canvas.ink.has(Point { x: 4, y: 1 })
  expect is_straight(strokes.follow_all(chart.canvas.ink)[0].pixels)
}

test "a locked blank isn't covered, and the next best edit is made" {
  chart = examine(sketch("##/..###/.....#/......##/........##", [lock_at(4, 2)]), Settings {})
  expect verdicts(chart) == "wobble made"
  expect not chart.canvas.ink.has(Point { x: 4, y: 2 })
  expect is_straight(strokes.follow_all(chart.canvas.ink)[0].pixels)
}

test "a reason about the ink comes before a locked cell" {
  for (rows, expected) in [
    ("##/..###/.....#/......##/........##", "wobble covers_lock"),
    ("##/..##@/.....#/......##/........##", "wobble locked"),
    ("##/..###/.....#/...#..##/...#....##", "wobble joins"),
  ] {
    expect verdicts(examine(sketch(rows, [lock_at(4, 2)]), Settings { max_pixels: 1 })) == expected
  }
}

test "a highlight isn't covered, and the next best edit is made" {
  drawn = sprite("kk/..kkk/....wk/......kk/........kk")
  expect verdicts(examine(drawn, Settings { max_pixels: 1 })) == "wobble spoils_paint"

  chart = examine(drawn, Settings {})
  expect verdicts(chart) == "wobble made" and not chart.canvas.ink.has(Point { x: 4, y: 2 })
}

test "the paint is the last reason to be given" {
  for (rows, expected) in [
    ("kk/..kkk/....wk/......kk/........kk", "wobble covers_lock"),
    ("kk/..kk@/....wk/......kk/........kk", "wobble locked"),
  ] {
    expect verdicts(examine(sprite(rows, [lock_at(4, 2)]), Settings { max_pixels: 1 })) == expected
  }
}

test "a bump can't be flattened onto the whole of a highlight" {
  expect verdicts(examine(sprite("kkkkkwwkkkkk/.....kk"), Settings {})) == "wobble spoils_paint"
  expect verdicts(examine(sprite("......w/kkkkkwwkkkkk/.....kk"), Settings {})) == "wobble made"
}

// The steps 1 1 1 3 3v 1 1 1 become a diagonal, which passes on the other side of the g at (5,4).
const knee = """
  kaaaaaaaaa
  gkaaaaaaaa
  ggkaaaaaaa
  gggkkkaaaa
  ggggggkaaa
  ggggggkaaa
  ggggggkaaa
  gggggggkaa
  ggggggggka
  gggggggggk
  """

test "a line doesn't jump over a cell that would show on its other side" {
  rows = each(knee, knee.replace("a", "."), knee.replace("g", "."))
  expect verdicts(examine(sprite(rows), Settings { max_pixels: 4 })) == "wobble spoils_paint"
}

test "a line may jump over a cell that's the color of its other side" {
  rows = each(knee.replace("a", "g"), knee.replace("a", ".").replace("g", "."))
  expect verdicts(examine(sprite(rows), Settings { max_pixels: 4 })) == "wobble made"
}

test "a stroke that ends on a solid area still ends on the same pixel of it" {
  chart = examined("..##/..##/...#/.##./#.../#...")
  expect chart.canvas.ink == sketch("..##/..##/...#/..#/.#/#").ink
  expect strokes.follow_all(chart.canvas.ink)[0].pixels[0] == Point { x: 3, y: 1 }
}

test "evening out the steps doesn't make a doubled corner" {
  rows = each(
    "#/.##/...#/...#/...@/...#/....#/....@/.....##@/........#/.........##/...........#",
    drawing(stair("3 2 4 3v 4v 1 1 1")),
  )
  chart = examine(sketch(rows), Settings { max_pixels: 1 })
  expect chart.findings.all(finding => finding.flaw is not :doubled_corner)
}

test "hatching is mended in good time, though each stroke has to wait for the one below" {
  chart = examined(drawing(hatching("2 2 4 1 1 2 2 2", 3000)))
  expect chart.canvas.ink == Set.of(hatching("2 2 2 2 2 2 2 2", 3000))
}

test "strokes that wait for one another are mended in good time, whichever way they lie" {
  way = each(0..8)
  (drawn, mended) = (hatching("2 2 4 1 1 2 2 2", 1500), hatching("2 2 2 2 2 2 2 2", 1500))
  chart = examined(drawing(oriented(drawn, way)))
  expect chart.canvas.ink == Set.of(oriented(mended, way))
}

// Strokes are visited in the reading order of their tops, so here that isn't from side to side.
test "upright strokes that wait for one another are mended in good time, however ragged" {
  way = each(4..8)

  // In the second, two wobbles wait for the strokes on opposite sides.
  steps = each("2 2 2 2 4 1 1 2 2 2 2 2", "2 2 2 2 4 1 1 2 2 2 2 2 2 1 1 4 2 2 2 2")
  var rng = random.new(way), drawn = List<Point>()
  for y in 0..1500 {
    whole = stair(steps).map(pixel => pixel.plus(Point { x: 0, y: 3 * y }))
    drawn.extend(whole[rng.below(4)..whole.size - rng.below(4)])
  }

  cleaned = strokes.follow_all(examined(drawing(oriented(drawn, way))).canvas.ink)
  expect cleaned.size == 1500 and cleaned.all(stroke => is_straight(stroke.pixels))
}

test "a symmetric outline stays symmetric" {
  (half_width, half_height, is_heavy) = each((25, 25, false), (26, 16, false), (20, 10, true))
  chart = examined(drawing(ellipse(half_width, half_height, is_heavy)))
  ink = chart.canvas.ink
  expect chart.edit_count > 0
  expect ink.all(pixel => ink.has(Point { x: 2 * half_width - pixel.x, y: pixel.y }))
  expect ink.all(pixel => ink.has(Point { x: pixel.x, y: 2 * half_height - pixel.y }))
}

// Doubles about two in three of the line's corners, each on either side.
fn with_extra_corners(line: [Point], seed: Int) -> List<Point> {
  var rng = random.new(seed), pixels = copy line
  for at in 1..line.size {
    (before, after) = (line[at - 1], line[at])
    sides = [Point { x: before.x, y: after.y }, Point { x: after.x, y: before.y }]
    if sides.get(rng.below(3)) is some(extra) { pixels.push_unique(extra) }
  }

  pixels
}

test "a true line with extra corner pixels comes out straight, with nothing moved" {
  way = each(0..8)
  for seed in 0..300 {
    var rng = random.new(8 * seed + way)
    run = 1 + rng.below(40)
    line = true_line(rng.below(run + 1), run, rng.below(run), 3 + rng.below(100))
    drawn = with_extra_corners(line, seed)

    // Only a column of three can be the arm of a square corner.
    has_arm = drawn.any(pixel => drawn.has(Point { x: pixel.x, y: pixel.y + 2 }))
    chart =
      examine(sketch(drawing(oriented(drawn, way))), Settings { cuts_square_corners: has_arm })
    expect only_erases(chart) and is_one_run(chart.canvas.ink)
  }
}

// A square corner would be kept, and stand in the way of a straight line.
const all_corners = Settings { cuts_square_corners: true }

test "a true line with extra corner pixels keeps its steps where it meets other ink" {
  way = u8(each(0..8))
  var seed = 0
  each_small_aim(way, aim => {
    for other in [rectangle(12, 32, 41, 1), rectangle(32, 12, 1, 41), rectangle(31, 31, 3, 3)] {
      seed += 1
      drawn = with_extra_corners(line_at_center(aim, 29, 14), seed) + other
      expect only_erases(examine(sketch(drawing(drawn)), all_corners))
    }
  })
}

// Tries every choice of these pixels to erase.
fn can_be_straightened(path: [Point], erasable: [Point]) -> Bool {
  for choice in 0..1 << erasable.size {
    kept = path.filter(pixel => not (erasable.find(pixel) is some(at) and (choice >> at) & 1 == 1))
    is_unbroken = List.filled_by(kept.size - 1, at => kept[at].touches(kept[at + 1])).all(it => it)
    if is_unbroken and is_straight(kept) { return true }
  }

  false
}

test "if erasing some unlocked corners would leave one straight run, just that is done" {
  way = each(0, 3, 5, 6)
  for code in 0..3.pow(8) {
    path = oriented(walk(Point { x: 0, y: 0 }, List.filled_by(8, at => code / 3.pow(at) % 3)), way)
    corners = corner_pixels(Set.of(path)).keys()
    for locked in corners.map(corner => [corner].list()) + [[]] {
      if not can_be_straightened(path, corners.filter(corner => not locked.has(corner))) {
        continue
      }

      chart = examine(sketch(drawing(path), locked.map(at => lock_at(at.x, at.y))), all_corners)
      expect only_erases(chart) and is_one_run(chart.canvas.ink)
    }
  }
}

// Returns a bump in the row at y = 1. `lift` is -1 or 1, and the low bits of `doubled` say which of
// its two corners are.
fn bump(left: Int, width: Int, lift: Int, doubled: Int) -> List<Point> {
  (before, after) = (doubled & 1, (doubled >> 1) & 1)
  rectangle(left - before, 1 + lift, before + width + after, 1)
}

test "bumps with doubled corners become one straight row, on either side of it" {
  (way, first_width, second_width) = (each(0..8), each(1..=3), each(1..=3))
  gaps = rectangle(8, 1, first_width, 1) + rectangle(20, 1, second_width, 1)
  row = rectangle(0, 1, 32, 1).filter(pixel => not gaps.has(pixel))
  for lift in [-1, 1] {
    for doubled in 0..16 {
      bumps = bump(8, first_width, -1, doubled) + bump(20, second_width, lift, doubled >> 2)
      drawn = oriented(row + bumps, way)
      cleaned = examined(drawing(drawn)).canvas.ink
      expect is_one_run(cleaned) and cleaned.has_all(Set.of(drawn[..row.size]))
    }
  }
}

test "a true line with one pixel sticking out is straightened by moving one" {
  way = each(0..8)
  for run in 4..=14 {
    for rise in [1, 2] {
      line = true_line(rise, run, 0, 40).map(pixel => pixel.plus(Point { x: 0, y: 1 }))
      for at in 4..36 {
        if line[at - 1].y != line[at + 1].y { continue }
        for lift in [-1, 1] {
          var drawn = copy line
          drawn[at].y += lift
          chart = examined(drawing(oriented(drawn, way)))
          expect moved_count(chart) == 1 and is_one_run(chart.canvas.ink)
        }
      }
    }
  }
}

// Returns a line that takes a step down, a step back up, and a step down again.
fn side_by_side(sizes: [Int; 4]) -> List<Point> {
  var pixels = List<Point>()
  for at, size in sizes { pixels.extend(rectangle(pixels.size, at % 2, size, 1)) }
  pixels
}

test "where either of two bumps would straighten a line, the smaller safe one is flattened" {
  (way, first, second) = (each(0..8), each(1..=4), each(1..=4))
  settings = Settings { max_pixels: 4 }
  for tail in 1..=9 {
    drawn = oriented(side_by_side([9, first, second, tail]), way)
    chart = examine(sketch(drawing(drawn)), settings)

    // Too near the stroke's end, neither is a bump.
    if chart.findings.is_empty() and second + tail <= first and tail <= second { continue }
    expect moved_count(chart) == min(first, second) and is_one_run(chart.canvas.ink)

    if tail < 9 { continue }
    held = if first < second { drawn[9] } else { drawn[9 + first] }
    locked = examine(sketch(drawing(drawn), [lock_at(held.x, held.y)]), settings)
    expect moved_count(locked) == max(first, second) and is_one_run(locked.canvas.ink)
  }
}
