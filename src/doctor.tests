import random
import ./bends
import ./figures {
  Aim, center, each_small_aim, ellipse, hatching, line_at_center, oriented, rectangle, ruled, stair,
  true_line, walk,
}
import ./outcomes { cleaned_steps, examined, is_one_run, moved_count, only_erases, verdicts }
import ./ruler { is_straight }
import ./shapes { corner_pixels }
import ./sketches { doodle, drawing, lock_at, sketch, sprite }

test cleaned_steps {
  "2 2 3 1 2 2 2 1 3 2 2"   => "2 2 2 2 2 2 2 2 2 2 2"
  "2 3 2 3 2 3"             => "2 3 2 3 2 3"
  "3 3 3 2 2 2"             => "3 3 3 2 2 2"
  "5 3 4 2 1 1 2v 4v 3v 5v" => "5 4 3 2 1 1 2v 3v 4v 5v"
}

test "an S curve, a bevel, and a true line that runs into a curve are left alone" {
  drawn = each("3 2 1 2 3", "4 1 1 4", "2 3 2 3 2 3 2 1 1 1")
  expect examined(drawing(stair(drawn))).findings.is_empty()
}

test "a jolt is evened out even where no small edit makes the whole stair straight" {
  expect cleaned_steps("2 3 2 3 2 3 2 3 2 2 3 1 2 2 2 2 2 2 2")
    == "2 3 2 3 2 3 2 3 2 2 2 2 2 2 2 2 2 2 2"
}

test "a flaw whose edits are all refused is reported, and left as it is" {
  for (rows, expected) in [
    ("@@/..@@@/.....@/......@@/........@@", "wobble locked"),
    ("##/..###/.....#/...#..##/...#....##", "wobble joins"),
  ] {
    chart = examine(sketch(rows), Settings { max_pixels: 1 })
    expect verdicts(chart) == expected
    expect chart.canvas.ink == sketch(rows).ink
  }
}

test "a rejected edit is listed once, though it would have closed two seams" {
  drawn = drawing(stair("3 2 4 1 3 2 1"))
  expect verdicts(examined(drawn)) == "wobble made"
  expect verdicts(examined(drawn.replace("#", "@"))) == "wobble locked"
}

test "a locked doubled corner is still reported once the next one has been erased" {
  expect verdicts(examined("##@/..#/..##/...#/...#"))
    == "doubled_corner made, doubled_corner locked"
}

test "if the best edit is refused, the next best is made" {
  chart = examined("##/..##@/.....#/......##/........##")
  expect verdicts(chart) == "wobble made"
  expect chart.canvas.ink.has(Point { x: 4, y: 1 })
  expect is_straight(strokes.follow_all(chart.canvas.ink)[0].pixels)
}

test "a locked blank isn't covered, and the next best edit is made" {
  chart = examine(sketch("##/..###/.....#/......##/........##", [lock_at(4, 2)]), Settings {})
  expect verdicts(chart) == "wobble made"
  expect not chart.canvas.ink.has(Point { x: 4, y: 2 })
  expect is_straight(strokes.follow_all(chart.canvas.ink)[0].pixels)
}

test "a reason about the ink comes before a locked cell" {
  for (rows, expected) in [
    ("##/..###/.....#/......##/........##", "wobble covers_lock"),
    ("##/..##@/.....#/......##/........##", "wobble locked"),
    ("##/..###/.....#/...#..##/...#....##", "wobble joins"),
  ] {
    expect verdicts(examine(sketch(rows, [lock_at(4, 2)]), Settings { max_pixels: 1 })) == expected
  }
}

test "a highlight isn't covered, and the next best edit is made" {
  drawn = sprite("kk/..kkk/....wk/......kk/........kk")
  expect verdicts(examine(drawn, Settings { max_pixels: 1 })) == "wobble spoils_paint"

  chart = examine(drawn, Settings {})
  expect verdicts(chart) == "wobble made" and not chart.canvas.ink.has(Point { x: 4, y: 2 })
}

test "the paint is the last reason to be given" {
  for (rows, expected) in [
    ("kk/..kkk/....wk/......kk/........kk", "wobble covers_lock"),
    ("kk/..kk@/....wk/......kk/........kk", "wobble locked"),
  ] {
    expect verdicts(examine(sprite(rows, [lock_at(4, 2)]), Settings { max_pixels: 1 })) == expected
  }
}

test "a bump can't be flattened onto the whole of a highlight" {
  expect verdicts(examine(sprite("kkkkkwwkkkkk/.....kk"), Settings {})) == "wobble spoils_paint"
  expect verdicts(examine(sprite("......w/kkkkkwwkkkkk/.....kk"), Settings {})) == "wobble made"
}

// The steps 1 1 1 3 3v 1 1 1 become a diagonal, which passes on the other side of the g at (5,4).
const knee = """
  kaaaaaaaaa
  gkaaaaaaaa
  ggkaaaaaaa
  gggkkkaaaa
  ggggggkaaa
  ggggggkaaa
  ggggggkaaa
  gggggggkaa
  ggggggggka
  gggggggggk
  """

test "a line doesn't jump over a cell that would show on its other side" {
  rows = each(knee, knee.replace("a", "."), knee.replace("g", "."))
  expect verdicts(examine(sprite(rows), Settings { max_pixels: 4 })) == "wobble spoils_paint"
}

test "a line may jump over a cell that's the color of its other side" {
  rows = each(knee.replace("a", "g"), knee.replace("a", ".").replace("g", "."))
  expect verdicts(examine(sprite(rows), Settings { max_pixels: 4 })) == "wobble made"
}

test "a stroke that ends on a solid area still ends on the same pixel of it" {
  chart = examined("..##/..##/...#/.##./#.../#...")
  expect chart.canvas.ink == sketch("..##/..##/...#/..#/.#/#").ink
  expect strokes.follow_all(chart.canvas.ink)[0].pixels[0] == Point { x: 3, y: 1 }
}

test "evening out the steps doesn't make a doubled corner" {
  rows = each(
    "#/.##/...#/...#/...@/...#/....#/....@/.....##@/........#/.........##/...........#",
    drawing(stair("3 2 4 3v 4v 1 1 1")),
  )
  chart = examine(sketch(rows), Settings { max_pixels: 1 })
  expect chart.findings.all(finding => finding.flaw is not :doubled_corner)
}

test "a true line is left alone" (a: u8, b: u8, phase: u8, size: u8, way: u8) {
  run = Int(max(a, b)) + 1
  line = true_line(Int(min(a, b)), run, Int(phase) % run, 2 + Int(size) % 60)
  expect examined(drawing(oriented(line, Int(way)))).findings.is_empty()
}

test "a true line that ends on a solid area is left alone" {
  way = u8(each(0..8))
  each_small_aim(way, aim => {
    for cell in rectangle(30, 30, 3, 3) {
      drawn = line_at_center(aim, 14, 0) + rectangle(cell.x, cell.y, 3, 3)
      expect examined(drawing(drawn)).findings.is_empty()
    }
  })
}

test "a true line that ends on a row or a column, or crosses one, is left alone" {
  way = u8(each(0..8))
  each_small_aim(way, aim => {
    for wall in [rectangle(12, 32, 41, 1), rectangle(32, 12, 1, 41)] {
      for line in [line_at_center(aim, 14, 0), line_at_center(aim, 29, 14)] {
        expect examined(drawing(line + wall)).findings.is_empty()
      }
    }
  })
}

test "a true line that stops beside a solid area keeps its steps" (aim: Aim, side: u8) {
  line = line_at_center(aim, 20, 0)
  cell = rectangle(29, 29, 5, 5)[Int(side) % 25]
  chart = examined(drawing(line + rectangle(cell.x, cell.y, 3, 3)))
  expect chart.findings.all(finding => finding.flaw is :doubled_corner)
}

// Where they meet they can make a doubled corner, which is a flaw however it came about.
test "a shallow true line and a steep one that meet both keep their steps" {
  way = u8(each(0..4))
  each_small_aim(way, shallow => {
    if 2 * shallow.a > shallow.b + 1 { return }
    for (a, b, phase) in [(1, 1, 0), (1, 2, 1), (2, 4, 0), (2, 4, 3), (3, 6, 5)] {
      steep = line_at_center(Aim { a, b, phase, way: 4 }, 29, 14)
      for line in [line_at_center(shallow, 14, 0), line_at_center(shallow, 29, 14)] {
        chart = examined(drawing(line + steep))
        expect chart.findings.all(finding => finding.flaw is :doubled_corner)
      }
    }
  })
}

test "a true line is left alone where it bends into another" {
  (first, second) = ("3 5 5 5 4 5 5 5 3", "2 2 2 2 2 2 2 2 2 2 2 2 2 2 2 2 2 2")
  expect is_straight(stair(first)) and is_straight(stair(second))
  expect examined(drawing(stair("{first} {second}"))).findings.is_empty()
}

fn on_circle(radius: Int, degrees: Int) -> Point {
  angle = F64(degrees).to_radians()
  Point { x: scaled(radius, angle.cos()), y: scaled(radius, angle.sin()) }
}

// Takes -1 to 0, and 1 to the circle's far side.
fn scaled(radius: Int, part: F64) -> Int {
  (F64(radius) * (1.0 + part)).round().to_int_clamped(0, 2 * radius)
}

test "two true lines of 40 pixels that meet at a clear angle both keep their steps" {
  turn = each(30, 45, 60, 75, 90, 105, 120, 135)
  for start in 0..360 {
    corners = [on_circle(40, start), Point { x: 40, y: 40 }, on_circle(40, start + 180 + turn)]
    expect examined(drawing(ruled(corners))).findings.all(each => each.flaw is :doubled_corner)
  }
}

test "the long sides of a polygon keep their steps" {
  sides = each(3..=6)
  for radius in [24, 31, 40] {
    for start in 0..360 / sides {
      corners = List.filled_by(sides + 1, at => on_circle(radius, start + at * 360 / sides))
      expect examined(drawing(ruled(corners))).findings.all(each => each.flaw is :doubled_corner)
    }
  }
}

test "a wobble is still treated in a side of a bend" {
  other_side = " 2v".repeat(12)
  expect cleaned_steps("3 3 3 4 2 3 3 3 3 3{other_side}") == "3 3 3 3 3 3 3 3 3 3{other_side}"
}

test "a true line isn't bent toward the pixel that its stroke ends on" {
  rows =
    each("......#/......#/......#/....###/...#..#/.##...#/#.....#", "##/.###/.#/.#", "##/.##/.##")
  expect examined(rows).findings.is_empty()
}

test "a wobble is still treated in a stroke that ends at a junction or a solid area" {
  for ending in [rectangle(12, 3, 1, 5), rectangle(12, 5, 2, 2)] {
    chart = examined(drawing(stair("2 2 3 1 2 2") + ending))
    expect chart.canvas.ink == Set.of(stair("2 2 2 2 2 2") + ending)
  }
}

test "a true line is left alone while the strokes beside it are edited" {
  var edit_count = 0
  for seed in 0..40 {
    line = line_at_center(Aim { a: seed % 5, b: 4, phase: seed % 3, way: u8(seed) }, 30, 15)

    // These come as near as they can without touching: a shaky copy of the line, and some doodles.
    across = if seed & 4 == 0 { Point { x: 0, y: 1 } } else { Point { x: 1, y: 0 } }
    shaky = List.filled_by(line.size, at => {
      gap = if at % 7 == seed % 7 { 4 } else { 3 }
      line[at].plus(Point { x: gap * across.x, y: gap * across.y })
    })

    others = shaky + sketch(doodle(seed, 48, 3)).ink.keys()
    chart =
      examined(drawing(line + others.filter(other => not line.any(own => own.touches(other)))))
    expect chart.findings.all(
      finding => not finding.proposal.erased().any(pixel => line.has(pixel))
    )
    expect chart.canvas.ink.filter(pixel => line.any(own => own.touches(pixel))) == Set.of(line)
    edit_count += chart.edit_count
  }

  expect edit_count >= 40
}

test "hatching is mended in good time, though each stroke has to wait for the one below" {
  chart = examined(drawing(hatching("2 2 4 1 1 2 2 2", 3000)))
  expect chart.canvas.ink == Set.of(hatching("2 2 2 2 2 2 2 2", 3000))
}

test "strokes that wait for one another are mended in good time, whichever way they lie" {
  way = each(0..8)
  (drawn, mended) = (hatching("2 2 4 1 1 2 2 2", 1500), hatching("2 2 2 2 2 2 2 2", 1500))
  chart = examined(drawing(oriented(drawn, way)))
  expect chart.canvas.ink == Set.of(oriented(mended, way))
}

// Strokes are visited in the reading order of their tops, so here that isn't from side to side.
test "upright strokes that wait for one another are mended in good time, however ragged" {
  way = each(4..8)

  // In the second, two wobbles wait for the strokes on opposite sides.
  steps = each("2 2 2 2 4 1 1 2 2 2 2 2", "2 2 2 2 4 1 1 2 2 2 2 2 2 1 1 4 2 2 2 2")
  var rng = random.new(way), drawn = List<Point>()
  for y in 0..1500 {
    whole = stair(steps).map(pixel => pixel.plus(Point { x: 0, y: 3 * y }))
    drawn.extend(whole[rng.below(4)..whole.size - rng.below(4)])
  }

  cleaned = strokes.follow_all(examined(drawing(oriented(drawn, way))).canvas.ink)
  expect cleaned.size == 1500 and cleaned.all(stroke => is_straight(stroke.pixels))
}

test "a symmetric outline stays symmetric" {
  (half_width, half_height, is_heavy) = each((25, 25, false), (26, 16, false), (20, 10, true))
  chart = examined(drawing(ellipse(half_width, half_height, is_heavy)))
  ink = chart.canvas.ink
  expect chart.edit_count > 0
  expect ink.all(pixel => ink.has(Point { x: 2 * half_width - pixel.x, y: pixel.y }))
  expect ink.all(pixel => ink.has(Point { x: pixel.x, y: 2 * half_height - pixel.y }))
}

// With a radius of 4, it's pixel for pixel a tilted square whose tips have been erased.
test "a circle has no bend, so all its steps are examined" {
  expect examined(drawing(ellipse(4, 4, false))).findings.is_empty()
  for radius in [2, 3] + List.filled_by(95, at => at + 5) + [150, 211, 300] {
    ink = Set.of(ellipse(radius, radius, false))
    expect bends.find(ink, strokes.follow_all(ink)[0]).is_empty()
  }
}

// Doubles about two in three of the line's corners, each on either side.
fn with_extra_corners(line: [Point], seed: Int) -> List<Point> {
  var rng = random.new(seed), pixels = copy line
  for at in 1..line.size {
    (before, after) = (line[at - 1], line[at])
    sides = [Point { x: before.x, y: after.y }, Point { x: after.x, y: before.y }]
    if sides.get(rng.below(3)) is some(extra) { pixels.push_unique(extra) }
  }

  pixels
}

test "a true line with extra corner pixels comes out straight, with nothing moved" {
  way = each(0..8)
  for seed in 0..300 {
    var rng = random.new(8 * seed + way)
    run = 1 + rng.below(40)
    line = true_line(rng.below(run + 1), run, rng.below(run), 3 + rng.below(100))
    drawn = with_extra_corners(line, seed)

    // Only a column of three can be the arm of a square corner.
    has_arm = drawn.any(pixel => drawn.has(Point { x: pixel.x, y: pixel.y + 2 }))
    chart =
      examine(sketch(drawing(oriented(drawn, way))), Settings { cuts_square_corners: has_arm })
    expect only_erases(chart) and is_one_run(chart.canvas.ink)
  }
}

// A square corner would be kept, and stand in the way of a straight line.
const all_corners = Settings { cuts_square_corners: true }

test "a true line with extra corner pixels keeps its steps where it meets other ink" {
  way = u8(each(0..8))
  var seed = 0
  each_small_aim(way, aim => {
    for other in [rectangle(12, 32, 41, 1), rectangle(32, 12, 1, 41), rectangle(31, 31, 3, 3)] {
      seed += 1
      drawn = with_extra_corners(line_at_center(aim, 29, 14), seed) + other
      expect only_erases(examine(sketch(drawing(drawn)), all_corners))
    }
  })
}

// Tries every choice of these pixels to erase.
fn can_be_straightened(path: [Point], erasable: [Point]) -> Bool {
  for choice in 0..1 << erasable.size {
    kept = path.filter(pixel => not (erasable.find(pixel) is some(at) and (choice >> at) & 1 == 1))
    is_unbroken = List.filled_by(kept.size - 1, at => kept[at].touches(kept[at + 1])).all(it => it)
    if is_unbroken and is_straight(kept) { return true }
  }

  false
}

test "if erasing some unlocked corners would leave one straight run, just that is done" {
  way = each(0, 3, 5, 6)
  for code in 0..3.pow(8) {
    path = oriented(walk(Point { x: 0, y: 0 }, List.filled_by(8, at => code / 3.pow(at) % 3)), way)
    corners = corner_pixels(Set.of(path)).keys()
    for locked in corners.map(corner => [corner].list()) + [[]] {
      if not can_be_straightened(path, corners.filter(corner => not locked.has(corner))) {
        continue
      }

      chart = examine(sketch(drawing(path), locked.map(at => lock_at(at.x, at.y))), all_corners)
      expect only_erases(chart) and is_one_run(chart.canvas.ink)
    }
  }
}

// Returns a bump in the row at y = 1. `lift` is -1 or 1, and the low bits of `doubled` say which of
// its two corners are.
fn bump(left: Int, width: Int, lift: Int, doubled: Int) -> List<Point> {
  (before, after) = (doubled & 1, (doubled >> 1) & 1)
  rectangle(left - before, 1 + lift, before + width + after, 1)
}

test "bumps with doubled corners become one straight row, on either side of it" {
  (way, first_width, second_width) = (each(0..8), each(1..=3), each(1..=3))
  gaps = rectangle(8, 1, first_width, 1) + rectangle(20, 1, second_width, 1)
  row = rectangle(0, 1, 32, 1).filter(pixel => not gaps.has(pixel))
  for lift in [-1, 1] {
    for doubled in 0..16 {
      bumps = bump(8, first_width, -1, doubled) + bump(20, second_width, lift, doubled >> 2)
      drawn = oriented(row + bumps, way)
      cleaned = examined(drawing(drawn)).canvas.ink
      expect is_one_run(cleaned) and cleaned.has_all(Set.of(drawn[..row.size]))
    }
  }
}

// Returns the pixels that a line of `least` to `most` moves can reach from the center.
fn far_ends(least: Int, most: Int) -> List<Point> {
  rectangle(center.x - most, center.y - most, 2 * most + 1, 2 * most + 1)
    .filter(end => moves_between(center, end) >= least)
}

fn moves_between(a: Point, b: Point) -> Int { max((a.x - b.x).abs(), (a.y - b.y).abs()) }

fn is_sharp(before: Point, tip: Point, after: Point) -> Bool {
  before.minus(tip).dot(after.minus(tip)) >= 0
}

// Calls `check` on the far ends of each two sides that meet at the center in a point of 90 degrees
// or less. The first is in one eighth of the compass, so `check` has to turn the drawing.
fn each_point(least: Int, most: Int, check: fn(Point, Point)) {
  ends = far_ends(least, most)
  for first in ends.filter(end => 0 <= end.y - center.y <= end.x - center.x) {
    for second in ends.filter(end => is_sharp(first, center, end)) { check(first, second) }
  }
}

test "two true lines of six pixels or more that meet in a sharp point keep their steps" {
  way = each(0..8)
  each_point(5, 10, (first, second) => {
    drawn = oriented(ruled([first, center, second]), way)
    expect only_erases(examined(drawing(drawn)))
  })
}

test "a true line keeps its steps at a sharp point, though the other side goes on crookedly" {
  way = each(0..8)
  each_point(5, 10, (first, second) => {
    (line, other) = (ruled([first, center]), ruled([center, second]))
    onward = second.minus(center)
    kink = second.plus(Point { x: 3 * onward.x.sign(), y: 3 * onward.y.sign() })
    tail = ruled([second, kink])

    // Lines that lie along each other merge into one stroke, which has no point.
    if (other[4..] + tail).any(pixel => line.any(own => own.touches(pixel))) { return }

    drawn = oriented(line + other + tail, way)
    expect examined(drawing(drawn)).findings.all(finding => {
      finding.flaw is :doubled_corner
        or not finding.proposal.erased().any(pixel => drawn[..line.size].has(pixel))
    })
  })
}

test "a triangle with three sharp points keeps its steps, if its sides have seven pixels" {
  way = each(0..8)
  each_point(6, 11, (first, second) => {
    if moves_between(first, second) < 6 { return }
    if not is_sharp(center, first, second) or not is_sharp(first, second, center) { return }
    drawn = oriented(ruled([center, first, second, center]), way)
    expect only_erases(examined(drawing(drawn)))
  })
}

test "a true line with one pixel sticking out is straightened by moving one" {
  way = each(0..8)
  for run in 4..=14 {
    for rise in [1, 2] {
      line = true_line(rise, run, 0, 40).map(pixel => pixel.plus(Point { x: 0, y: 1 }))
      for at in 4..36 {
        if line[at - 1].y != line[at + 1].y { continue }
        for lift in [-1, 1] {
          var drawn = copy line
          drawn[at].y += lift
          chart = examined(drawing(oriented(drawn, way)))
          expect moved_count(chart) == 1 and is_one_run(chart.canvas.ink)
        }
      }
    }
  }
}

// Returns a line that takes a step down, a step back up, and a step down again.
fn side_by_side(sizes: [Int; 4]) -> List<Point> {
  var pixels = List<Point>()
  for at, size in sizes { pixels.extend(rectangle(pixels.size, at % 2, size, 1)) }
  pixels
}

test "where either of two bumps would straighten a line, the smaller safe one is flattened" {
  (way, first, second) = (each(0..8), each(1..=4), each(1..=4))
  settings = Settings { max_pixels: 4 }
  for tail in 1..=9 {
    drawn = oriented(side_by_side([9, first, second, tail]), way)
    chart = examine(sketch(drawing(drawn)), settings)

    // Too near the stroke's end, neither is a bump.
    if chart.findings.is_empty() and second + tail <= first and tail <= second { continue }
    expect moved_count(chart) == min(first, second) and is_one_run(chart.canvas.ink)

    if tail < 9 { continue }
    held = if first < second { drawn[9] } else { drawn[9 + first] }
    locked = examine(sketch(drawing(drawn), [lock_at(held.x, held.y)]), settings)
    expect moved_count(locked) == max(first, second) and is_one_run(locked.canvas.ink)
  }
}
