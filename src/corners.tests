import random
import ./doctor { Settings, examine }
import ./figures { each_small_aim, line_at_center, oriented, rectangle, true_line, walk }
import ./outcomes { examined, is_one_run, only_erases, verdicts }
import ./shapes { corner_pixels }
import ./sketches { drawing, lock_at, sketch }

fn treated(rows: Str) -> Chart {
  var chart = Chart(sketch(rows))
  for stroke in strokes.follow_all(chart.canvas.ink) { _ = treat(edit chart, stroke, false, 3) }
  chart
}

fn cleaned(rows: Str) -> Text { drawing(treated(rows).canvas.ink.keys()) }

test cleaned {
  "###/..###"                   => "##/..###"
  "##@/..###"                   => "###/...##"
  "##/.##/..##/...#"            => "#/.#/..#/...#"
  "####/#..#/#..#/####"         => "####/#..#/#..#/####"
  "###/..####/.....#/.....#"    => "##/..####/.....#/.....#"
  "#.#/.#/.###"                 => "#.#/.#/..##"
  ".###/##.##/#...#/##.##/.###" => ".###/#...#/#...#/#...#/.###"
}

test "a tall step among doubled corners isn't taken for the corner of a box" {
  expect cleaned("###/..#/..##/...#/...#") == "##/..#/..#/...#/...#"
}

test "each side is chosen to leave the steps even" {
  expect cleaned("###/...####/......###/........####/............###")
    == "###/...###/......###/.........###/............###"
}

test "a corner that can't go is reported" {
  expect treated("##@/..@##").findings.map(each => each.refusal) == [:locked, :locked]
}

test "a locked doubled corner is still reported once the next one has been erased" {
  expect verdicts(examined("##@/..#/..##/...#/...#"))
    == "doubled_corner made, doubled_corner locked"
}

test "a true line with every corner doubled comes out straight" (a: u8, b: u8, phase: u8) {
  run = Int(max(a, b)) + 1
  line = true_line(Int(min(a, b)), run, Int(phase) % run, 50)
  doubled = line + line[1..].map(pixel => Point { x: pixel.x - 1, y: pixel.y })
  after = strokes.follow_all(treated(drawing(doubled)).canvas.ink)
  expect after.size == 1 and is_straight(after[0].pixels)
}

// Doubles about two in three of the line's corners, each on either side.
fn with_extra_corners(line: [Point], seed: Int) -> List<Point> {
  var rng = random.new(seed), pixels = copy line
  for at in 1..line.size {
    (before, after) = (line[at - 1], line[at])
    sides = [Point { x: before.x, y: after.y }, Point { x: after.x, y: before.y }]
    if sides.get(rng.below(3)) is some(extra) { pixels.push_unique(extra) }
  }

  pixels
}

// A square corner would be kept, and stand in the way of a straight line.
const all_corners = Settings { cuts_square_corners: true }

test "a true line with extra corner pixels comes out straight, with nothing moved" {
  way = each(0..8)
  for seed in 0..300 {
    var rng = random.new(8 * seed + way)
    run = 1 + rng.below(40)
    line = true_line(rng.below(run + 1), run, rng.below(run), 3 + rng.below(100))
    drawn = with_extra_corners(line, seed)

    // Only a column of three can be the arm of a square corner.
    has_arm = drawn.any(pixel => drawn.has(Point { x: pixel.x, y: pixel.y + 2 }))
    chart =
      examine(sketch(drawing(oriented(drawn, way))), Settings { cuts_square_corners: has_arm })
    expect only_erases(chart) and is_one_run(chart.canvas.ink)
  }
}

test "a true line with extra corner pixels keeps its steps where it meets other ink" {
  way = u8(each(0..8))
  var seed = 0
  each_small_aim(way, aim => {
    for other in [rectangle(12, 32, 41, 1), rectangle(32, 12, 1, 41), rectangle(31, 31, 3, 3)] {
      seed += 1
      drawn = with_extra_corners(line_at_center(aim, 29, 14), seed) + other
      expect only_erases(examine(sketch(drawing(drawn)), all_corners))
    }
  })
}

// Tries every choice of these pixels to erase.
fn can_be_straightened(path: [Point], erasable: [Point]) -> Bool {
  for choice in 0..1 << erasable.size {
    kept = path.filter(pixel => not (erasable.find(pixel) is some(at) and (choice >> at) & 1 == 1))
    is_unbroken = List.filled_by(kept.size - 1, at => kept[at].touches(kept[at + 1])).all(it => it)
    if is_unbroken and is_straight(kept) { return true }
  }

  false
}

test "if erasing some unlocked corners would leave one straight run, just that is done" {
  way = each(0, 3, 5, 6)
  for code in 0..3.pow(8) {
    path = oriented(walk(Point { x: 0, y: 0 }, List.filled_by(8, at => code / 3.pow(at) % 3)), way)
    corners = corner_pixels(Set.of(path)).keys()
    for locked in corners.map(corner => [corner].list()) + [[]] {
      if not can_be_straightened(path, corners.filter(corner => not locked.has(corner))) {
        continue
      }

      chart = examine(sketch(drawing(path), locked.map(at => lock_at(at.x, at.y))), all_corners)
      expect only_erases(chart) and is_one_run(chart.canvas.ink)
    }
  }
}

// Returns a bump in the row at y = 1. `lift` is -1 or 1, and the low bits of `doubled` say which of
// its two corners are.
fn bump(left: Int, width: Int, lift: Int, doubled: Int) -> List<Point> {
  (before, after) = (doubled & 1, (doubled >> 1) & 1)
  rectangle(left - before, 1 + lift, before + width + after, 1)
}

test "bumps with doubled corners become one straight row, on either side of it" {
  (way, first_width, second_width) = (each(0..8), each(1..=3), each(1..=3))
  gaps = rectangle(8, 1, first_width, 1) + rectangle(20, 1, second_width, 1)
  row = rectangle(0, 1, 32, 1).filter(pixel => not gaps.has(pixel))
  for lift in [-1, 1] {
    for doubled in 0..16 {
      both = bump(8, first_width, -1, doubled) + bump(20, second_width, lift, doubled >> 2)
      drawn = oriented(row + both, way)
      cleaned = examined(drawing(drawn)).canvas.ink
      expect is_one_run(cleaned) and cleaned.has_all(Set.of(drawn[..row.size]))
    }
  }
}
