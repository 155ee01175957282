// These tests hold the printed report and the cleaned copy to the rules in NOTES.md. They read both
// as a user would.
import random
import ./copies
import ./doctor { Settings }
import ./figures { rough_stair, spelled, stair, walk }
import ./outcomes { edits_made, landmarks }
import ./printouts { printed_changes, whole_numbers }
import ./ruler { is_straight }
import ./shapes { corner_pixels, expect_same_shape, expect_same_strokes }
import ./sketches { doodle, drawing, lock_at, sketch }
import ./skips

// Makes the listed edits by hand.
fn ink_after(drawn: Set<Point>, printed: Str) -> Set<Point> {
  var ink = copy drawn
  for change in printed_changes(printed) {
    from = change.from
    expect drawn.has(from) and ink.swap_remove(from)
    if change.to is some(to) {
      expect (to.x - from.x).abs() + (to.y - from.y).abs() == 1
      expect not drawn.has(to) and ink.add(to)
    }
  }

  ink
}

// A run's line reads "(0,0) to (5,2): slope 1/3, steps 2 3 1, line -1 <= 1x - 3y < 2". Each row or
// column between its ends has to hold exactly one pixel of that line, and that pixel has to be ink.
fn expect_true_runs(drawn: Set<Point>, printed: Str) {
  for line in printed.lines().filter(each => each.contains(": slope ")) {
    numbers = whole_numbers(line)
    [x0, y0, x1, y1, rise, run, ..] = numbers else panic("a run has ends and a slope")
    [low, a, b, high] = numbers.last_items(4) else panic("a run has a line")
    expect (a, b, high - low) == (rise, run, max(rise.abs(), run))

    var size = 0
    for y in min(y0, y1)..=max(y0, y1) {
      for x in min(x0, x1)..=max(x0, x1) {
        if not (low <= a * x - b * y < high) { continue }
        expect drawn.has(Point { x, y })
        size += 1
      }
    }

    expect size == max((x1 - x0).abs(), (y1 - y0).abs()) + 1
    expect size == numbers[6..numbers.size - 4].sum()
  }
}

fn marked(chart: Chart, symbol: u8) -> Set<Point> {
  var pixels = Set<Point>()
  for y, row in marked_rows(chart) {
    for x, byte in row.bytes {
      if byte == symbol { pixels.add(Point { x, y }) }
    }
  }

  pixels
}

// Every corner that's reported, and every one that's left, was in the drawing.
fn expect_no_new_corners(chart: Chart) {
  drawn = corner_pixels(chart.canvas.drawn.ink)
  expect drawn.has_all(corner_pixels(chart.canvas.ink))
  for finding in chart.findings.filter(each => each.flaw is :doubled_corner) {
    expect drawn.has_all(Set.of(finding.proposal.erased()))
  }
}

// No edit is listed twice, whether it was made or rejected.
fn expect_no_repeats(chart: Chart) {
  edits = chart.findings.map(each => each.proposal.changes.map(describe_change).sorted())
  expect Set.of(edits).size == edits.size
}

// Returns how many edits were made.
fn expect_ink_rules(source: Str, settings: Settings) -> Int {
  drawn = sketch(source)
  chart = doctor.examine(drawn, settings)
  printed = report(chart)
  cleaned = sketch(copies.cleaned(source, chart).utf8_lossy())

  expect_true_runs(drawn.ink, printed)
  expect cleaned.ink == ink_after(drawn.ink, printed)
  expect marked(chart, '-') == drawn.ink.difference(cleaned.ink)
  expect marked(chart, '+') == cleaned.ink.difference(drawn.ink)
  expect cleaned.locked == drawn.locked
  expect_same_shape(drawn.ink, cleaned.ink)
  expect_same_strokes(drawn.ink, cleaned.ink)
  expect landmarks(cleaned.ink) == landmarks(drawn.ink)
  expect_no_new_corners(chart)
  expect_no_repeats(chart)
  expect strokes.follow_all(cleaned.ink).size == strokes.follow_all(drawn.ink).size
  expect chart.findings.all(each => each.proposal.changes.size <= settings.max_pixels)

  named = Set.of(chart.findings.flat_map(each => each.proposal.erased()))
  expect strokes.follow_all(drawn.ink)
    .all(stroke => not is_straight(stroke.pixels) or not named.has_any(Set.of(stroke.pixels)))
  edits_made(chart)
}

test "the rules on ink hold for any doodle" (seed: u32, settings: Settings) {
  _ = expect_ink_rules(doodle(Int(seed), 20, 3), settings)
}

test "the rules on ink hold for doodles that need many edits" {
  var edit_count = 0
  for seed in 0..20 {
    edit_count += expect_ink_rules(doodle(seed, 32, 4), Settings {})
  }

  expect edit_count >= 40
}

test "the rules on ink hold for doodles whose strokes end on solid areas" {
  var edit_count = 0
  for seed in 0..100 {
    edit_count += expect_ink_rules(doodle(seed, 20, 3, blot_count: 8), Settings {})
  }

  expect edit_count >= 40
}

test "ink under a lock is treated and marked like @" (seed: u32, settings: Settings) {
  source = doodle(Int(seed), 20, 3)
  drawn = sketch(source)
  locked = sketch(source.replace("@", "#"), drawn.locked.map(pixel => lock_at(pixel.x, pixel.y)))
  expect report(doctor.examine(locked, settings)) == report(doctor.examine(drawn, settings))
}

// Returns a stair of ten steps of any slope, with about a quarter of its pixels locked.
fn partly_locked_stair(seed: Int) -> Text {
  var rng = random.new(seed)
  rows = drawing(rough_stair(edit rng, 10)).replace("/", "\n")
  rows.bytes
    .map(byte => if byte == '#' and rng.below(4) == 0 { u8('@') } else { byte })
    .utf8_lossy()
}

test "no edit to a rough stair makes a corner" {
  for seed in 0..2000 {
    expect_no_new_corners(doctor.examine(sketch(partly_locked_stair(seed)), Settings {}))
  }
}

test "no edit is listed twice, in any locked stair of seven steps of up to four pixels" {
  for code in 0..1 << 14 {
    rows = drawing(stair(spelled(List.filled_by(7, at => (code >> (2 * at)) & 3))))
    expect_no_repeats(doctor.examine(sketch(rows.replace("#", "@")), Settings { max_pixels: 1 }))
  }
}

fn rejected_corners(chart: Chart) -> Set<Point> {
  rejected =
    chart.findings.filter(each => each.flaw is :doubled_corner and each.refusal is not none)
  Set.of(rejected.flat_map(each => each.proposal.erased()))
}

// With every pixel locked, the report shows all the doubled corners that were drawn.
test "a doubled corner that's left is listed as rejected, whichever pixel is locked" {
  for code in 0..3.pow(7) {
    path = walk(Point { x: 0, y: 0 }, List.filled_by(7, at => code / 3.pow(at) % 3))
    rows = drawing(path).replace("/", "\n")
    doubled = rejected_corners(doctor.examine(sketch(rows.replace("#", "@")), Settings {}))
    for locked in doubled {
      var lines = rows.lines().map(line => copy line.bytes)
      lines[locked.y][locked.x] = '@'
      chart = doctor.examine(sketch(lines.join("\n").utf8_lossy()), Settings {})
      expect rejected_corners(chart) == doubled.intersection(corner_pixels(chart.canvas.ink))
    }
  }
}

test "an empty picture" {
  expect report(doctor.examine(sketch(""), Settings {})).ends_with("\nNo edits to suggest.\n")
}

test "a cell that a skipped edit would have filled isn't marked, though a rejected edit names it" {
  rows = "##/..#/...#/....###/.......#/.......#/........#/.........##/...........#"
  chart = skips.leave_out(doctor.examine(sketch(rows), Settings {}), [Point { x: 4, y: 3 }])
  expect report(chart).contains("already changed one of its pixels: move (4,2) to (4,3)")
  expect marked_rows(chart)[2..=3].join("/") == "...#/....!#!"
}
