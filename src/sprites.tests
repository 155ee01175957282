// These tests hold the cleaned copy of a colored sprite to the rules in NOTES.md. They read the
// texts as a user would, and share no code with the program's own account of paint.
import random
import ./copies
import ./doctor { Settings }
import ./figures { rough_stair, spelled, stair }
import ./locks { Lock }
import ./paint
import ./point { Point }
import ./printouts { printed_changes }
import ./report { report }
import ./shapes { expect_same_shape, expect_same_strokes, pieces }
import ./sketches { at, doodle, sketch, sprite }
import ./skips

// The character in each cell of a picture whose rows are all as long.
type Grid = Map<Point, u8>

fn grid_of(text: Str) -> Grid {
  var grid = Grid()
  for y, row in text.lines() {
    for x, symbol in row.bytes { grid[at(x, y)] = symbol }
  }

  grid
}

fn text_of(grid: Grid) -> Text {
  var rows = List<List<u8>>()
  for cell, symbol in grid {
    rows.grow_to(cell.y + 1, [])
    rows[cell.y].push(symbol)
  }

  rows.join("\n").utf8_lossy()
}

fn cells_of(grid: Grid, symbols: Str) -> Set<Point> {
  Set.of(grid.keys().filter(cell => symbols.has(grid[cell])))
}

fn ink_of(grid: Grid) -> Set<Point> { cells_of(grid, "kb@") }

// The areas that a paint bucket would fill, if only ink stopped it.
fn areas(grid: Grid) -> List<Set<Point>> {
  pieces(Set.of(grid.keys()).difference(ink_of(grid)), false)
}

// Returns the patches that these cells of one color make.
fn patches(cells: Set<Point>, drawn_ink: Set<Point>) -> List<Set<Point>> {
  var found = List<Set<Point>>()
  for start in cells {
    if found.any(patch => patch.has(start)) { continue }

    var patch = Set.of([start]), waiting: List<Point> = [start]
    while waiting.pop() is some(cell) {
      for next in cell.neighbors().filter(each => cells.has(each)) {
        is_beside = cell.x == next.x or cell.y == next.y
        is_open = not drawn_ink.has(at(cell.x, next.y)) or not drawn_ink.has(at(next.x, cell.y))
        if (is_beside or is_open) and patch.add(next) { waiting.push(next) }
      }
    }

    found.push(patch)
  }

  found
}

fn votes_at(cell: Point, drawn: Grid, cleaned: Grid) -> List<u8> {
  [(0, -1), (-1, 0), (1, 0), (0, 1)]
    .map(((dx, dy)) => at(cell.x + dx, cell.y + dy))
    .filter(side => drawn.has(side) and not "kb@".has(drawn[side]) and not "kb@".has(cleaned[side]))
    .map(side => drawn[side])
}

fn winner(votes: [u8]) -> u8 {
  for count in reverse 1..=4 {
    for color in votes {
      if votes.count(vote => vote == color) == count { return color }
    }
  }

  '.'
}

// Makes the listed changes by hand, with their colors.
fn colors_after(drawn: Grid, printed: Str) -> Grid {
  var grid = copy drawn
  for change in printed_changes(printed) {
    if change.to is some(to) { grid[to] = grid[change.from] }
    grid[change.from] = change.color_left else panic("a change says what it leaves")
  }

  grid
}

fn suggested_pixels(printed: Str) -> List<Point> { printed_changes(printed).map(each => each.from) }

// Returns the cleaned copy and the report.
fn expect_color_rules(
  drawn: Grid,
  locks: [Lock],
  settings: Settings,
  skipped: [Point] = [],
) -> (Grid, Text) {
  source = text_of(drawn)
  chart = skips.leave_out(doctor.examine(sprite(source, locks), settings), skipped)
  printed = report(chart)
  written = copies.cleaned(source, chart).utf8_lossy()
  cleaned = grid_of(written.replace(" ", "."))
  expect cleaned == colors_after(drawn, printed)

  (before, after) = (ink_of(drawn), ink_of(cleaned))
  expect_same_shape(before, after)
  expect_same_strokes(before, after)
  for cell in before.difference(after) {
    expect cleaned[cell] == winner(votes_at(cell, drawn, cleaned))
  }

  for cell, symbol in drawn {
    if symbol == '@' or locks.any(lock => lock.has(cell)) { expect cleaned[cell] == symbol }
  }

  for color in Set.of(drawn.values()).filter(symbol => not "kb@.".has(symbol)) {
    for patch in patches(cells_of(drawn, "{Char(color)}"), before) {
      expect patches(patch.difference(after), before).size == 1
    }
  }

  (cleaned, printed)
}

// Draws the ink in two shades, and fills each area with a color of its own.
fn filled(ink: Set<Point>, width: Int, height: Int) -> Grid {
  var grid = Grid()
  for y in 0..height {
    for x in 0..width {
      grid[at(x, y)] = if not ink.has(at(x, y)) { '.' } else if x % 3 == 0 { 'b' } else { 'k' }
    }
  }

  for index, area in areas(grid) {
    for cell in area { grid[cell] = "g#.rstuvwxyz".bytes[index % 12] }
  }

  grid
}

// With this margin, no stroke touches the picture's edge.
fn filled_doodle(seed: Int) -> Grid {
  filled(Set.of(sketch(doodle(seed, 20, 3)).ink.map(pixel => pixel.plus(at(1, 1)))), 22, 22)
}

fn filled_stair(path: [Point]) -> Grid {
  far = path[path.size - 1]
  filled(Set.of(path), far.x + 1, far.y + 1)
}

fn filled_rough_stair(seed: Int) -> Grid {
  var rng = random.new(seed)
  filled_stair(rough_stair(edit rng, 8))
}

// Takes a drawing of 40 by 5 cells, and puts its top along the picture's top, bottom, left or
// right.
fn filled_along_edge(pixels: [Point], edge: Int) -> Grid {
  flipped = pixels.map(pixel => at(pixel.x, if edge & 1 == 0 { pixel.y } else { 4 - pixel.y }))
  if edge < 2 { return filled(Set.of(flipped), 40, 5) }
  filled(Set.of(flipped.map(pixel => at(pixel.y, pixel.x))), 5, 40)
}

// A row that often strays to the top of the picture. Some of its corners are doubled.
fn shaky_row(seed: Int) -> List<Point> {
  var rng = random.new(seed), pixels = List<Point>(), y = 1
  for x in 0..40 {
    if rng.below(if y == 1 { 7 } else { 2 }) == 0 {
      if rng.below(4) == 0 { pixels.push(at(x, y)) }
      y = if y != 1 { 1 } else if rng.below(4) == 0 { 2 } else { 0 }
    }

    pixels.push(at(x, y))
  }

  pixels
}

// Scatters highlights, shading and blanks over the fills.
fn speckled(grid: Grid, seed: Int) -> Grid {
  var rng = random.new(seed), result = copy grid
  for cell, symbol in grid {
    if not "kb".has(symbol) and rng.below(2) == 0 { result[cell] = "hhw.".bytes[rng.below(4)] }
  }

  result
}

fn scattered_locks(seed: Int) -> List<Lock> {
  var rng = random.new(seed)
  List.filled_by(12, _ => {
    corner = at(1 + rng.below(20), 1 + rng.below(20))
    Lock { corner, opposite: corner.plus(at(rng.below(3) - 1, rng.below(3) - 1)) }
  })
}

// Each area still has one color, apart from a cell that had no voters.
fn expect_no_leak(drawn: Grid, settings: Settings, skipped: [Point] = []) -> Text {
  (cleaned, printed) = expect_color_rules(drawn, [], settings, skipped)
  for area in areas(cleaned) {
    colored = area.filter(cell => {
      cleaned[cell] == drawn[cell] or not votes_at(cell, drawn, cleaned).is_empty()
    })

    expect Set.of(colored.map(cell => cleaned[cell])).size <= 1
  }

  printed
}

test "the rules on color hold for any shaded doodle with locks" (seed: u32, settings: Settings) {
  drawn = speckled(filled_doodle(Int(seed)), Int(seed))
  _ = expect_color_rules(drawn, scattered_locks(Int(seed)), settings)
}

test "the rules on color hold for shaded doodles that have edits of every outcome" {
  var printed = ""
  for seed in 0..150 {
    drawn = speckled(filled_doodle(seed), seed)
    printed.add(expect_color_rules(drawn, scattered_locks(seed), Settings {}).1)
  }

  for words in ["\n  move", "\n  erase", "spoil the paint", "cover a locked cell"] {
    expect printed.count(words) >= 5
  }
}

test "no color leaks out of its area in any doodle" (seed: u32, settings: Settings) {
  _ = expect_no_leak(filled_doodle(Int(seed)), settings)
}

test "no color leaks across a diagonal with a knee in it, however large the edit" {
  var printed = ""
  for code in 0..7.pow(3) {
    knee = List.filled_by(3, place => code / 7.pow(place) % 7 - 3)
    drawn = filled_stair(stair(spelled([0, 0, 0] + knee + [0, 0, 0])))
    printed.add(expect_no_leak(drawn, Settings { max_pixels: 6 }))
  }

  expect printed.count("\n  move") >= 100 and printed.count("spoil the paint") >= 5
}

test "no color leaks in any doodle that runs up to the picture's edges" (
  seed: u32,
  settings: Settings,
) {
  _ = expect_no_leak(filled(sketch(doodle(Int(seed), 20, 3)).ink, 20, 20), settings)
}

test "no color leaks around a shaky line along any edge, whichever edit is skipped" {
  (edge, settings) = (each(0..4), Settings { max_pixels: each(3, 6) })
  for seed in 0..25 {
    drawn = filled_along_edge(shaky_row(4 * seed + edge), edge)
    for pixel in suggested_pixels(expect_no_leak(drawn, settings)) {
      _ = expect_no_leak(drawn, settings, [pixel])
    }
  }
}

test "a bump leaves any edge just if one color was drawn on both sides of it" {
  (edge, width, doubled) = (each(0..4), each(1..=3), each(0..=1))
  row = List.filled_by(40, x => at(x, 1)).filter(pixel => not (20 <= pixel.x < 20 + width))
  bump = List.filled_by(width + 2 * doubled, x => at(20 - doubled + x, 0))
  grid = filled_along_edge(row + bump, edge)
  beside_edge = areas(grid).filter(area => area.size < 40)
  for (left, right) in [('g', 'g'), ('.', '.'), ('g', 's'), ('g', '.'), ('.', 's')] {
    var drawn = copy grid
    for cell in areas(grid).flat_map(area => area.keys()) { drawn[cell] = 'a' }
    for cell in beside_edge[0] { drawn[cell] = u8(left) }
    for cell in beside_edge[1] { drawn[cell] = u8(right) }

    printed = expect_no_leak(drawn, Settings {})
    expect printed.count("\n  move") == if left == right { width } else { 0 }
    expect printed.count("spoil the paint") == if left != right { 1 } else { 0 }
  }
}

test "no color leaks across a rough stair, whichever edit is skipped" {
  settings = Settings { max_pixels: each(3, 6) }
  for seed in 0..150 {
    drawn = filled_rough_stair(seed)
    for pixel in suggested_pixels(expect_no_leak(drawn, settings)) {
      _ = expect_no_leak(drawn, settings, [pixel])
    }
  }
}

test "the rules on color hold for a shaded stair, whichever edit is skipped" {
  for seed in 0..300 {
    drawn = speckled(filled_rough_stair(seed), seed)
    for pixel in suggested_pixels(expect_color_rules(drawn, [], Settings {}).1) {
      expect expect_color_rules(drawn, [], Settings {}, [pixel]).0[pixel] == drawn[pixel]
    }
  }
}

// Any edit to a stair is safe for a fill that's on both sides of it, and has a margin.
test "in one even fill, a stroke gets the edits that it would by itself" (
  seed: u32,
  settings: Settings,
) {
  var rng = random.new(Int(seed))
  path = rough_stair(edit rng, 10).map(pixel => pixel.plus(at(2, 2)))
  far = path[path.size - 1]
  rows = text_of(filled(Set.of(path), far.x + 3, far.y + 3))
  outline = rows.replace("g", ".").replace("k", "#").replace("b", "#")
  expect doctor.examine(sprite(rows), settings).findings
    == doctor.examine(sketch(outline), settings).findings
}

test "a cell may be covered just if the rest of its patch is one patch, in every neighborhood" {
  center = at(1, 1)
  for code in 0..3.pow(8) {
    var grid = grid_of("ggg\nggg\nggg")
    for place, cell in center.neighbors() { grid[cell] = "ghk".bytes[code / 3.pow(place) % 3] }

    ink = ink_of(grid)
    own = patches(cells_of(grid, "g"), ink).filter(patch => patch.has(center))[0]
    rest = patches(own.difference(Set.of([center])), ink)
    expect paint.may_cover_all(sprite(text_of(grid)), ink, [center]) == (rest.size == 1)
  }
}
