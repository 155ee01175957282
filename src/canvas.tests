import ./shapes { expect_same_shape, expect_same_strokes }
import ./sketches { at, scribble, sketch }

// Proposes one change to the picture's first stroke that has the pixel.
fn try_change(edit canvas: Canvas, from: Point, to: Point?) -> Refusal? {
  all = strokes.follow_all(canvas.ink)
  stroke = all.first_where(each => each.pixels.has(from)) else panic("no stroke has {from}")
  canvas.apply(Edit { path: stroke.pixels, changes: [Change { from, to }] })
}

fn verdict(rows: Str, from: Point, to: Point?) -> Refusal? {
  var canvas = Canvas(sketch(rows))
  try_change(edit canvas, from, to)
}

test verdict {
  "###../...##", at(2, 0), at(2, 1)             => none
  "###../..###", at(2, 0), none                 => none
  "##@../...##", at(2, 0), at(2, 1)             => :locked
  "###../...##", at(0, 0), at(0, 1)             => :anchored
  "#####/..#../..#..", at(2, 0), none           => :anchored
  "#####", at(2, 0), none                       => :breaks
  "####./....#", at(1, 0), at(2, 1)             => :breaks
  "###../...##/.#...", at(2, 0), at(2, 1)       => :joins
  "#####/#..../#..../#....", at(0, 0), at(1, 0) => :joins
  "#####/..#../..#..", at(2, 1), at(1, 1)       => :joins
  ".###./..#../..#..", at(2, 1), at(1, 1)       => :reshapes
  "#####/#...#/.###.", at(2, 0), at(2, 1)       => :reshapes
  "##../##../..#./...#", at(2, 2), at(2, 1)     => :breaks
  "##.#/###.", at(2, 1), at(2, 0)               => :moves_end
  "##../###./...#", at(2, 1), at(2, 2)          => none
}

test "a stroke can't be joined to one that it already meets somewhere else" {
  expect verdict("..#####../##.....##/..#####..", at(4, 0), at(4, 1)) == :joins
}

test "an outline can't be cut open, though it would still be one piece" {
  expect verdict(".###./#...#/.###.", at(2, 0), none) == :breaks
  expect verdict("#######/#..#..#/#..#..#/#..#..#/#######", at(3, 2), none) == :breaks
}

test "an edit's path can't run from one stroke into another" {
  var canvas = Canvas(sketch("#/####/#...###"))
  path: List<Point> = [at(0, 0), at(0, 1), at(1, 1), at(2, 1), at(3, 1), at(4, 2)]
  changes: List<Change> = [Change { from: at(3, 1), to: at(3, 2) }]
  expect canvas.apply(Edit { path, changes }) == :breaks
  expect canvas.apply(Edit { path: path[1..], changes }) is none
}

test "no cell changes twice" {
  var canvas = Canvas(sketch("###../...##"))
  expect try_change(edit canvas, at(2, 0), at(2, 1)) is none
  expect canvas.ink == sketch("##.../..###").ink
  expect try_change(edit canvas, at(2, 1), at(2, 0)) == :already_edited

  canvas = Canvas(sketch("###../..###"))
  expect try_change(edit canvas, at(2, 0), none) is none
  expect try_change(edit canvas, at(2, 1), at(2, 0)) == :already_edited
}

test "whatever is proposed, the picture keeps its shape" (rows: [u8; 6]) {
  drawn = scribble(rows)
  var canvas = Canvas(drawn)
  for from in drawn.ink {
    for to in from.neighbors().map(cell => some(cell)) + [none] {
      if not canvas.ink.has(from) or role(canvas.ink, from) is not :middle { continue }
      if to is some(cell) and (cell.x < 0 or cell.y < 0) { continue }

      before = copy canvas.ink
      if try_change(edit canvas, from, to) is not none {
        expect canvas.ink == before
      } else {
        expect_same_shape(drawn.ink, canvas.ink)
        expect_same_strokes(drawn.ink, canvas.ink)
      }
    }
  }

  expect canvas.ink.intersection(drawn.ink)
    .all(pixel => role(canvas.ink, pixel) == role(drawn.ink, pixel))
}
