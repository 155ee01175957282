import ./sketches { listed, scribble, sketch }

fn strokes_of(rows: Str) -> Text {
  follow_all(sketch(rows).ink).map(stroke => listed(stroke.pixels)).join(" ")
}

test strokes_of {
  "#"              => ""
  "##/##"          => ""
  "##"             => "(0,0)(1,0)"
  "##./.##"        => "(0,0)(1,0)(1,1)(2,1)"
  "###/.#./.#."    => "(0,0)(1,0) (1,0)(2,0) (1,0)(1,1)(1,2)"
  "##../####"      => "(1,1)(2,1)(3,1)"
  ".##./#..#/.##." => "(1,0)(2,0)(3,1)(2,2)(1,2)(0,1)(1,0)"
  ".#../#.##/.#.." => "(2,1)(3,1) (2,1)(1,2)(0,1)(1,0)(2,1)"
}

test "only a loop that meets nothing else is a ring" {
  expect follow_all(sketch(".#./#.#/.#.").ink)[0].is_ring
  expect follow_all(sketch(".#../#.##/.#..").ink).all(stroke => not stroke.is_ring)
}

test "every link of the thin ink is followed exactly once" (rows: [u8; 6]) {
  ink = scribble(rows).ink
  var crossings = Map<(Point, Point), Int>()
  for stroke in follow_all(ink) {
    for at in 1..stroke.pixels.size {
      crossings.increment((stroke.pixels[at - 1], stroke.pixels[at]))
      crossings.increment((stroke.pixels[at], stroke.pixels[at - 1]))
    }

    inside = stroke.pixels[1..stroke.pixels.size - 1]
    expect inside.all(pixel => role(ink, pixel) is :middle)
  }

  var expected = Map<(Point, Point), Int>()
  for a in ink {
    for b in links(ink, a) {
      if role(ink, a) != :solid or role(ink, b) != :solid { expected[(a, b)] = 1 }
    }
  }

  expect crossings == expected
}

fn piece_of(rows: Str, cells: [(Int, Int)]) -> Text {
  listed(piece_around(sketch(rows).ink, cells.map(((x, y)) => Point { x, y })))
}

test piece_of {
  "#######", [(3, 0)]             => "(4,0)(3,0)(2,0)"
  "#######", [(1, 0), (4, 0)]     => "(0,0)(1,0)(2,0)(3,0)(4,0)(5,0)"
  "#/######/#", [(1, 1), (3, 1)]  => "(4,1)(3,1)(2,1)(1,1)(0,1)"
  ".#./#.#/.#.", [(1, 0), (2, 1)] => "(1,2)(0,1)(1,0)(2,1)(1,2)"
}
