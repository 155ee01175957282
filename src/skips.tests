import ./doctor { Settings }
import ./picture { Picture }
import ./sketches { drawing, sketch, sprite, stair }

fn at(x: Int, y: Int) -> Point { Point { x, y } }

fn skipping(drawn: Picture, pixels: [Point]) -> Chart {
  leave_out(doctor.examine(drawn, Settings {}), pixels)
}

fn verdicts(drawn: Picture, pixels: [Point]) -> Text {
  skipping(drawn, pixels).findings.map(each => each.refusal?.name else "made").join(", ")
}

test "any pixel of an edit skips all of it" {
  drawn = sketch("######..######/......##")
  for pixels in [[at(6, 1), at(6, 1)], [at(7, 1), at(7, 1)], [at(6, 1), at(7, 1)]] {
    expect verdicts(drawn, pixels) == "skipped"
    expect skipping(drawn, pixels).canvas.ink == drawn.ink
  }
}

test "only a pixel that a suggested edit would move or erase can be skipped" {
  drawn = sketch("#####.#####/.....#//#####.#####/.....@")
  pixel = each(at(5, 0), at(4, 0), at(5, 4), at(99, 99))
  expect skipping(drawn, [at(5, 1), pixel]) fails NotSuggested { .. }
}

test "an edit that needed a skipped one out of its way is rejected, and so on down the list" {
  hatching = [0, 3, 6].flat_map(y => stair("2 2 4 1 1 2 2 2").map(pixel => pixel.plus(at(0, y))))
  drawn = sketch(drawing(hatching))
  expect verdicts(drawn, []) == "made, made, made"
  expect verdicts(drawn, [at(7, 8)]) == "skipped, joins, joins"
  expect verdicts(drawn, [at(7, 5)]) == "made, skipped, joins"
  expect verdicts(drawn, [at(7, 2), at(7, 8)]) == "skipped, joins, skipped"
}

test "an edit that built on a skipped one in its own stroke is rejected" {
  for (rows, pixel, expected) in [
    ("#/.#.###/.##", at(1, 2), "skipped, reshapes"),
    ("#/.#.##/..#..##/.......###", at(2, 2), "skipped, breaks"),
  ] {
    expect verdicts(sketch(rows), []) == "made, made"
    expect verdicts(sketch(rows), [pixel]) == expected
  }
}

test "an edit beside a skipped one is made if it's still safe" {
  for (rows, pixel, expected) in [
    ("#.....#/.#.###.##/..#", at(6, 0), "#.....#/.#####.##"),
    ("###/..#/...###", at(2, 0), "###/..##/....##"),
  ] {
    expect verdicts(sketch(rows), [pixel]) == "skipped, made"
    expect skipping(sketch(rows), [pixel]).canvas.ink == sketch(expected).ink
  }
}
