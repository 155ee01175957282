import ./figures { stair }
import ./sketches { sketch }
import ./strokes

fn stairs_of(rows: Str) -> Text {
  path = strokes.follow_all(sketch(rows).ink)[0].pixels
  split(path).map(span => "{path[span.first]}-{path[span.last]}").join(" ")
}

test stairs_of {
  "###/...#/....#/....#" => "(0,0)-(4,3)"
  "###/..#/..#"          => "(0,0)-(2,0) (2,0)-(2,2)"
  "..#/##.##"            => "(0,1)-(2,0) (2,0)-(4,1)"
  "..###/##...##"        => "(0,1)-(4,0) (2,0)-(6,1)"
}

test "rows are flat and columns are steep" {
  expect flatnesses(stair("3 1 2v")) == [2, 0, -1]
  expect roughness(stair("3 1 2v")) == 5
  expect roughness(stair("2 2 2")) == 0
}
