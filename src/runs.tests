import ./figures { walk }
import ./ruler { is_straight }
import ./sketches { sketch }
import ./strokes

fn runs_of(rows: Str) -> Text {
  path = strokes.follow_all(sketch(rows).ink)[0].pixels
  split(path).map(run => "{run.pixels[0]} {run.line.rise}/{run.line.run}").join(", ")
}

test runs_of {
  "####"                        => "(0,0) 0/1"
  "#/#/#"                       => "(0,0) 1/0"
  "....##/..##/##"              => "(5,0) -1/2"
  "##/..###/.....##/.......###" => "(0,0) 2/5"
  "###/..#/..#"                 => "(0,0) 0/1, (2,0) 1/0"
  "####/....#/.....#/......#"   => "(0,0) 0/1, (3,0) 1/1"
}

test "step sizes" {
  expect step_sizes(walk(Point { x: 0, y: 0 }, [0, 0, 1, 1, 0, 1, 2, 2])) == [3, 1, 2, 3]
}

table Turn | eighths: Int {
  left     | 7
  ahead    | 0
  right    | 1
}

test "the runs cover the path in order, and no fewer could" (turns: List<Turn>) {
  var moves: List<Int> = [0]
  for turn in turns.first_items(40) { moves.push(moves[moves.size - 1] + turn.eighths) }
  path = walk(Point { x: 0, y: 0 }, moves)

  var fewest: List<Int> = [0]
  for end in 1..path.size {
    var best = path.size
    for start in 0..end {
      if is_straight(path[start..=end]) { best = min(best, fewest[start] + 1) }
    }

    fewest.push(best)
  }

  runs = split(path)
  expect runs.size == fewest[path.size - 1]

  var covered: List<Point> = [path[0]]
  for run in runs {
    expect run.pixels[0] == covered[covered.size - 1]
    covered.extend(run.pixels[1..])
  }

  expect covered == path
}
