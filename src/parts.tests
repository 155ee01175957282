import ./figures { Flatness, spelled, stair }
import ./ruler { is_straight }

fn parts_of(steps: Str) -> Int { count(stair(steps)) }

test parts_of {
  "5"                  => 1
  "2 3 2 3 2 3"        => 1
  "5 3 2 1 1 2v 3v 5v" => 1
  "1 4 3 2 1"          => 1
  "1 1 2 4 2"          => 1
  "4 2 3 1 1"          => 2
  "2 2 3 3 2 2 3 3"    => 2
  "1 1 2 1 2v 1 1"     => 2
  "4 3 2 1 2 3 4"      => 2
}

fn trend_of(steps: Str) -> Int { gradual_trend(stair(steps)) }

test trend_of {
  "1 1 2 2 4" => 1
  "3 2 2 1 1" => -1
  "3 3 2 2"   => 0
  "1 2 3 2 2" => 0
}

// Tries making each end step longer, in either direction if it's a lone pixel.
fn is_curve(steps: [Int]) -> Bool {
  if steps.size <= 2 { return true }

  inner = steps[1..steps.size - 1]
  firsts = lengthened(steps[0])
  lasts = lengthened(steps[steps.size - 1])
  firsts.any(first => lasts.any(last => {
    whole = [first] + inner + [last]
    whole.is_sorted() or whole.reversed().is_sorted()
  }))
}

fn lengthened(step: Int) -> List<Int> {
  List.filled_by(21, at => at - 10).filter(other => other * step >= step * step)
}

test "one part covers a stair just if it's straight or its steps are in order" (
  first: Flatness,
  rest: List<Flatness>,
) {
  steps = ([first] + rest.first_items(5)).map(step => Int(step))
  path = stair(spelled(steps))
  expect (reach(path) == path.size - 1) == (is_straight(path) or is_curve(steps))
}

test "a seam lies between two even parts that aren't one" (rest: List<Flatness>) {
  path = stair(spelled([1] + rest.map(step => Int(step))))
  expect count(path) == count(path.reversed())
  for seam in seams(path) {
    expect seam.first < seam.shared_first <= seam.shared_last < seam.last
    expect count(path[seam.first..=seam.shared_last]) == 1
    expect count(path[seam.shared_first..=seam.last]) == 1
    expect count(path[seam.first..=seam.last]) == 2
  }
}
