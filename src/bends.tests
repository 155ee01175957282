import ./figures { Flatness, spelled, stair }
import ./ruler { is_straight }
import ./sketches { listed }

fn bends_in(steps: Str) -> Text {
  pixels = stair(steps)
  listed(find(Set.of(pixels), Stroke { pixels, is_ring: false }).keys())
}

test bends_in {
  "20 1 1 1 1 1 1 1 1 1 1 1 1" => "(18,0)(20,1)"
  "20 1 1 1 1 1"               => ""
  "3 3 3 3 3 3 1 3 3 3 3 3 3"  => ""
  "9 6 4 3 2 2 1 1 1 2v 3v 6v" => ""
}

test "the longest straight pieces are those found by trying every piece" (rest: List<Flatness>) {
  path = stair(spelled([1] + rest.first_items(12).map(step => Int(step))))
  var expected = List<Span>()
  for first in 0..path.size {
    for last in first..path.size {
      grows_back = first > 0 and is_straight(path[first - 1..=last])
      grows_on = last < path.size - 1 and is_straight(path[first..=last + 1])
      if is_straight(path[first..=last]) and not grows_back and not grows_on {
        expected.push(Span { first, last })
      }
    }
  }

  expect longest_straights(path) == expected
}
