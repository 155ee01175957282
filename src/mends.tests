import ./figures { Flatness, spelled, stair, steps_of }

fn all_closing(path: [Point], size: Int) -> List<Suggestion> {
  closing(path, Span { first: 1, last: path.size - 2 }, parts.seams(path)[0], size)
}

fn best_mend(steps: Str) -> Text {
  path = stair(steps)
  for size in 1..=3 {
    if all_closing(path, size).first() is some(best) {
      return "{best.flaw.name} {size}: {steps_of(changed(path, best.proposal.changes))}"
    }
  }

  "none"
}

test best_mend {
  "2 2 3 1 2 2"         => "wobble 1: 2 2 2 2 2 2"
  "3v 3v 2v 4v 3v 3v"   => "wobble 1: 3v 3v 3v 3v 3v 3v"
  "2 3 2 3 2 2 3 3 2 3" => "wobble 1: 2 3 2 3 2 3 2 3 2 3"
  "3 3 3 1 3 3 3"       => "wobble 2: 3 3 2 3 2 3 3"
  "1 1 1 2 2v 1 1 1"    => "wobble 2: 1 1 1 1 1 1 1 1 1"
  "5 3 4 2 1 1"         => "reversal 1: 5 4 3 2 1 1"
  "4 2 1 2 1 1 2v 4v"   => "reversal 1: 4 2 2 1 1 1 2v 4v"
  "4 2 3 1"             => "reversal 1: 4 3 2 1"
  "1 1 2 1 1 2v 1 1"    => "none"
  "12 1 12"             => "none"
}

// Returns the stair with one pixel moved from a step to the next, or back, in every possible way.
fn nudged(steps: [Int]) -> List<List<Int>> {
  var results = List<List<Int>>()
  for at in 1..steps.size {
    for shift in [-1, 1] {
      var next = copy steps
      next[at - 1] += shift
      next[at] -= shift
      if next.all(step => step >= 0) { results.push(next) }
    }
  }

  results
}

test "no smaller edit is missed, in any stair of five steps of up to four pixels" {
  for code in 0..1024 {
    steps = List.filled_by(5, at => (code >> (2 * at)) & 3)
    path = stair(spelled(steps))
    if parts.count(path) != 2 { continue }

    // Moving a step's end twice moves two pixels, but moving one pixel twice isn't allowed.
    var reached: List<List<Int>> = [steps]
    for size in 1..=2 {
      reached = reached.flat_map(nudged)
      even = reached.map(each => stair(spelled(each))).filter(other => {
        is_better = is_straight(other) or stairs.roughness(other) <= stairs.roughness(path) - size
        is_near = other.all(pixel => (pixel.y - path[pixel.x].y).abs() <= 1)
        parts.count(other) == 1 and is_better and is_near
      })

      found = all_closing(path, size).map(each => changed(path, each.proposal.changes))
      expect Set.of(found) == Set.of(even)
      if not even.is_empty() { break }
    }
  }
}

test "every suggestion leaves fewer parts or more gradual steps, and keeps the ends" (
  rest: List<Flatness>,
) {
  path = stair(spelled([1] + rest.first_items(10).map(step => Int(step))))
  for seam in parts.seams(path) {
    for size in 1..=3 {
      for each in closing(path, Span { first: 1, last: path.size - 2 }, seam, size) {
        mended = changed(path, each.proposal.changes)
        expect each.proposal.changes.size == size
        expect (parts.count(mended), stairs.roughness(mended))
          < (parts.count(path), stairs.roughness(path))
        expect mended.first() == path.first() and mended.last() == path.last()
      }
    }
  }
}
