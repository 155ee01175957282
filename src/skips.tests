import random
import ./doctor { Settings }
import ./edits { Change, Edit, Suggestion }
import ./figures { hatching, walk }
import ./outcomes { landmarks, verdicts }
import ./picture { Picture }
import ./shapes { expect_same_shape, expect_same_strokes }
import ./sketches { at, doodle, drawing, sketch, sprite }
import ./strokes

fn skipping(drawn: Picture, pixels: [Point]) -> Chart {
  leave_out(doctor.examine(drawn, Settings {}), pixels)
}

test "any pixel of an edit skips all of it" {
  drawn = sketch("######..######/......##")
  for pixels in [[at(6, 1), at(6, 1)], [at(7, 1), at(7, 1)], [at(6, 1), at(7, 1)]] {
    expect verdicts(skipping(drawn, pixels)) == "wobble skipped"
    expect skipping(drawn, pixels).canvas.ink == drawn.ink
  }
}

test "only a pixel that a suggested edit would move or erase can be skipped" {
  drawn = sketch("#####.#####/.....#//#####.#####/.....@")
  pixel = each(at(5, 0), at(4, 0), at(5, 4), at(99, 99))
  expect skipping(drawn, [at(5, 1), pixel]) fails NotSuggested { .. }
}

test "an edit that needed a skipped one out of its way is rejected, and so on down the list" {
  drawn = sketch(drawing(hatching("2 2 4 1 1 2 2 2", 3)))
  expect verdicts(skipping(drawn, [])) == "wobble made, wobble made, wobble made"
  expect verdicts(skipping(drawn, [at(7, 8)])) == "wobble skipped, wobble joins, wobble joins"
  expect verdicts(skipping(drawn, [at(7, 5)])) == "wobble made, wobble skipped, wobble joins"
  expect verdicts(skipping(drawn, [at(7, 2), at(7, 8)]))
    == "wobble skipped, wobble joins, wobble skipped"
}

test "an edit that built on a skipped one in its own stroke is rejected" {
  for (rows, pixel, flaw, reason) in [
    ("#/.#.###/.##", at(1, 2), "doubled_corner", "reshapes"),
    ("#/.#.##/..#..##/.......###", at(2, 2), "wobble", "breaks"),
  ] {
    expect verdicts(skipping(sketch(rows), [])) == "{flaw} made, wobble made"
    expect verdicts(skipping(sketch(rows), [pixel])) == "{flaw} skipped, wobble {reason}"
  }
}

test "an edit beside a skipped one is made if it's still safe" {
  for (rows, pixel, flaw, expected) in [
    ("#.....#/.#.###.##/..#", at(6, 0), "wobble", "#.....#/.#####.##"),
    ("###/..#/...###", at(2, 0), "doubled_corner", "###/..##/....##"),
  ] {
    expect verdicts(skipping(sketch(rows), [pixel])) == "{flaw} skipped, wobble made"
    expect skipping(sketch(rows), [pixel]).canvas.ink == sketch(expected).ink
  }
}

// The first edit covers the tip of the band, and the second the cell that held it on.
test "a band of paint isn't cut, once the edit that would have shortened it is skipped" {
  var suggested = Chart(sprite("kkkkk/...wwkkkk/..w"))
  for x in [4, 3] {
    path = strokes.follow_all(suggested.canvas.ink)[0].pixels
    proposal = Edit { path, changes: [Change { from: at(x, 0), to: at(x, 1) }] }
    expect suggested.offer(Suggestion { flaw: :wobble, proposal })
  }

  expect leave_out(suggested, [at(4, 0)]).findings[1].refusal == :spoils_paint
}

// Skips about a third of the edits, each by any of its pixels.
fn expect_skip_rules(suggested: Chart, seed: Int) -> Chart {
  var rng = random.new(seed)
  chosen = suggested.findings.filter(each => each.refusal is none and rng.below(3) == 0)
  chart = leave_out(suggested, chosen.filter_map(each => rng.choice(each.proposal.erased())))
  (drawn, cleaned) = (suggested.canvas.drawn.ink, chart.canvas.ink)
  expect_same_shape(drawn, cleaned)
  expect_same_strokes(drawn, cleaned)
  expect chosen.all(each => cleaned.has_all(Set.of(each.proposal.erased())))
  expect chart.findings.map(each => each.proposal) == suggested.findings.map(each => each.proposal)
  for index, usual in suggested.findings {
    expect (chart.findings[index].refusal == :skipped) == chosen.has(usual)
    if usual.refusal is not none { expect chart.findings[index] == usual }
  }

  chart
}

test "the rules on skips hold for any doodle, whatever is skipped" (seed: u32, settings: Settings) {
  drawn = sketch(doodle(Int(seed), 24, 3, blot_count: 3))
  _ = expect_skip_rules(doctor.examine(drawn, settings), Int(seed))
}

// This judges each edit on the whole picture, with no path.
test "in a shaky line, each other edit is made just if it makes no end, junction or solid" {
  var refused = 0, rerouted = 0
  for seed in 0..1000 {
    var rng = random.new(seed)
    line = walk(at(0, 24), List.filled_by(24, _ => [0, 0, 0, 0, 1, 1, 1, 2, 7][rng.below(9)]))
    suggested = doctor.examine(sketch(drawing(line)), Settings { max_pixels: 1 + seed % 6 })
    var ink = Set.of(line)
    for index, finding in expect_skip_rules(suggested, seed).findings {
      if finding.refusal == :skipped or suggested.findings[index].refusal is not none { continue }

      proposal = finding.proposal
      after = ink.difference(Set.of(proposal.erased())).union(Set.of(proposal.added()))
      expect (finding.refusal is none) == (landmarks(after) == landmarks(ink))
      if not ink.has_all(Set.of(proposal.path)) { rerouted += 1 }
      if finding.refusal is none { ink = after } else { refused += 1 }
    }
  }

  expect refused >= 10 and rerouted >= 10
}
