// Turns down the suggestions that `--skip` names. The doctor isn't asked again, so nothing is
// offered in their place.
import ./chart { Chart, Finding, listed_changes }
import ./point { Point }

// A pixel that stands for the edit that would move or erase it.
pub data Skip { pixel: Point }

pub Skip is Shown {
  fn text(self) -> Text { "{@pixel.x},{@pixel.y}" }
}

pub Skip is FromText {
  misfit = "has to be X,Y"

  fn read(text: Str) -> Skip? {
    (x, some(y)) = text.cut(',') else return none
    Skip { pixel: Point { x: try x.parse_digits(10), y: try y.parse_digits(10) } }
  }
}

// No suggested edit would move or erase this pixel.
pub data NotSuggested { pixel: Point }

// Returns the chart without each edit that would move or erase one of the pixels. A later edit may
// have been safe only because of one of those, so the rest are made again, from the drawing.
pub fn leave_out(take suggested: Chart, pixels: [Point]) -> Chart {
  spec usual = old suggested
  claim succeeds == every pixel in pixels {
    any change in listed_changes(usual.findings) { change.from == pixel }
  }

  claim if pixels.is_empty() { succeeds and identical(result, usual) }
  claim if succeeds { identical(result.canvas.drawn, usual.canvas.drawn) }
  claim if succeeds { is_relisted(usual.findings, pixels, result.findings) }

  // The pixels of a skipped edit stay as they were drawn.
  claim if succeeds {
    every finding in usual.findings {
      if finding.refusal is none and is_named(finding, pixels) {
        every change in finding.proposal.changes { result.canvas.ink.has(change.from) }
      }
    }
  }

  // No pixel is moved or erased unless just that was suggested.
  claim if succeeds {
    every change in listed_changes(result.findings) { listed_changes(usual.findings).has(change) }
  }

  if pixels.is_empty() { return suggested }

  edited = Set.of(suggested.changes().map(change => change.from))
  for pixel in pixels {
    if not edited.has(pixel) { fail NotSuggested { pixel } }
  }

  named = Set.of(pixels)
  var chart = Chart(suggested.canvas.drawn)
  for at, finding in suggested.findings {
    invariant identical(chart.canvas.drawn, usual.canvas.drawn)
    invariant is_relisted(usual.findings[..at], pixels, chart.findings)

    if finding.refusal is some(refusal) {
      chart.reject(finding, refusal)
    } else if finding.proposal.changes.any(change => named.has(change.from)) {
      chart.reject(finding, :skipped)
    } else {
      chart.retry(finding)
    }
  }

  proof lists_only_the_rest(usual.findings, pixels, chart.findings)
  proof skipped_pixels_stay(usual, pixels, chart)
  chart
}

spec fn is_named(finding: Finding, pixels: [Point]) -> Bool {
  any change in finding.proposal.changes { pixels.has(change.from) }
}

// The same edits are listed in the same order. A rejected one keeps its reason, and any other is
// marked as skipped just if it was named.
spec fn is_relisted(before: [Finding], pixels: [Point], after: [Finding]) -> Bool {
  after.size == before.size and every at in 0..before.size {
    after[at].flaw == before[at].flaw
      and after[at].proposal == before[at].proposal
      and if before[at].refusal is none {
        (after[at].refusal == :skipped) == is_named(before[at], pixels)
      } else {
        after[at].refusal == before[at].refusal
      }
  }
}

proof fn lists_only_the_rest(before: [Finding], pixels: [Point], after: [Finding]) {
  require is_relisted(before, pixels, after)
  claim every made in after {
    if made.refusal is none { before.has(made) and not is_named(made, pixels) }
  }

  claim every change in listed_changes(after) { listed_changes(before).has(change) }
}

proof fn skipped_pixels_stay(before: Chart, pixels: [Point], after: Chart) {
  require is_relisted(before.findings, pixels, after.findings)
  require identical(after.canvas.drawn, before.canvas.drawn)
  claim every finding in before.findings {
    if finding.refusal is none and is_named(finding, pixels) {
      every change in finding.proposal.changes { after.canvas.ink.has(change.from) }
    }
  } by {
    lists_only_the_rest(before.findings, pixels, after.findings)
    prove every change in finding.proposal.changes { after.canvas.ink.has(change.from) } by {
      prove listed_changes(before.findings).has(change)
      prove every made in after.findings {
        if made.refusal is none {
          every other in made.proposal.changes { other.from != change.from }
        }
      }

      prove every other in listed_changes(after.findings) { other.from != change.from }
    }
  }
}
