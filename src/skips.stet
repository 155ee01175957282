// Turns down the suggestions that `--skip` names. The doctor isn't asked again, so nothing is
// offered in their place.
import ./chart { Chart }
import ./point { Point }

// A pixel that stands for the edit that would move or erase it.
pub data Skip { pixel: Point }

pub Skip is Shown {
  fn text(self) -> Text { "{@pixel.x},{@pixel.y}" }
}

pub Skip is FromText {
  misfit = "has to be X,Y"

  fn read(text: Str) -> Skip? {
    (x, some(y)) = text.cut(',') else return none
    Skip { pixel: Point { x: try x.parse_digits(10), y: try y.parse_digits(10) } }
  }
}

// No suggested edit would move or erase this pixel.
pub data NotSuggested { pixel: Point }

// Returns the chart without each edit that would move or erase one of the pixels. A later edit may
// have been safe only because of one of those, so the rest are made again, from the drawing.
pub fn leave_out(take suggested: Chart, pixels: [Point]) -> Chart {
  if pixels.is_empty() { return suggested }

  edited = Set.of(suggested.changes().map(change => change.from))
  for pixel in pixels {
    if not edited.has(pixel) { fail NotSuggested { pixel } }
  }

  named = Set.of(pixels)
  var chart = Chart(suggested.canvas.drawn)
  for finding in suggested.findings {
    if finding.refusal is some(refusal) {
      chart.reject(finding, refusal)
    } else if finding.proposal.changes.any(change => named.has(change.from)) {
      chart.reject(finding, :skipped)
    } else {
      chart.retry(finding)
    }
  }

  chart
}
