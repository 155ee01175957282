// Examines a whole picture.
import ./bumps
import ./chart { Chart }
import ./corners
import ./picture { Picture }
import ./steps
import ./straights
import ./strokes { Stroke }

// The search grows quickly with the size of an edit, and a larger one would hardly be local.
pub type EditSize = Int where 1 <= it <= 6

pub data Settings { max_pixels: EditSize = 3, cuts_square_corners: Bool = false }

// One edit can make room for another, so this goes over the picture until a round changes nothing.
// That has to happen, since each edit uses up a drawn pixel. The rejections are that last round's.
pub fn examine(take drawn: Picture, settings: Settings) -> Chart {
  // So the claims of Chart and Canvas are about this picture.
  claim identical(result.canvas.drawn, old drawn)

  var chart = Chart(drawn), is_upward = false
  loop {
    chart.forget_rejections()
    edit_count = chart.edit_count
    var round = strokes.follow_all(chart.canvas.ink)
    if is_upward { round.reverse() }
    for stroke in round { treat(edit chart, stroke, settings) }

    if chart.edit_count == edit_count and not is_upward { return chart }

    // In close hatching, each stroke may be waiting for the next to get out of its way. Going down
    // the picture would free only one of them in each round.
    is_upward = not is_upward and chart.findings.any(each => each.refusal == :joins)
  }
}

// A stroke's steps mean little until its corners and bumps are gone, so after an edit to those it's
// followed again in the next round.
fn treat(edit chart: Chart, stroke: Stroke, settings: Settings) {
  if straights.is_true_line(chart.canvas.drawn.ink, stroke) { return }

  edit_count = chart.edit_count
  corners.treat(edit chart, stroke, settings.cuts_square_corners, settings.max_pixels)
  if straights.has_even_steps(chart.canvas.drawn.ink, stroke.pixels) { return }

  if chart.edit_count == edit_count { bumps.treat(edit chart, stroke, settings.max_pixels) }
  if chart.edit_count == edit_count { steps.treat(edit chart, stroke, settings.max_pixels) }
}
