// Examines a whole picture.
import ./bumps
import ./chart { Chart }
import ./corners
import ./picture { Picture }
import ./point { Point }
import ./steps
import ./straights
import ./strokes { Stroke }

// The search grows quickly with the size of an edit, and a larger one would hardly be local.
pub type EditSize = Int where 1 <= it <= 6

pub data Settings { max_pixels: EditSize = 3, cuts_square_corners: Bool = false }

// One edit can make room for another, so this goes over the picture until a round changes nothing.
// That has to happen, since each edit uses up a drawn pixel. The rejections are that last round's.
pub fn examine(take drawn: Picture, settings: Settings) -> Chart {
  // So the claims of Chart and Canvas are about this picture.
  claim identical(result.canvas.drawn, old drawn)

  var chart = Chart(drawn), is_upward = false
  loop {
    chart.forget_rejections()
    edit_count = chart.edit_count
    round = strokes.follow_all(chart.canvas.ink)
    if is_upward {
      treat_in_turn(edit chart, round.reversed(), settings)
    } else {
      for stroke in round { treat(edit chart, stroke, settings) }
    }

    if chart.edit_count == edit_count and not is_upward { return chart }

    // In close hatching, each stroke may be waiting for the next to get out of its way. A plain
    // round would free only a few of them.
    is_upward = not is_upward and chart.findings.any(each => each.refusal == :joins)
  }
}

// Treats each stroke, and comes back to one that had no room as soon as the ink in its way moves.
fn treat_in_turn(edit chart: Chart, round: [Stroke], settings: Settings) {
  var turns = List.filled_by(round.size, at => at), done = 0
  var wanted = Map<Point, Int>()  // the stroke that couldn't move to this cell
  var waiting = Set<Int>()
  while turns.get(done) is some(at) {
    done += 1
    (edit_count, finding_count) = (chart.edit_count, chart.findings.size)
    treat(edit chart, round[at], settings)

    // A stroke that's been edited has to be followed again, in the next round.
    if chart.edit_count == edit_count { waiting.add(at) }
    for finding in chart.findings[finding_count..] {
      if finding.refusal == :joins {
        for cell in finding.proposal.added() { wanted[cell] = at }
      } else if finding.refusal is none {
        for cell in finding.proposal.erased().flat_map(pixel => pixel.neighbors().list()) {
          if wanted.get(cell) is some(other) and waiting.swap_remove(other) { turns.push(other) }
        }
      }
    }
  }
}

// A stroke's steps mean little until its corners and bumps are gone, so after an edit to those it's
// followed again in the next round.
fn treat(edit chart: Chart, stroke: Stroke, settings: Settings) {
  if straights.is_true_line(chart.canvas.drawn.ink, stroke) { return }

  edit_count = chart.edit_count
  corners.treat(edit chart, stroke, settings.cuts_square_corners, settings.max_pixels)
  if straights.has_even_steps(chart.canvas.drawn.ink, stroke.pixels) { return }

  if chart.edit_count == edit_count { bumps.treat(edit chart, stroke, settings.max_pixels) }
  if chart.edit_count == edit_count { steps.treat(edit chart, stroke, settings.max_pixels) }
}
