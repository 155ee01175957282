// Examines a whole picture.
import ./bumps
import ./chart { Chart, Finding }
import ./corners
import ./picture { Picture }
import ./steps
import ./straights
import ./strokes { Stroke }
import ./turns { Turns }

// The search grows quickly with the size of an edit, and a larger one would hardly be local.
pub type EditSize = Int where 1 <= it <= 6

pub data Settings { max_pixels: EditSize = 3, cuts_square_corners: Bool = false }

// One edit can make room for another, so this goes over the picture until a plain round changes
// nothing. That has to happen, since each edit uses up a drawn pixel. The rejections are that last
// round's, so they're all true of the cleaned picture.
pub fn examine(take drawn: Picture, settings: Settings) -> Chart {
  // So the claims of Chart and Canvas are about this picture.
  claim identical(result.canvas.drawn, old drawn)

  var chart = Chart(drawn)
  while plain_round(edit chart, settings) {
    if chart.findings.any(had_no_room) { crowded_round(edit chart, settings) }
  }

  chart
}

fn had_no_room(finding: Finding) -> Bool { finding.refusal == :joins }

// Treats each stroke once, in reading order. Returns true if it made any edit.
fn plain_round(edit chart: Chart, settings: Settings) -> Bool {
  chart.forget_rejections()
  var is_edited = false
  for stroke in strokes.follow_all(chart.canvas.ink) {
    if treat(edit chart, stroke, settings) { is_edited = true }
  }

  is_edited
}

// In close hatching, each stroke may be waiting for the next to get out of its way, and a plain
// round frees only a few of them. This one comes back to a stroke as soon as the ink in its way
// moves.
fn crowded_round(edit chart: Chart, settings: Settings) {
  chart.forget_rejections()

  // In the plain round, each stroke already had whatever room the earlier ones made. So one that's
  // still stuck is mostly waiting for a later one, and going backward saves it a wasted turn. This
  // also sets the order of these edits in the report.
  round = strokes.follow_all(chart.canvas.ink).reversed()
  var turns = Turns(round.size)
  while turns.next() is some(at) {
    first_new = chart.findings.size
    is_edited = treat(edit chart, round[at], settings)

    // A stroke that's been edited has to be followed again, in the next round.
    if not is_edited { turns.wait(at) }
    for finding in chart.findings[first_new..] { note_room(edit turns, at, finding) }
  }
}

// Tells `turns` of the room that one of this stroke's edits made, or lacked.
fn note_room(edit turns: Turns, stroke: Int, finding: Finding) {
  if finding.refusal is none { turns.make_room(finding.proposal.erased()) }
  if had_no_room(finding) { turns.want(stroke, finding.proposal.added()) }
}

// Returns true if it made any edit. It stops after the first kind of flaw that it can mend, since a
// stroke's steps mean little until its corners and bumps are gone. The next round follows it again.
fn treat(edit chart: Chart, stroke: Stroke, settings: Settings) -> Bool {
  if straights.is_true_line(chart.canvas.drawn.ink, stroke) { return false }
  if corners.treat(edit chart, stroke, settings.cuts_square_corners, settings.max_pixels) {
    return true
  }

  if straights.has_even_steps(chart.canvas.drawn.ink, stroke.pixels) { return false }
  bumps.treat(edit chart, stroke, settings.max_pixels)
    or steps.treat(edit chart, stroke, settings.max_pixels)
}
