// Treats a stroke's uneven steps: wobbles in its straight parts, and reversals in its curves.
import ./bends
import ./chart { Chart }
import ./edits { changed }
import ./intent
import ./mends
import ./parts
import ./point { Point }
import ./runs { step_sizes }
import ./stairs
import ./straights
import ./strokes { Stroke }

// Returns true if it made any edit.
pub fn treat(edit chart: Chart, stroke: Stroke, max_pixels: Int) -> Bool {
  // A ring starts with its top step, which its last stair also needs.
  overlap = if stroke.is_ring { step_sizes(stroke.pixels)[0] } else { 1 }
  path = stroke.pixels + stroke.pixels[1..overlap]
  side_ends = bends.find(chart.canvas.ink, stroke)
  var is_edited = false
  for span in stairs.split(path).flat_map(whole => bends.cut(path, whole, side_ends)) {
    stair = path[span.first..=span.last]

    // If an edit to the stair before has shortened the step that they share, this one waits for
    // the next round.
    if not stair.all(pixel => chart.canvas.ink.has(pixel)) { continue }
    if straights.has_even_steps(chart.canvas.ink, stair) { continue }

    sizes = step_sizes(stair)
    head = held_pixels(sizes[0], stroke.is_ring or span.first > 0)
    tail = held_pixels(sizes[sizes.size - 1], stroke.is_ring or span.last < path.size - 1)

    // The steps decide which end to start from, so that mirror images are treated alike.
    steps = stairs.flatnesses(stair)
    is_mended = if steps >= steps.reversed() {
      treat_stair(edit chart, stair, head, tail, max_pixels)
    } else {
      treat_stair(edit chart, stair.reversed(), tail, head, max_pixels)
    }

    if is_mended { is_edited = true }
  }

  is_edited
}

// Returns how many pixels stay put at one end of a stair. If the stroke carries on from there, it's
// enough to keep a round top from becoming a point, and a square corner from becoming a doubled
// one.
fn held_pixels(step_size: Int, carries_on: Bool) -> Int {
  if not carries_on { 1 } else if step_size <= 2 { 2 } else { 3 }
}

// Returns true if it made any edit.
fn treat_stair(edit chart: Chart, drawn: [Point], head: Int, tail: Int, max_pixels: Int) -> Bool {
  var stair = copy drawn, seams = parts.seams(stair), index = 0, is_edited = false
  while seams.get(index) is some(seam) {
    free = stairs.Span { first: head, last: stair.size - 1 - tail }
    suspects = intent.suspects(stair, seam)
    outcome = chart.offer_smallest(max_pixels, size => {
      mends.closing(stair, free, seam, size).filter(each => suspects.has(each.flaw))
    })

    if outcome is some(made) {
      stair = changed(stair, made.changes)
      seams = parts.seams(stair)
      is_edited = true
    } else {
      index += 1
    }
  }

  is_edited
}
