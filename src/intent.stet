// Some seams are part of the drawing, though a small edit could close them. This tells them apart.
import ./edits { Flaw }
import ./parts { Seam, gradual_trend }
import ./point { Point }
import ./ruler { is_straight }
import ./stairs { flatnesses }

// Returns the flaws that this seam may be treated for, which is none if it looks deliberate.
pub fn suspects(stair: [Point], seam: Seam) -> List<Flaw> {
  before = longest_part(stair[..=seam.shared_last].reversed()).reversed()
  after = longest_part(stair[seam.shared_first..])
  is_s_curve = gradual_trend(before) * gradual_trend(after) < 0
  if is_s_curve or is_bevel(stair) { return [] }
  if is_patterned_line(before) or is_patterned_line(after) { return [:wobble] }
  [:wobble, :reversal]
}

fn longest_part(stair: [Point]) -> List<Point> { stair[..=parts.reach(stair)] }

// Two parallel lines that are joined by a diagonal, as in 4 1 1 4.
fn is_bevel(stair: [Point]) -> Bool {
  steps = flatnesses(stair)
  if steps.size < 4 { return false }

  (first, last) = (steps[0], steps[steps.size - 1])
  (min(first, last) >= 2 or max(first, last) <= -2)
    and steps[1..steps.size - 1].all(step => step == 0)
}

// Steps such as 2 3 2 3 2 go up and down because they're a true line, so they aren't reversals.
fn is_patterned_line(piece: [Point]) -> Bool {
  var steps = flatnesses(piece)
  steps.dedup()
  steps.size >= 6 and is_straight(piece)
}
