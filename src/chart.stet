// The record of one picture's treatment: the edits that were made, and those that were rejected.
import ./canvas { Canvas, Refusal }
import ./edits { Edit, Flaw, Suggestion }
import ./picture { Picture }

// The edit was made unless there's a refusal.
pub data Finding { flaw: Flaw, proposal: Edit, refusal: Refusal? }

pub type Chart {
  pub readonly canvas: Canvas,
  pub readonly findings: List<Finding> = [],
  pub readonly edit_count: Int = 0,
}

pub fn Chart.new(take drawn: Picture) -> Chart { Chart { canvas: Canvas(drawn) } }

// Treats one flaw with the smallest edit that the canvas accepts, and returns that edit. If it
// refuses them all, the smallest is recorded as rejected. `of_size` lists the edits, best first.
pub fn Chart.treat(edit self, max_pixels: Int, of_size: fn(Int) -> List<Suggestion>) -> Edit? {
  var rejected: Finding? = none
  for size in 1..=max_pixels {
    for each in of_size(size) {
      // allow(slow-guard): a proposal covers only a few steps of a stroke.
      refusal = @canvas.apply(each.proposal)
      finding = Finding { flaw: each.flaw, proposal: each.proposal, refusal }
      if refusal is none {
        @findings.push(finding)
        @edit_count += 1
        return each.proposal
      }

      if rejected is none { rejected = finding }
    }
  }

  if rejected is some(finding) { @findings.push(finding) }
  none
}

pub fn Chart.forget_rejections(edit self) { @findings.retain(finding => finding.refusal is none) }
