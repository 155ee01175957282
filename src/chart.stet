// The record of one picture's treatment: the edits that were made, and those that were rejected.
import ./canvas { Canvas, Refusal, is_redrawn }
import ./edits { Change, Edit, Flaw, Suggestion }
import ./picture { Picture }
import ./point { Point, are_close }

// The edit was made unless there's a refusal.
pub data Finding { flaw: Flaw, proposal: Edit, refusal: Refusal? }

type Rejection = Finding where it.refusal is not none

pub type Chart {
  pub readonly canvas: Canvas,
  pub readonly findings: List<Finding> = [],
  rejections: Set<List<Change>> = Set(),  // the changes of each rejected finding
}
  // The listed changes, all together, turn the drawing into the cleaned picture.
  claim is_redrawn(@canvas.drawn.ink, listed_changes(@findings), @canvas.ink)

  // Each of them shows: its pixel was drawn and is gone, and its new cell wasn't drawn as ink. So
  // none undoes another or carries a pixel further, and a pixel's one move is to a cell that it
  // touched.
  claim every change in listed_changes(@findings) {
    @canvas.drawn.ink.has(change.from)
      and not @canvas.ink.has(change.from)
      and if change.to is some(to) { are_close(change.from, to) and not @canvas.drawn.ink.has(to) }
  }

  // No two edits that were made take the same pixel, so skipping one is enough to keep it.
  claim are_separate(@findings)

spec fn are_separate(findings: [Finding]) -> Bool {
  every one in findings {
    every other in findings {
      if one.refusal is none and other.refusal is none and share_a_pixel(one, other) {
        one == other
      }
    }
  }
}

spec fn share_a_pixel(one: Finding, other: Finding) -> Bool {
  any a in one.proposal.changes {
    any b in other.proposal.changes { a.from == b.from }
  }
}

// An edit takes only pixels that are still there, so none that an earlier one took.
proof fn stay_separate(findings: [Finding], ink: Set<Point>, next: Finding) {
  require are_separate(findings)
  require every change in listed_changes(findings) { not ink.has(change.from) }
  require if next.refusal is none {
    every change in next.proposal.changes { ink.has(change.from) }
  }

  claim are_separate(findings + [next])
}

// The changes of the edits that weren't rejected.
pub spec fn listed_changes(findings: [Finding]) -> [Change] {
  findings.filter(finding => finding.refusal is none).flat_map(finding => finding.proposal.changes)
}

pub fn Chart.new(take drawn: Picture) -> Chart { Chart { canvas: Canvas(drawn) } }

pub fn Chart.changes(self) -> List<Change> {
  claim result == listed_changes(@findings)

  @findings.filter(each => each.refusal is none).flat_map(each => each.proposal.changes)
}

// Makes the edit and returns true, unless the canvas refuses it. Then it's listed as rejected.
pub fn Chart.offer(edit self, suggestion: Suggestion) -> Bool {
  claim identical(@canvas.drawn, old @canvas.drawn)

  rejected = @attempt(suggestion) else return true
  @reject_once(rejected)
  false
}

// Treats one flaw with the smallest edit that the canvas accepts, and returns that edit. If it
// refuses them all, the smallest is listed as rejected. `of_size` lists the edits, best first.
pub fn Chart.offer_smallest(
  edit self,
  max_pixels: Int,
  of_size: fn(Int) -> List<Suggestion>,
) -> Edit? {
  claim identical(@canvas.drawn, old @canvas.drawn)

  var smallest: Rejection? = none
  for size in 1..=max_pixels {
    for suggestion in of_size(size) {
      rejected = @attempt(suggestion) else return suggestion.proposal
      if smallest is none { smallest = rejected }
    }
  }

  if smallest is some(rejected) { @reject_once(rejected) }
  none
}

// Makes the edit and lists it, or else changes nothing and returns its rejection.
fn Chart.attempt(edit self, suggestion: Suggestion) -> Rejection? {
  claim identical(@canvas.drawn, old @canvas.drawn)

  spec before = @canvas.ink

  // allow(slow-guard): a proposal covers only a few steps of a stroke.
  refusal = @canvas.apply(suggestion.proposal)
  finding = Finding { flaw: suggestion.flaw, proposal: suggestion.proposal, refusal }
  if refusal is not none { return finding }

  proof stay_separate(@findings, before, finding)
  @findings.push(finding)
  none
}

// One flaw can show in two places, which then both ask for the same edit.
fn Chart.reject_once(edit self, take rejected: Rejection) {
  if @rejections.add(rejected.proposal.changes) { @findings.push(rejected) }
}

pub fn Chart.forget_rejections(edit self) {
  @findings.retain(finding => finding.refusal is none)
  @rejections.clear()
}

// Makes an edit from another chart of the same drawing if it's safe here too, and lists it either
// way.
pub fn Chart.retry(edit self, finding: Finding) {
  claim identical(@canvas.drawn, old @canvas.drawn)
  claim any verdict: Refusal? {
    verdict != :skipped and @findings == old @findings + [Finding { ..finding, refusal: verdict }]
  }

  spec before = @canvas.ink
  refusal = @canvas.reapply(finding.proposal)
  retried = Finding { ..finding, refusal }
  proof stay_separate(@findings, before, retried)
  @findings.push(retried)
}

// Lists an edit from another chart without making it.
pub fn Chart.reject(edit self, finding: Finding, refusal: Refusal) {
  @findings.push(Finding { ..finding, refusal })
}
