// Short ways for a test to examine a drawing, and to ask what came of it.
import ./chart { Chart }
import ./doctor { Settings, examine }
import ./figures { stair, steps_of }
import ./point { Point }
import ./roles { Role, role }
import ./ruler { is_straight }
import ./sketches { drawing, sketch }
import ./strokes

pub fn examined(rows: Str) -> Chart { examine(sketch(rows), Settings {}) }

pub fn verdicts(chart: Chart) -> Text {
  chart.findings.map(each => "{each.flaw.name} {each.refusal?.name else "made"}").join(", ")
}

pub fn only_erases(chart: Chart) -> Bool {
  chart.findings.all(each => each.flaw is :doubled_corner)
}

pub fn edits_made(chart: Chart) -> Int { chart.findings.count(each => each.refusal is none) }

pub fn moved_count(chart: Chart) -> Int { chart.changes().count(change => change.to is not none) }

pub fn is_one_run(ink: Set<Point>) -> Bool {
  strokes.follow_all(ink) is [stroke] and is_straight(stroke.pixels)
}

pub fn cleaned_steps(drawn: Str) -> Text {
  chart = examined(drawing(stair(drawn)))
  steps_of(strokes.follow_all(chart.canvas.ink)[0].pixels)
}

// Returns each pixel that no edit may move, with its role.
pub fn landmarks(ink: Set<Point>) -> Set<(Point, Role)> {
  Set.of(ink.map(pixel => (pixel, role(ink, pixel))).filter(each => each.1 is not :middle))
}
