import ./figures { Flatness, center, ellipse, oriented, rectangle, ruled, spelled, stair }
import ./outcomes { cleaned_steps, examined, only_erases }
import ./ruler { is_straight }
import ./sketches { drawing, listed }

fn bends_in(steps: Str) -> Text {
  pixels = stair(steps)
  listed(find(Set.of(pixels), Stroke { pixels, is_ring: false }).keys())
}

test bends_in {
  "20 1 1 1 1 1 1 1 1 1 1 1 1" => "(18,0)(20,1)"
  "20 1 1 1 1 1"               => ""
  "3 3 3 3 3 3 1 3 3 3 3 3 3"  => ""
  "9 6 4 3 2 2 1 1 1 2v 3v 6v" => ""
}

test "the longest straight pieces are those found by trying every piece" (rest: List<Flatness>) {
  path = stair(spelled([1] + rest.first_items(12).map(step => Int(step))))
  var expected = List<Span>()
  for first in 0..path.size {
    for last in first..path.size {
      grows_back = first > 0 and is_straight(path[first - 1..=last])
      grows_on = last < path.size - 1 and is_straight(path[first..=last + 1])
      if is_straight(path[first..=last]) and not grows_back and not grows_on {
        expected.push(Span { first, last })
      }
    }
  }

  expect longest_straights(path) == expected
}

fn on_circle(radius: Int, degrees: Int) -> Point {
  angle = F64(degrees).to_radians()
  Point { x: scaled(radius, angle.cos()), y: scaled(radius, angle.sin()) }
}

// Takes -1 to 0, and 1 to the circle's far side.
fn scaled(radius: Int, part: F64) -> Int {
  (F64(radius) * (1.0 + part)).round().to_int_clamped(0, 2 * radius)
}

test "a true line is left alone where it bends into another" {
  (first, second) = ("3 5 5 5 4 5 5 5 3", "2 2 2 2 2 2 2 2 2 2 2 2 2 2 2 2 2 2")
  expect is_straight(stair(first)) and is_straight(stair(second))
  expect examined(drawing(stair("{first} {second}"))).findings.is_empty()
}

test "two true lines of 40 pixels that meet at a clear angle both keep their steps" {
  turn = each(30, 45, 60, 75, 90, 105, 120, 135)
  for start in 0..360 {
    corners = [on_circle(40, start), Point { x: 40, y: 40 }, on_circle(40, start + 180 + turn)]
    expect only_erases(examined(drawing(ruled(corners))))
  }
}

test "the long sides of a polygon keep their steps" {
  sides = each(3..=6)
  for radius in [24, 31, 40] {
    for start in 0..360 / sides {
      corners = List.filled_by(sides + 1, at => on_circle(radius, start + at * 360 / sides))
      expect only_erases(examined(drawing(ruled(corners))))
    }
  }
}

test "a wobble is still treated in a side of a bend" {
  other_side = " 2v".repeat(12)
  expect cleaned_steps("3 3 3 4 2 3 3 3 3 3{other_side}") == "3 3 3 3 3 3 3 3 3 3{other_side}"
}

// With a radius of 4, it's pixel for pixel a tilted square whose tips have been erased.
test "a circle has no bend, so all its steps are examined" {
  expect examined(drawing(ellipse(4, 4, false))).findings.is_empty()
  for radius in [2, 3] + List.filled_by(95, at => at + 5) + [150, 211, 300] {
    ink = Set.of(ellipse(radius, radius, false))
    expect find(ink, strokes.follow_all(ink)[0]).is_empty()
  }
}

// Returns the pixels that a line of `least` to `most` moves can reach from the center.
fn far_ends(least: Int, most: Int) -> List<Point> {
  rectangle(center.x - most, center.y - most, 2 * most + 1, 2 * most + 1)
    .filter(end => moves_between(center, end) >= least)
}

fn moves_between(a: Point, b: Point) -> Int { max((a.x - b.x).abs(), (a.y - b.y).abs()) }

fn is_sharp(before: Point, tip: Point, after: Point) -> Bool {
  before.minus(tip).dot(after.minus(tip)) >= 0
}

// Calls `check` on the far ends of each two sides that meet at the center in a point of 90 degrees
// or less. The first is in one eighth of the compass, so `check` has to turn the drawing.
fn each_point(least: Int, most: Int, check: fn(Point, Point)) {
  ends = far_ends(least, most)
  for first in ends.filter(end => 0 <= end.y - center.y <= end.x - center.x) {
    for second in ends.filter(end => is_sharp(first, center, end)) { check(first, second) }
  }
}

test "two true lines of six pixels or more that meet in a sharp point keep their steps" {
  way = each(0..8)
  each_point(5, 10, (first, second) => {
    drawn = oriented(ruled([first, center, second]), way)
    expect only_erases(examined(drawing(drawn)))
  })
}

test "a true line keeps its steps at a sharp point, though the other side goes on crookedly" {
  way = each(0..8)
  each_point(5, 10, (first, second) => {
    (line, other) = (ruled([first, center]), ruled([center, second]))
    onward = second.minus(center)
    kink = second.plus(Point { x: 3 * onward.x.sign(), y: 3 * onward.y.sign() })
    tail = ruled([second, kink])

    // Lines that lie along each other merge into one stroke, which has no point.
    if (other[4..] + tail).any(pixel => line.any(own => own.touches(pixel))) { return }

    drawn = oriented(line + other + tail, way)
    expect examined(drawing(drawn)).findings.all(finding => {
      finding.flaw is :doubled_corner
        or not finding.proposal.erased().any(pixel => drawn[..line.size].has(pixel))
    })
  })
}

test "a triangle with three sharp points keeps its steps, if its sides have seven pixels" {
  way = each(0..8)
  each_point(6, 11, (first, second) => {
    if moves_between(first, second) < 6 { return }
    if not is_sharp(center, first, second) or not is_sharp(first, second, center) { return }
    drawn = oriented(ruled([center, first, second, center]), way)
    expect only_erases(examined(drawing(drawn)))
  })
}
