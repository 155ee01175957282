import ./doctor { Settings, examine }
import ./outcomes { verdicts }
import ./sketches { at, sprite }

fn may_cover_center(rows: Str) -> Bool { may_cover_all(sprite(rows), sprite(rows).ink, [at(1, 1)]) }

test may_cover_center {
  "ggg/ggg/gkg"    => true
  "ggg/g.g/gkg"    => true
  // A highlight has no link, though its color may lie beyond a line.
  "ggg/gwg/gkg"    => false
  "wkg/kwg/ggg"    => false
  "wkg/gwg/gkg"    => true
  // A band can be shortened or narrowed, but not cut.
  "ggg/hhg/gkg"    => true
  "hhh/hhh/gkg"    => true
  "ggg/hhh/gkg"    => false
  "hgh/ghg/gkg"    => false
  "ghg/hhg/gkg"    => true
  "ghg/hhh/gkg"    => true
  // The cell beyond the line isn't part of this band.
  "hkg/khh/ggg"    => true
  // It isn't enough to be connected further out.
  "hhhh/hhgh/gghh" => false
}

test "paint that's covered already doesn't count" {
  drawn = sprite("gwwg/hhhh/hhhh")
  expect may_cover_all(drawn, Set(), [at(1, 0)])
  expect not may_cover_all(drawn, Set.of([at(2, 0)]), [at(1, 0)])
  expect not may_cover_all(drawn, Set(), [at(1, 0), at(2, 0)])
  expect not may_cover_all(drawn, Set(), [at(1, 1), at(1, 2)])
}

test "the cells of one edit are judged in order" {
  drawn = sprite("hhh")
  expect may_cover_all(drawn, Set(), [at(0, 0), at(1, 0)])
  expect not may_cover_all(drawn, Set(), [at(1, 0), at(0, 0)])
}

test "a highlight isn't covered, and the next best edit is made" {
  drawn = sprite("kk/..kkk/....wk/......kk/........kk")
  expect verdicts(examine(drawn, Settings { max_pixels: 1 })) == "wobble spoils_paint"

  chart = examine(drawn, Settings {})
  expect verdicts(chart) == "wobble made" and not chart.canvas.ink.has(Point { x: 4, y: 2 })
}

test "a bump can't be flattened onto the whole of a highlight" {
  expect verdicts(examine(sprite("kkkkkwwkkkkk/.....kk"), Settings {})) == "wobble spoils_paint"
  expect verdicts(examine(sprite("......w/kkkkkwwkkkkk/.....kk"), Settings {})) == "wobble made"
}

// The steps 1 1 1 3 3v 1 1 1 become a diagonal, which passes on the other side of the g at (5,4).
const knee = """
  kaaaaaaaaa
  gkaaaaaaaa
  ggkaaaaaaa
  gggkkkaaaa
  ggggggkaaa
  ggggggkaaa
  ggggggkaaa
  gggggggkaa
  ggggggggka
  gggggggggk
  """

test "a line doesn't jump over a cell that would show on its other side" {
  rows = each(knee, knee.replace("a", "."), knee.replace("g", "."))
  expect verdicts(examine(sprite(rows), Settings { max_pixels: 4 })) == "wobble spoils_paint"
}

test "a line may jump over a cell that's the color of its other side" {
  rows = each(knee.replace("a", "g"), knee.replace("a", ".").replace("g", "."))
  expect verdicts(examine(sprite(rows), Settings { max_pixels: 4 })) == "wobble made"
}
