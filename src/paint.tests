import ./sketches { sprite }

fn at(x: Int, y: Int) -> Point { Point { x, y } }

fn may_cover_center(rows: Str) -> Bool { may_cover_all(sprite(rows), sprite(rows).ink, [at(1, 1)]) }

test may_cover_center {
  "ggg/ggg/gkg"    => true
  "ggg/g.g/gkg"    => true
  // A highlight has no link, though its color may lie beyond a line.
  "ggg/gwg/gkg"    => false
  "wkg/kwg/ggg"    => false
  "wkg/gwg/gkg"    => true
  // A band can be shortened or narrowed, but not cut.
  "ggg/hhg/gkg"    => true
  "hhh/hhh/gkg"    => true
  "ggg/hhh/gkg"    => false
  "hgh/ghg/gkg"    => false
  "ghg/hhg/gkg"    => true
  "ghg/hhh/gkg"    => true
  // The cell beyond the line isn't part of this band.
  "hkg/khh/ggg"    => true
  // It isn't enough to be connected further out.
  "hhhh/hhgh/gghh" => false
}

test "paint that's covered already doesn't count" {
  drawn = sprite("gwwg/hhhh/hhhh")
  expect may_cover_all(drawn, Set(), [at(1, 0)])
  expect not may_cover_all(drawn, Set.of([at(2, 0)]), [at(1, 0)])
  expect not may_cover_all(drawn, Set(), [at(1, 0), at(2, 0)])
  expect not may_cover_all(drawn, Set(), [at(1, 1), at(1, 2)])
}

test "the cells of one edit are judged in order" {
  drawn = sprite("hhh")
  expect may_cover_all(drawn, Set(), [at(0, 0), at(1, 0)])
  expect not may_cover_all(drawn, Set(), [at(1, 0), at(0, 0)])
}
