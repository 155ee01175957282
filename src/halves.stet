// Chooses which half of each chain of corners to erase.
import ./bumps
import ./chains { Chain, half, without }
import ./parts
import ./point { Point }
import ./ruler { is_straight }
import ./stairs

// A choice between two corners is judged on this many pixels of the stroke on each side.
const context_pixels = 32

// Returns one half of every chain: the half that belongs to a bump if there is one, and otherwise
// the smoother. A bump comes first because it can't be flattened onto a cell that has changed
// already, so it has to lose its own corners and not those of its row.
pub fn best(path: [Point], chains: [Chain], max_pixels: Int) -> Set<Point> {
  bump_widths = bump_widths_by_corner(path, chains, max_pixels)
  smooth = smoothest(path, chains)
  Set.of(chains.flat_map(chain => {
    bump_half(chain, bump_widths)
      else chain.map(corner => corner.pixel).filter(pixel => smooth.has(pixel))
  }))
}

// Returns the half that has a bump's own corner. If both have one, the narrower bump wins.
fn bump_half(chain: Chain, bump_widths: Map<Point, Int>) -> List<Point>? {
  on_bumps = chain.filter(corner => bump_widths.has(corner.pixel))
  on_narrowest = try on_bumps.min_by(corner => bump_widths[corner.pixel])
  half(chain, on_narrowest.is_clockwise)
}

// Returns each corner that's a bump's own, with the width of that bump once its corners are gone.
// They both turn the same way, so erasing every corner that turns that way lays the bump bare.
fn bump_widths_by_corner(path: [Point], chains: [Chain], max_pixels: Int) -> Map<Point, Int> {
  var found = Map<Point, Int>()
  for is_clockwise in [true, false] {
    erased = one_side(chains, is_clockwise)
    for flattening in bumps.flattenings(without(path, erased), max_pixels) {
      needs_an_erased_cell = flattening.added().any(cell => erased.has(cell))
      if needs_an_erased_cell { continue }

      bump = flattening.erased()
      for beside in bump.flat_map(pixel => pixel.sides().list()) {
        if erased.has(beside) { found[beside] = bump.size }
      }
    }
  }

  found
}

fn one_side(chains: [Chain], is_clockwise: Bool) -> Set<Point> {
  Set.of(chains.flat_map(chain => half(chain, is_clockwise)))
}

// Returns the halves that leave the evenest steps. Taking the same side everywhere suits a line or
// a circle that was drawn too heavily, so this starts from each side in turn, and keeps the better.
fn smoothest(path: [Point], chains: [Chain]) -> Set<Point> {
  first_side = chains[0][0].is_clockwise
  ordered = from_the_center(path, chains)
  plans = [first_side, not first_side].map(side => improve(path, ordered, side))
  if score(path, plans[1]) < score(path, plans[0]) { plans[1] } else { plans[0] }
}

// Each choice depends on those before it, so this order is the same for a drawing's mirror image.
fn from_the_center(path: [Point], chains: [Chain]) -> List<Chain> {
  (xs, ys) = (path.map(pixel => pixel.x).sorted(), path.map(pixel => pixel.y).sorted())
  twice_center = Point { x: xs[0] + xs[xs.size - 1], y: ys[0] + ys[ys.size - 1] }
  chains.sorted_by(chain => {
    offset = chain[0].pixel.plus(chain[chain.size - 1].pixel).minus(twice_center)
    (offset.x.abs(), offset.y.abs())
  })
}

// Starts with one side of every chain, and takes the other side wherever that's better.
fn improve(path: [Point], chains: [Chain], is_clockwise: Bool) -> Set<Point> {
  var chosen = one_side(chains, is_clockwise)
  for chain in chains.filter(each => each.size > 1) {
    last = min(chain[chain.size - 1].at + context_pixels, path.size - 1)
    context = path[max(chain[0].at - context_pixels, 0)..=last]
    before = score(context, chosen)
    switch_sides(edit chosen, chain)
    if score(context, chosen) >= before { switch_sides(edit chosen, chain) }
  }

  chosen
}

fn switch_sides(edit chosen: Set<Point>, chain: Chain) {
  for corner in chain {
    if not chosen.swap_remove(corner.pixel) { chosen.add(corner.pixel) }
  }
}

// Lower is better: first the seams and sharp points that are left, then the stairs that aren't
// straight, then the pixels erased, and last the roughness.
fn score(path: [Point], erased: Set<Point>) -> (Int, Int, Int, Int) {
  kept = without(path, erased)
  var kinks = 0, curves = 0, roughness = 0
  for at in 2..kept.size {
    if stairs.is_sharp(kept[at - 2], kept[at - 1], kept[at]) { kinks += 1 }
  }

  for span in stairs.split(kept) {
    stair = kept[span.first..=span.last]
    kinks += parts.count(stair) - 1
    if is_straight(stair) { continue }
    curves += 1
    roughness += stairs.roughness(stair)
  }

  (kinks, curves, path.size - kept.size, roughness)
}
