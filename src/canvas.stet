// The picture as it's being cleaned. Other modules propose edits, and this one decides whether each
// is safe, so a mistake in them can't damage the drawing.
import ./connection {
  adds_only_along, changes_no_connection, is_beside, is_unbroken, keeps_connections,
}
import ./edits { Change, Edit }
import ./paint { covered }
import ./patches { drawing_keeps_patches, keeps_patches, only_paint_counts }
import ./picture { Picture }
import ./point { Point, are_close }
import ./roles {
  Role, agree_around, has_same_links, has_same_role, has_same_roles, is_endpoint, is_in_square,
  is_junction, is_ink_link, is_middle, link_count, links, links_decide_ends_and_junctions, role,
  roles_are_local,
}
import ./routes { changes_no_stroke, changes_only_along, is_route, keeps_strokes, routes_are_local }
import ./strokes

pub type Canvas { pub readonly drawn: Picture, pub readonly ink: Set<Point> }
  // Endpoints, junctions and locked pixels stay where they were drawn.
  claim every pixel in @drawn.ink {
    if @drawn.is_locked(pixel) or is_endpoint(@drawn.ink, pixel) or is_junction(@drawn.ink, pixel) {
      @ink.has(pixel)
    }
  }

  // No other locked cell is covered.
  claim every pixel in @ink { @drawn.ink.has(pixel) or not @drawn.is_locked(pixel) }

  // No pixel changes its role. So an outline can't be cut open, which would make two ends, and
  // strokes that already meet can't be joined again, which would make a junction.
  claim has_same_roles(@drawn.ink, @ink)

  // Nothing is broken or joined: two drawn pixels that are still there are connected just if they
  // were in the drawing.
  claim keeps_connections(@drawn.ink, @ink)

  // The same goes for each stroke by itself, whatever else connects the two pixels. This counts
  // the junction or solid pixel that a stroke ends on, so every stroke ends where it did.
  claim keeps_strokes(@drawn.ink, @ink)

  // No patch of paint is wiped out or cut in two.
  claim keeps_patches(@drawn, covered(@ink, []))

// This spells out what `has_same_roles` means for the pixels that an artist cares most about.
pub proof fn landmarks_stay(canvas: Canvas, pixel: Point) {
  spec drawn = canvas.drawn.ink
  spec cleaned = canvas.ink
  claim (cleaned.has(pixel) and is_in_square(cleaned, pixel))
    == (drawn.has(pixel) and is_in_square(drawn, pixel))
  claim (cleaned.has(pixel) and is_junction(cleaned, pixel))
    == (drawn.has(pixel) and is_junction(drawn, pixel))
  claim (cleaned.has(pixel) and is_endpoint(cleaned, pixel))
    == (drawn.has(pixel) and is_endpoint(drawn, pixel))

  links_decide_ends_and_junctions(drawn, pixel)
  links_decide_ends_and_junctions(cleaned, pixel)
}

pub table Refusal | reason: Str {
  locked          | "it would move a locked pixel"
  anchored        | "it would move an endpoint, a junction or a solid area"
  already_edited  | "another edit has already changed one of its pixels"
  joins           | "it would join two strokes"
  breaks          | "it would break the stroke"
  reshapes        | "it would change a junction, or thicken a stroke"
  moves_end       | "it would move the end of a stroke"
  covers_lock     | "it would cover a locked cell"
  spoils_paint    | "it would spoil the paint"
  skipped         | "you skipped it"
}

pub fn Canvas.new(take drawn: Picture) -> Canvas {
  proof drawing_keeps_patches(drawn)
  Canvas { ink: drawn.ink, drawn }
}

// Makes the whole edit, or else changes nothing and returns the reason.
pub fn Canvas.apply(edit self, proposal: Edit) -> Refusal? {
  require proposal.path.all(pixel => @ink.has(pixel))
  require proposal.changes.all(change => proposal.path.has(change.from) and is_short(change))

  // The ink changes by exactly the listed pixels, or not at all.
  claim identical(@drawn, old @drawn)
  claim if result is not none { identical(@ink, old @ink) }
  claim if result is none { is_redrawn(old @ink, proposal.changes, @ink) }

  // A pixel moves only from where it was drawn, and by one cell, to where none was drawn.
  claim if result is none {
    every change in proposal.changes {
      @drawn.ink.has(change.from)
        and if change.to is some(to) { are_close(change.from, to) and not @drawn.ink.has(to) }
    }
  }

  // Only the user can skip an edit.
  claim result != :skipped

  if @refusal(proposal) is some(refusal) { return refusal }
  spec before = @ink
  redraw(edit @ink, proposal)
  prove has_same_roles(before, @ink) and keeps_strokes(before, @ink)
  prove adds_only_along(before, @ink, proposal.path)

  // Seen backward, the edit adds the erased pixels along the new path.
  prove adds_only_along(@ink, before, proposal.new_path())
  proof changes_no_connection(before, @ink, proposal.path, proposal.new_path())
  proof only_paint_counts(@drawn, covered(before, proposal.added()), covered(@ink, []))
  none
}

// Does the same for an edit that was made on another canvas of this drawing. The stroke may run
// differently around it here, and a path that's out of date is no reason to refuse it.
pub fn Canvas.reapply(edit self, proposal: Edit) -> Refusal? {
  if proposal.path.all(pixel => @ink.has(pixel)) {
    // allow(slow-guard): a proposal covers only a few steps of a stroke.
    refusal = @apply(proposal)
    depends_on_path = refusal is some(:joins | :breaks | :moves_end)
    if not depends_on_path { return refusal }
  }

  // allow(slow-guard): this path reaches only a little beyond the edit's few pixels.
  @apply(Edit { path: strokes.piece_around(@ink, proposal.erased()), changes: proposal.changes })
}

fn is_short(change: Change) -> Bool { change.from.touches(change.to else change.from) }

pub spec fn is_redrawn(before: Set<Point>, changes: [Change], after: Set<Point>) -> Bool {
  every pixel: Point {
    is_taken = any change in changes { change.from == pixel }
    is_put = any change in changes { change.to == pixel }
    after.has(pixel) == (is_put or (before.has(pixel) and not is_taken))
  }
}

fn redraw(edit ink: Set<Point>, proposal: Edit) {
  claim is_redrawn(old ink, proposal.changes, ink)
  claim every pixel: Point {
    ink.has(pixel)
      == (proposal.added().has(pixel)
        or ((old ink).has(pixel) and not proposal.erased().has(pixel)))
  }

  for pixel in proposal.erased() { ink.swap_remove(pixel) }
  for pixel in proposal.added() { ink.add(pixel) }
}

fn Canvas.refusal(self, proposal: Edit) -> Refusal? {
  proved require every change in proposal.changes { proposal.path.has(change.from) }

  erased = proposal.erased()
  added = proposal.added()
  if erased.any(pixel => @drawn.is_locked(pixel)) { return :locked }
  if erased.any(pixel => not @drawn.ink.has(pixel)) { return :already_edited }
  if erased.any(pixel => role(@drawn.ink, pixel) is not :middle) { return :anchored }
  if added.any(pixel => @ink.has(pixel)) { return :joins }
  if added.any(pixel => @drawn.ink.has(pixel)) { return :already_edited }

  // The ink around a new pixel was connected before, and that around an erased one still will be.
  if not holds_together(proposal.path, added, @ink, erased) { return :joins }
  if not holds_together(proposal.new_path(), erased, @ink, erased) { return :breaks }
  if trial(@ink, proposal) is some(refusal) { return refusal }

  if added.any(cell => @drawn.is_locked(cell)) { return :covers_lock }
  if not paint.may_cover_all(@drawn, @ink, added) { return :spoils_paint }
  if paint.would_leak(@drawn, @ink, erased, added) { return :spoils_paint }
  none
}

// Returns true if the path has no gap, and touches all the ink around `centers` that's staying.
fn holds_together(path: [Point], centers: [Point], ink: Set<Point>, erased: [Point]) -> Bool {
  claim if result { is_unbroken(path) }
  claim if result {
    every center in centers {
      every other: Point {
        if other != center
            and are_close(center, other)
            and ink.has(other)
            and not erased.has(other) {
          is_beside(path, other)
        }
      }
    }
  }

  for at in 1..path.size {
    if not path[at - 1].touches(path[at]) { return false }
  }

  centers.all(center => center.neighbors().all(other => {
    not ink.has(other) or erased.has(other) or path.any(pixel => pixel.touches(other))
  }))
}

// Ink can stay connected and still be spoiled, as when a stroke comes to touch another arm of its
// own junction. So this tries the edit on a copy of the ink nearby.
fn trial(ink: Set<Point>, proposal: Edit) -> Refusal? {
  proved require every pixel in proposal.erased() { proposal.path.has(pixel) }
  proved require every pixel in proposal.added() { not ink.has(pixel) }
  claim if result is none {
    every after: Set<Point> {
      if is_redrawn(ink, proposal.changes, after) {
        has_same_roles(ink, after) and keeps_strokes(ink, after)
      }
    }
  }

  (path, new_path) = (proposal.path, proposal.new_path())
  affected = within_one(proposal.erased() + proposal.added())
  redrawn = redrawn_around(ink, proposal, affected + new_path)
  if not keeps_roles(ink, redrawn, affected) { return :reshapes }
  if not keeps_ends(ink, redrawn, affected, path) { return :moves_end }

  // The old path and the new one are each a piece of one stroke, and nothing is added beside it.
  if not follows_a_stroke(ink, path) or not follows_a_stroke(redrawn, new_path) { return :breaks }
  if not proposal.added().all(pixel => new_path.has(pixel)) { return :joins }

  prove every pixel: Point {
    if ink.has(pixel) {
      new_path.has(pixel) == (path.has(pixel) and not proposal.erased().has(pixel))
    }
  }

  prove every after: Set<Point> {
    if is_redrawn(ink, proposal.changes, after) {
      has_same_roles(ink, after) and keeps_strokes(ink, after)
    }
  } by {
    prove every pixel: Point {
      after.has(pixel)
        == (proposal.added().has(pixel) or (ink.has(pixel) and not proposal.erased().has(pixel)))
    }

    prove every pixel: Point {
      has_same_role(ink, after, pixel)
        and if ink.has(pixel) and not path.has(pixel) { has_same_links(ink, after, pixel) }
    } by {
      if affected.has(pixel) {
        roles_are_local(redrawn, after, pixel)
      } else {
        roles_are_local(ink, after, pixel)
      }
    }

    routes_are_local(redrawn, after, new_path)
    prove changes_only_along(ink, after, path, new_path)
    prove changes_only_along(after, ink, new_path, path)
    changes_no_stroke(ink, after, path, new_path)
  }

  none
}

// Returns what the ink would be at these cells and around them.
fn redrawn_around(ink: Set<Point>, proposal: Edit, cells: [Point]) -> Set<Point> {
  claim every after: Set<Point> {
    if is_redrawn(ink, proposal.changes, after) {
      every cell in cells { agree_around(result, after, cell) }
    }
  }

  var redrawn = Set.of(within_one(cells).filter(pixel => ink.has(pixel)))
  redraw(edit redrawn, proposal)
  redrawn
}

fn keeps_roles(ink: Set<Point>, redrawn: Set<Point>, affected: [Point]) -> Bool {
  claim if result {
    every pixel in affected {
      if ink.has(pixel) and redrawn.has(pixel) {
        is_in_square(ink, pixel) == is_in_square(redrawn, pixel)
      } else {
        has_same_role(ink, redrawn, pixel)
      }
    }
  }

  affected.all(pixel => {
    if not ink.has(pixel) and not redrawn.has(pixel) { return true }
    role_or_middle(ink, pixel) == role_or_middle(redrawn, pixel)
  })
}

fn role_or_middle(ink: Set<Point>, pixel: Point) -> Role {
  if ink.has(pixel) { role(ink, pixel) } else { :middle }
}

// A stroke can slide along the edge of a solid area without changing any pixel's role. So the
// pixels on its path have to keep their number of links, and the others their very links.
fn keeps_ends(ink: Set<Point>, redrawn: Set<Point>, affected: [Point], path: [Point]) -> Bool {
  claim if result {
    every pixel in affected {
      if ink.has(pixel) and redrawn.has(pixel) {
        link_count(ink, pixel) == link_count(redrawn, pixel)
          and (path.has(pixel) or has_same_links(ink, redrawn, pixel))
      }
    }
  }

  affected.all(pixel => {
    if not ink.has(pixel) or not redrawn.has(pixel) { return true }
    (before, after) = (links(ink, pixel), links(redrawn, pixel))
    if path.has(pixel) { before.size == after.size } else { before == after }
  })
}

fn follows_a_stroke(ink: Set<Point>, path: [Point]) -> Bool {
  claim if result { is_route(ink, path) }

  for at, pixel in path {
    if not ink.has(pixel) { return false }
    if at > 0 and not links(ink, path[at - 1]).has(pixel) { return false }
    if 0 < at < path.size - 1 and role(ink, pixel) is not :middle { return false }
  }

  true
}

// Returns the centers and the cells around them, once each.
fn within_one(centers: [Point]) -> List<Point> {
  claim every center in centers {
    every cell: Point {
      if are_close(center, cell) { result.has(cell) }
    }
  }

  around = centers.flat_map(center => center.neighbors().list())
  Set.of(centers + around).keys()
}
