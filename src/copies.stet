// The cleaned copy: the text that was read, with a chart's changes made in color.
import ./chart { Chart, listed_changes }
import ./colors { Inks }
import ./format { color_at, is_image, is_ink_color, is_pixel, one_ink_shows }
import ./locks { Lock }
import ./picture { Picture }
import ./point { Point }
import ./votes { is_from_a_voter }

pub fn cleaned(source: Str, chart: Chart) -> List<u8> {
  spec drawn = chart.canvas.drawn
  claim if is_read_from(drawn, source) {
    is_image(result, drawn.inks is not none) and is_utf8(result)
  }

  claim if is_read_from(drawn, source) {
    every cell: Point {
      color = color_at(result, cell)
      is_ink_color(color, drawn.inks) == chart.canvas.ink.has(cell)
        and if drawn.ink.has(cell) == chart.canvas.ink.has(cell) {
          color == drawn.color(cell)
        } else {
          color != '@' and is_new_color(chart, cell, color)
        }
    }
  }

  cells = new_colors(chart)
  written = picture.rewrite(source, cells)
  prove every cell, color in cells {
    if is_read_from(drawn, source) { fits(chart, cell, color) }
  } by {
    new_color_fits(source, chart, cell, color)
  }

  proof one_ink_shows(written)
  written
}

// Returns each cell that changes, with the color that it gets.
fn new_colors(chart: Chart) -> Map<Point, u8> {
  claim every cell: Point {
    result.has(cell) == (chart.canvas.drawn.ink.has(cell) != chart.canvas.ink.has(cell))
  }

  claim every cell, color in result { is_new_color(chart, cell, color) }

  (drawn, ink) = (chart.canvas.drawn, chart.canvas.ink)
  changes = chart.changes()
  var cells = Map<Point, u8>()
  for at, change in changes {
    invariant every cell: Point {
      cells.has(cell) == any done in changes[..at] { done.from == cell or done.to == cell }
    }

    cells[change.from] = votes.color_left(drawn, ink, change.from)
    if change.to is some(to) { cells[to] = drawn.color(change.from) }
  }

  cells
}

// A pixel that was moved has the color that it was drawn in. A cell that ink has left has the color
// of one beside it, with no line between them.
spec fn is_new_color(chart: Chart, cell: Point, color: u8) -> Bool {
  drawn = chart.canvas.drawn
  if not chart.canvas.ink.has(cell) { return is_from_a_voter(drawn, chart.canvas.ink, cell, color) }

  any change in listed_changes(chart.findings) {
    change.to == cell and drawn.color(change.from) == color
  }
}

// The picture is what `source` shows.
spec fn is_read_from(drawn: Picture, source: Str) -> Bool {
  is_image(source, drawn.inks is not none) and every cell: Point {
    drawn.color(cell) == color_at(source, cell)
      and drawn.ink.has(cell) == is_ink_color(drawn.color(cell), drawn.inks)
      and drawn.locked.has(cell) == (drawn.color(cell) == '@')
  }
}

// The reader will accept the color, and take it for ink just if the cell should be.
spec fn fits(chart: Chart, cell: Point, color: u8) -> Bool {
  inks = chart.canvas.drawn.inks
  is_pixel(color, inks is not none)
    and color != ' '
    and color != '@'
    and is_ink_color(color, inks) == chart.canvas.ink.has(cell)
}

proof fn new_color_fits(source: Str, chart: Chart, cell: Point, color: u8) {
  require is_read_from(chart.canvas.drawn, source), is_new_color(chart, cell, color)
  claim fits(chart, cell, color)
}

// The copy is valid text that the reader accepts, and it reads back as the cleaned picture. Only a
// cell that ink has come to or left changes its color, and a locked one never does.
pub proof fn copy_reads_back(source: Str, inks: Inks?, locks: [Lock], chart: Chart, written: Str) {
  claim if picture.parse(source, inks, locks) returns drawn
      and identical(drawn, chart.canvas.drawn)
      and cleaned(source, chart) returns saved
      and saved == written.bytes {
    is_image(written, inks is not none)
      and if picture.parse(written, inks, locks) returns back {
        back.ink == chart.canvas.ink and back.locked == drawn.locked and every cell: Point {
          is_locked = drawn.color(cell) == '@' or locks.any(lock => lock.has(cell))
          if is_locked or drawn.ink.has(cell) == back.ink.has(cell) {
            back.color(cell) == drawn.color(cell)
          } else {
            is_new_color(chart, cell, back.color(cell))
          }
        }
      }
  }
}
