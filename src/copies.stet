// The cleaned copy: the text that was read, with a chart's changes made in color.
import ./chart { Chart, listed_changes }
import ./colors { Inks }
import ./format { color_at, is_image }
import ./locks { Lock }
import ./picture
import ./point { Point }
import ./votes

pub fn cleaned(source: Str, chart: Chart) -> List<u8> { picture.rewrite(source, new_colors(chart)) }

// Returns each cell that changes, with the color that it gets.
fn new_colors(chart: Chart) -> Map<Point, u8> {
  (drawn, ink) = (chart.canvas.drawn, chart.canvas.ink)
  var cells = Map<Point, u8>()
  for change in chart.changes() {
    cells[change.from] = votes.color_left(drawn, ink, change.from)
    if change.to is some(to) { cells[to] = drawn.color(change.from) }
  }

  cells
}

// The copy is valid text that the reader accepts, and it reads back as the cleaned picture.
pub proof fn copy_reads_back(source: Str, inks: Inks?, locks: [Lock], chart: Chart, written: Str) {
  claim if picture.parse(source, inks, locks) returns drawn
      and identical(drawn, chart.canvas.drawn)
      and cleaned(source, chart) returns saved
      and saved == written.bytes {
    is_image(written, inks is not none)
      and if picture.parse(written, inks, locks) returns back {
        back.ink == chart.canvas.ink and back.locked == drawn.locked
      }
  }
}
