// The order in which strokes are treated when some are waiting for others to make room. A stroke is
// known by its position in the round.
import ./point { Point }

pub type Turns {
  queue: Deque<Int>,
  waiting: Set<Int> = Set(),           // the strokes that may have another turn
  wanted_by: Map<Point, Int> = Map(),  // the last stroke that had no room to move to each cell
}

// At first, each stroke has one turn, in order.
pub fn Turns.new(stroke_count: Size) -> Turns {
  Turns { queue: Deque.of(List.filled_by(stroke_count, stroke => stroke)) }
}

pub fn Turns.next(edit self) -> Int? { @queue.pop_front() }

// Lets the stroke have another turn, if room is made for it.
pub fn Turns.wait(edit self, stroke: Int) { @waiting.add(stroke) }

// Notes that the stroke couldn't move to these cells without touching other ink.
pub fn Turns.want(edit self, stroke: Int, cells: [Point]) {
  for cell in cells { @wanted_by[cell] = stroke }
}

// Notes that these pixels have gone. Each waiting stroke that wanted a cell beside one gets a turn.
pub fn Turns.make_room(edit self, erased: [Point]) {
  for cell in erased.flat_map(pixel => pixel.neighbors().list()) {
    if @wanted_by.get(cell) is some(stroke) and @waiting.swap_remove(stroke) {
      @queue.push_back(stroke)
    }
  }
}
