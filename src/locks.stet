// The cells that `--lock` holds in place.
import ./point { Point }

// A rectangle, given by any two opposite corners, both included. For one cell, they're the same.
pub data Lock { corner: Point, opposite: Point }

pub fn Lock.has(self, cell: Point) -> Bool {
  claim result
    == (min(@corner.x, @opposite.x) <= cell.x <= max(@corner.x, @opposite.x)
      and min(@corner.y, @opposite.y) <= cell.y <= max(@corner.y, @opposite.y))

  is_between(cell.x, @corner.x, @opposite.x) and is_between(cell.y, @corner.y, @opposite.y)
}

fn is_between(at: Int, one: Int, other: Int) -> Bool { one <= at <= other or other <= at <= one }

pub Lock is Shown {
  fn text(self) -> Text {
    first = "{@corner.x},{@corner.y}"
    if @corner == @opposite { first } else { "{first},{@opposite.x},{@opposite.y}" }
  }
}

pub Lock is FromText {
  misfit = "has to be X,Y or X1,Y1,X2,Y2"

  fn read(text: Str) -> Lock? {
    var numbers = List<Int>()
    for part in text.split(',') { numbers.push(try part.parse_digits(10)) }

    match numbers {
      [x, y] => Lock { corner: Point { x, y }, opposite: Point { x, y } }
      [x, y, far_x, far_y] => Lock {
        corner: Point { x, y },
        opposite: Point { x: far_x, y: far_y },
      }
      else => none
    }
  }
}
