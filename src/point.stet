// A pixel's position, or the way from one pixel to another. As in a paint program, (0,0) is the
// top left corner and y grows downward.
pub data Point { x: Int, y: Int }

pub Point is Shown {
  fn text(self) -> Text { "({@x},{@y})" }
}

pub fn Point.plus(self, other: Point) -> Point { Point { x: @x + other.x, y: @y + other.y } }

pub fn Point.minus(self, other: Point) -> Point { Point { x: @x - other.x, y: @y - other.y } }

// Returns the eight pixels around this one, clockwise from the east.
pub fn Point.neighbors(self) -> [Point; 8] {
  claim every other: Point {
    result.has(other) == (other != self and are_close(self, other))
  }

  claim every i in 0..8 {
    every j in 0..i { result[i] != result[j] }
  }

  [
    Point { x: @x + 1, y: @y },
    Point { x: @x + 1, y: @y + 1 },
    Point { x: @x, y: @y + 1 },
    Point { x: @x - 1, y: @y + 1 },
    Point { x: @x - 1, y: @y },
    Point { x: @x - 1, y: @y - 1 },
    Point { x: @x, y: @y - 1 },
    Point { x: @x + 1, y: @y - 1 },
  ]
}

// Returns the four pixels that share a side with this one, in reading order.
pub fn Point.sides(self) -> [Point; 4] {
  [
    Point { x: @x, y: @y - 1 },
    Point { x: @x - 1, y: @y },
    Point { x: @x + 1, y: @y },
    Point { x: @x, y: @y + 1 },
  ]
}

pub fn Point.dot(self, other: Point) -> Int { @x * other.x + @y * other.y }

pub fn Point.is_diagonal(self) -> Bool { @x != 0 and @y != 0 }

// Returns true if the pixels are the same, or share a side or a corner.
pub fn Point.touches(self, other: Point) -> Bool {
  claim result == are_close(self, other)

  -1 <= @x - other.x <= 1 and -1 <= @y - other.y <= 1
}

// Is positive if `other` points clockwise from this direction, and negative if counterclockwise.
pub fn Point.cross(self, other: Point) -> Int { @x * other.y - @y * other.x }

pub spec fn are_close(a: Point, b: Point) -> Bool {
  a.x <= b.x + 1 and b.x <= a.x + 1 and a.y <= b.y + 1 and b.y <= a.y + 1
}
