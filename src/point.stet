// A pixel's position, or the way from one pixel to another. As in a paint program, (0,0) is the
// top left corner and y grows downward.
pub data Point { x: Int, y: Int }

pub Point is Shown {
  fn text(self) -> Text { "({@x},{@y})" }
}

pub fn Point.plus(self, other: Point) -> Point { Point { x: @x + other.x, y: @y + other.y } }

pub fn Point.minus(self, other: Point) -> Point { Point { x: @x - other.x, y: @y - other.y } }

// Returns the eight pixels around this one, clockwise from the east.
pub fn Point.neighbors(self) -> [Point; 8] {
  [
    Point { x: @x + 1, y: @y },
    Point { x: @x + 1, y: @y + 1 },
    Point { x: @x, y: @y + 1 },
    Point { x: @x - 1, y: @y + 1 },
    Point { x: @x - 1, y: @y },
    Point { x: @x - 1, y: @y - 1 },
    Point { x: @x, y: @y - 1 },
    Point { x: @x + 1, y: @y - 1 },
  ]
}

pub fn Point.dot(self, other: Point) -> Int { @x * other.x + @y * other.y }

pub fn Point.is_diagonal(self) -> Bool { @x != 0 and @y != 0 }

// Returns true if the pixels are the same, or share a side or a corner.
pub fn Point.touches(self, other: Point) -> Bool {
  -1 <= @x - other.x <= 1 and -1 <= @y - other.y <= 1
}

// Is positive if `other` points clockwise from this direction, and negative if counterclockwise.
pub fn Point.cross(self, other: Point) -> Int { @x * other.y - @y * other.x }
