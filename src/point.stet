// A pixel's position, or the way from one pixel to another. As in a paint program, (0,0) is the
// top left corner and y grows downward.
pub data Point { x: Int, y: Int }

pub Point is Shown {
  fn text(self) -> Text { "({@x},{@y})" }
}
