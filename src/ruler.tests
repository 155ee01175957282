import ./figures { true_line, walk }

const start = Point { x: 5, y: -3 }

// Tries every slope, from the flattest terms up, and returns the least thickness that fits. A path
// that comes back to a pixel is never straight.
fn least_thickness(path: [Point]) -> Int? {
  if Set.of(path).size < path.size { return none }

  for thickness in 1..=path.size {
    for other in -thickness..=thickness {
      for (rise, run) in [(other, thickness), (thickness, other)] {
        heights = path.map(pixel => rise * pixel.x - run * pixel.y)
        if try heights.max() - try heights.min() < thickness { return thickness }
      }
    }
  }

  none
}

fn expect_agreement(path: [Point]) {
  expected = least_thickness(path)
  expect is_straight(path) == (expected is not none)
  if expected is some(thickness) {
    line = lines_along(path)[path.size - 1]
    expect line.thickness() == thickness
    expect line.rise.abs().gcd(line.run) == 1 and line.run >= 0
    expect path.all(pixel => line.has(pixel))
  }
}

test "every stair of up to 10 moves, in every direction, agrees with trying all slopes" {
  for direction in 0..8 {
    for size in 0..=10 {
      for choices in 0..(1 << size) {
        expect_agreement(walk(start, List.filled_by(size, at => direction + ((choices >> at) & 1))))
      }
    }
  }
}

test "every path of 4 moves agrees with trying all slopes" {
  for code in 0..4096 {
    expect_agreement(walk(start, List.filled_by(4, at => code >> (3 * at))))
  }
}

test "a long true line is straight, and its slope is found" (a: u8, b: u8, phase: u8) {
  rise = Int(min(a, b))
  run = Int(max(a, b)) + 1
  path = true_line(rise, run, Int(phase), 3 * run)
  expect is_straight(path)

  line = lines_along(path)[path.size - 1]
  expect line.rise * run == line.run * rise
  expect path.all(pixel => line.has(pixel))
}
