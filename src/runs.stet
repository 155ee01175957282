// Breaks a stroke into exactly straight runs.
import ./point { Point }
import ./ruler { Line, lines_along }

pub type Run { pub readonly pixels: List<Point>, pub readonly line: Line }
  claim @pixels.size >= 2

  // One exact line accounts for all of a run's pixels.
  claim every pixel in @pixels {
    @line.offset
      <= @line.rise * pixel.x - @line.run * pixel.y
      < @line.offset + max(max(@line.rise, -@line.rise), max(@line.run, -@line.run))
  }

fn Run.new(pixels: [Point], line: Line) -> Run {
  require pixels.size >= 2

  if not pixels.all(pixel => line.has(pixel)) { panic("the ruler's line misses a pixel") }
  Run { pixels, line }
}

// Returns the fewest runs that cover the path. Each begins on the last pixel of the one before.
//
// A run can often reach a little way around a bend, as a row can by taking the first move of a
// diagonal. So of the places where it could end, it takes the one that gives the simplest slopes.
pub fn split(path: [Point]) -> List<Run> {
  // Laid end to end, the runs are the whole path, in order.
  claim if path.size > 0 { path[..1] + after_first_pixels(result) == path }
  claim if result.first() is some(run) { run.pixels.first() == path.first() }
  claim every at in 1..result.size { result[at].pixels.first() == result[at - 1].pixels.last() }

  rests = rests_from(path)
  var runs = List<Run>(), start = 0
  while start < path.size - 1 {
    invariant start >= 0
    invariant if path.size > 0 {
      start < path.size and after_first_pixels(runs) == path[1..start + 1]
    }

    invariant if runs.size == 0 {
      start == 0
    } else {
      start < path.size and runs[runs.size - 1].pixels.last() == path[start]
    }

    invariant if runs.first() is some(run) { run.pixels.first() == path.first() }
    invariant every at in 1..runs.size { runs[at].pixels.first() == runs[at - 1].pixels.last() }

    lines = lines_along(path[start..])
    sizes = List.filled_by(lines.size - 1, at => at + 1)
    moves = sizes.min_by(size => {
      rest = rests[start + size]
      (rest.run_count, lines[size].thickness() + rest.first_thickness, -size)
    }) else panic("two pixels that touch are straight")

    runs.push(Run(path[start..=start + moves], lines[moves]))
    start += moves
  }

  runs
}

spec fn after_first_pixels(runs: [Run]) -> [Point] { runs.flat_map(run => run.pixels[1..]) }

// How the path can be covered from some pixel to its end.
data Rest { run_count: Int, first_thickness: Int }

// Making each run as long as it can be gives the fewest, since any piece of a run is straight.
fn rests_from(path: [Point]) -> List<Rest> {
  backward = path.reversed()
  var rests: List<Rest> = [Rest { run_count: 0, first_thickness: 0 }], run_count = 0
  while rests.size < path.size {
    run_count += 1
    lines = lines_along(backward[rests.size - 1..])
    for line in lines[1..] {
      rests.push(Rest { run_count, first_thickness: line.thickness() })
    }
  }

  rests.reversed()
}

// Returns how many pixels each stair step has. A diagonal move begins a new step.
pub fn step_sizes(path: [Point]) -> List<Int> {
  var sizes: List<Int> = [1]
  for at in 1..path.size {
    if path[at].minus(path[at - 1]).is_diagonal() { sizes.push(0) }
    sizes[sizes.size - 1] += 1
  }

  sizes
}
