// line-doctor [FILE] [OPTIONS]
//
// This is the only module that reads or writes anything.
import cli
import io
import system
import ./colors { Inks }
import ./copies
import ./doctor { EditSize, Settings }
import ./locks { Lock }
import ./picture
import ./point { Point }
import ./report
import ./skips { Skip }

// Finds the straight runs in a text image's one-pixel strokes, and suggests small edits for uneven
// steps and doubled corners. In the image, # is ink, @ is locked ink, and . or a space is blank.
// With --ink, every other visible ASCII character is a color, and those that it names are the ink.
data Options {
  file: cli.FileOrDash?,     // the image, or else standard input
  out: cli.File?,            // save a cleaned copy of the image here
  ink: cli.AnyText?,         // the colors that form the strokes, as in kb; the others are paint
  lock: List<Lock>,          // never change the cell X,Y, or the rectangle X1,Y1,X2,Y2
  skip: List<Skip>,          // turn down the suggested edit that would move or erase this pixel
  max_pixels: EditSize = 3,  // the most pixels that one edit may change
  all_corners: Bool,         // treat the square corners of boxes as doubled too
}
  where if ink is some(names) { colors.are_colors(names.text()) },
    "--ink has to be one or more visible ASCII characters, with no . or space"

Options is cli.Cli {
  file as "FILE",
  out as "-o --out",
  ink as "--ink COLORS",
  lock as "--lock CELLS",
  skip as "--skip X,Y"
}

// A dash is a color like any other, which is why `ink` is an AnyText.
fn Options.inks(self) -> Inks? { @ink?.text() }

fn Options.skipped_pixels(self) -> List<Point> { @skip.map(each => each.pixel) }

// `save_copy` is the only way to change a file.
claim never uses files except [files.read, save_copy]

// The ways that a run can fail. A Text is the message for the user.
type Failure =
  | bad_picture(Text)
  | bad_lock(Text)
  | bad_skip(Text)
  | read_failed(Text)
  | write_failed(Text)
  | would_overwrite

// `stat` tells which file the text came from. Standard input has one only if it's a whole file.
data Source { text: Text, stat: io.Stat? }

fn read_source(file: cli.FileOrDash?) -> Source {
  if file is some(named) and named.path() is some(path) {
    reader = io.reader(path)
    return Source { text: reader.read_all().into_text_lossy(), stat: io.stat(path) }
  }

  redirected = io.open_stdin()
    else return Source { text: io.read_stdin().into_text_lossy(), stat: none }

  Source { text: redirected.read_all().into_text_lossy(), stat: redirected.stat() }
}

fn is_source(path: Path, source: Source) -> Bool {
  source.stat is some(original) and io.stat(path) is some(other) and original.is_same_file(other)
}

// A stream doesn't say which file it came from, so any file that ends with its text may be that
// one. If the copy is the same as that file, saving it loses nothing.
fn would_lose_stream(path: Path, source: Source, cleaned: [u8]) -> Bool {
  if source.stat?.kind == :file or source.text.is_empty() { return false }

  other = io.stat(path) else return false
  if other.kind != :file or other.size < source.text.size { return false }

  held = io.read(path)
  held.ends_with(source.text) and held != cleaned
}

fn save_copy(path: Path, source: Source, cleaned: [u8]) {
  claim before io.save_or_print(target, _) {
    any is_source(checked, original) returned false {
      identical(target, some(checked)) and identical(original, source)
    }
  }

  claim before io.save_or_print(target, _) {
    any would_lose_stream(checked, original, written) returned false {
      identical(target, some(checked)) and identical(original, source) and written == cleaned
    }
  }

  claim never uses files except [files.read, io.save_or_print]

  if is_source(path, source) or would_lose_stream(path, source, cleaned) {
    fail Failure.would_overwrite
  }

  io.save_or_print(path, add => add(cleaned))
}

fn run(options: Options) {
  // The copy is the text that was read, with the changes of that text's own chart, less the skips.
  claim before save_copy(_, original, cleaned) {
    any doctor.examine(drawn, _) returned suggested {
      (any read_source(_) returned given { identical(given, original) })
        and (any picture.parse(text, inks, locks) returned parsed {
          text == original.text
            and inks == options.inks()
            and locks == options.lock
            and identical(parsed, drawn)
        })
        and any skips.leave_out(whole, pixels) returned chart {
          identical(whole, suggested)
            and pixels == options.skipped_pixels()
            and any copies.cleaned(text, copied) returned written {
              text == original.text and identical(copied, chart) and written == cleaned
            }
        }
    }
  }

  // The report is of that same chart.
  claim doctor.examine.calls.size <= 1 and skips.leave_out.calls.size <= 1
  claim before report.report(reported) {
    any doctor.examine(_, _) returned suggested {
      any skips.leave_out(whole, pixels) returned chart {
        identical(whole, suggested)
          and pixels == options.skipped_pixels()
          and identical(chart, reported)
      }
    }
  }

  source = read_source(options.file) catch e { fail Failure.read_failed("{e}") }
  drawn = picture.parse(source.text, options.inks(), options.lock) catch e {
    fail Failure.bad_picture(e.text())
  }

  for lock in options.lock {
    if drawn.has(lock.corner) and drawn.has(lock.opposite) { continue }
    fail Failure.bad_lock(
      "--lock {lock} reaches outside the picture, which is {drawn.width} by {drawn.rows.size}"
    )
  }

  settings = Settings { max_pixels: options.max_pixels, cuts_square_corners: options.all_corners }
  chart = skips.leave_out(doctor.examine(drawn, settings), options.skipped_pixels()) catch e {
    skip = Skip { pixel: e.pixel }
    fail Failure.bad_skip("--skip {skip} isn't a pixel that a suggested edit would move or erase")
  }

  // The copy comes first, so that it's still saved if the report is piped to `head`.
  if options.out is some(out) {
    cleaned = copies.cleaned(source.text, chart)
    save_copy(out.path(), source, cleaned) catch io.Error(e) { fail Failure.write_failed("{e}") }
  }

  io.with_stdout(add => add(report.report(chart))) catch e {
    fail Failure.write_failed("the report is incomplete: {e.text()}")
  }
}

fn report_error(exit_code: u8, message: Str) -> u8 {
  io.report(exit_code, "line-doctor: {system.unquoted_line(message)}")
}

fn main() -> u8 {
  options = cli.read<Options>("line-doctor") catch e { return cli.report(e) }
  run(options) catch failure {
    return match failure {
      :bad_picture(message) => report_error(1, message)
      :bad_lock(message) | :bad_skip(message) | :read_failed(message) => report_error(2, message)
      :would_overwrite => report_error(2, "--out is the image itself, so choose another name")
      :write_failed(message) => report_error(3, message)
    }
  }

  0
}
