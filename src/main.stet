// line-doctor [FILE] [OPTIONS]
//
// This is the only module that reads or writes anything.
import cli
import io
import system
import ./doctor { EditSize, Settings }
import ./picture
import ./report

// Finds the straight runs in a text image's one-pixel strokes, and suggests small edits for uneven
// steps and doubled corners. In the image, # is ink, @ is locked ink, and . or a space is blank.
data Options {
  file: cli.FileOrDash?,     // the image, or else standard input
  max_pixels: EditSize = 3,  // the most pixels that one edit may change
  all_corners: Bool,         // treat the square corners of boxes as doubled too
}

Options is cli.Cli { file as "FILE" }

// The ways that a run can fail. Each one holds the message for the user.
type Failure = bad_picture(Text) | read_failed(Text) | write_failed(Text)

fn read_source(file: cli.FileOrDash?) -> Text {
  path = if file is some(named) { named.path() } else { none }
  reader = io.reader_or_stdin(path)
  reader.read_all().into_text_lossy()
}

fn run(options: Options) {
  source = read_source(options.file) catch e { fail Failure.read_failed("{e}") }
  drawn = picture.parse(source) catch e { fail Failure.bad_picture(e.text()) }
  settings = Settings { max_pixels: options.max_pixels, cuts_square_corners: options.all_corners }
  chart = doctor.examine(drawn, settings)
  io.with_stdout(add => add(report.report(chart))) catch e {
    fail Failure.write_failed("the report is incomplete: {e.text()}")
  }
}

fn report_error(exit_code: u8, message: Str) -> u8 {
  io.report(exit_code, "line-doctor: {system.unquoted_line(message)}")
}

fn main() -> u8 {
  options = cli.read<Options>("line-doctor") catch e { return cli.report(e) }
  run(options) catch failure {
    return match failure {
      :bad_picture(message) => report_error(1, message)
      :read_failed(message) => report_error(2, message)
      :write_failed(message) => report_error(3, message)
    }
  }

  0
}
