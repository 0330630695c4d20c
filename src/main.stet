// The command: reads the drawings, carves the hedge and prints the report.
import cli
import io
import system
import ./plan { Drawings, Plan }
import ./report
import ./sculpture
import ./silhouette { Silhouette }

// Carves a hedge that shows a different silhouette from each side.
data Options {
  front: cli.File,  // the silhouette from the front, drawn with # and .
  side: cli.File,   // the silhouette from the right-hand side
  top: cli.File?,   // the silhouette from above, with the front at the bottom
}

Options is cli.Cli { front as "FRONT", side as "SIDE", top as "TOP" }

// Each case holds the message for the user.
type Failure = bad_input(Text) | write_failed(Text)

fn read_silhouette(file: cli.File) -> Silhouette {
  drawing = io.read_text(file.path()) catch e { fail Failure.bad_input(e.unquoted()) }
  silhouette.parse(drawing) catch e { fail Failure.bad_input("{file.text()}: {e.message()}") }
}

fn run(options: Options) {
  drawings = Drawings {
    front: read_silhouette(options.front),
    side: read_silhouette(options.side),
    top: if options.top is some(file) { read_silhouette(file) } else { none },
  }

  summary = report.describe(sculpture.carve(Plan(drawings)))
  io.write_stdout(summary) catch e { fail Failure.write_failed(e.unquoted()) }
}

fn report_error(exit_code: u8, message: Str) -> u8 {
  io.report(exit_code, "hedge: {system.unquoted_line(message)}")
}

fn main() -> u8 {
  options = cli.read<Options>("hedge") catch e { return cli.report(e) }
  run(options) catch failure {
    return match failure {
      :bad_input(message) => report_error(2, message)
      :write_failed(message) => report_error(3, message)
    }
  }

  0
}
