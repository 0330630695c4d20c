// The command: reads the drawings, carves the hedge, prints the report and saves the frames.
import cli
import io
import system
import ./output
import ./plan { Drawings }
import ./render
import ./report
import ./sculpture { Sculpture }
import ./search
import ./silhouette { Silhouette }
import ./trimming
import ./turntable { FrameCount }

// Carves a hedge that shows a different silhouette from each side.
data Options {
  front: cli.File,                    // the silhouette from the front, drawn with # and .
  side: cli.File,                     // the silhouette from the right-hand side
  top: cli.File?,                     // the silhouette from above, with the front at the bottom
  out: cli.File?,                     // save the frames and report.txt in this folder
  shift: search.Reach = 4,            // the farthest that a silhouette may be shifted
  no_mirror: Bool,                    // don't mirror a silhouette, as for lettering
  thickness: trimming.Thickness = 1,  // the cubes that trimming leaves behind each square
  size: render.Side = 400,            // the width and height of a frame
  turn: FrameCount = 18,              // the frames in a quarter turn
  pause: FrameCount = 12,             // the frames that each reveal is held for
}

Options is cli.Cli {
  front as "FRONT",
  side as "SIDE",
  top as "TOP",
  out as "-o --out FOLDER",
  shift as "--shift SQUARES",
  thickness as "--thickness CUBES",
  size as "--size PIXELS",
  turn as "--turn FRAMES",
  pause as "--pause FRAMES"
}

// Each case holds the message for the user.
type Failure = bad_input(Text) | write_failed(Text)

fn read_silhouette(file: cli.File) -> Silhouette {
  drawing = io.read_text(file.path()) catch e { fail Failure.bad_input(e.unquoted()) }
  silhouette.parse(drawing) catch e { fail Failure.bad_input("{file.text()}: {e.message()}") }
}

fn save(folder: Path, finished: Sculpture, summary: Str, options: Options) {
  for file in [some(options.front), some(options.side), options.top] {
    if file is some(drawing) and output.would_replace(folder, drawing.path()) {
      fail Failure.bad_input("{drawing.text()}: the output would replace this drawing")
    }
  }

  stills = turntable.stills(options.top is not none, options.turn, options.pause)
  output.save(folder, render.Scene(finished), stills, options.size, summary)
}

fn run(options: Options) {
  drawings = Drawings {
    front: read_silhouette(options.front),
    side: read_silhouette(options.side),
    top: if options.top is some(file) { read_silhouette(file) } else { none },
  }

  var finished = sculpture.carve(search.best_plan(drawings, options.shift, not options.no_mirror))
  finished.trim(options.thickness)
  summary = report.describe(finished)
  if options.out is some(folder) {
    save(folder.path(), finished, summary, options) catch io.Error(e) {
      fail Failure.write_failed(e.unquoted())
    }
  }

  io.with_stdout(add => add(summary)) catch e { fail Failure.write_failed(e.unquoted()) }
}

fn report_error(exit_code: u8, message: Str) -> u8 {
  io.report(exit_code, "hedge: {system.unquoted_line(message)}")
}

fn main() -> u8 {
  options = cli.read<Options>("hedge") catch e { return cli.report(e) }
  run(options) catch failure {
    return match failure {
      :bad_input(message) => report_error(2, message)
      :write_failed(message) => report_error(3, message)
    }
  }

  0
}
