// The command: reads the drawings, carves the hedge, prints the report and saves the frames.
import cli
import io
import system
import ./bounds { Bounds, MaxHeight, MaxOverhang }
import ./hedge { keeps_within, splits_no_piece }
import ./output
import ./render
import ./report
import ./sculpture { Sculpture }
import ./search
import ./silhouette { Silhouette, is_drawn_in }
import ./template { Drawings, Layout, Template, is_template_for }
import ./trimming
import ./turntable { FrameCount }

// Carves a hedge that shows a different silhouette from each side.
data Options {
  front: cli.File,                    // the silhouette from the front, drawn with # and .
  side: cli.File,                     // the silhouette from the right-hand side
  top: cli.File?,                     // the silhouette from above, with the front at the bottom
  out: cli.File?,                     // save the frames and report.txt in this folder
  shift: search.Reach = 4,            // the farthest that a silhouette may be shifted
  no_mirror: Bool,                    // don't mirror a silhouette, as for lettering
  thickness: trimming.Thickness = 1,  // the cubes that trimming leaves behind each square
  overhang: MaxOverhang?,             // limit the steps sideways or down from the ground to a cube
  height: MaxHeight?,                 // clip the hedge flat at this many layers above the ground
  planting_plan: Bool,                // add a planting plan to the report, layer by layer
  size: render.PictureSize = 400,     // the width and height of a frame
  turn: FrameCount = 18,              // the frames in a quarter turn
  pause: FrameCount = 12,             // the frames that each reveal is held for
}

Options is cli.Cli {
  front as "FRONT",
  side as "SIDE",
  top as "TOP",
  out as "-o --out FOLDER",
  shift as "--shift SQUARES",
  thickness as "--thickness CUBES",
  overhang as "--overhang CUBES",
  height as "--height CUBES",
  planting_plan as "--plan",
  size as "--size PIXELS",
  turn as "--turn FRAMES",
  pause as "--pause FRAMES"
}

// Each case holds the message for the user.
type Failure = bad_input(Text) | write_failed(Text)

fn read_silhouette(file: cli.File) -> Silhouette {
  claim if succeeds {
    any io.read_text(path, _) returned text { path == file.path() and is_drawn_in(result, text) }
  }

  drawing = io.read_text(file.path()) catch e { fail Failure.bad_input(e.unquoted()) }
  silhouette.parse(drawing) catch e { fail Failure.bad_input("{file.text()}: {e.message()}") }
}

fn protect(drawing: cli.File, folder: Path) {
  claim if succeeds { is_out_of_reach(drawing, folder) }

  if output.would_replace(folder, drawing.path()) {
    fail Failure.bad_input("{drawing.text()}: the output would replace this drawing")
  }
}

spec fn is_out_of_reach(drawing: cli.File, folder: Path) -> Bool {
  output.would_replace(folder, drawing.path()) returned false
}

fn save(folder: Path, finished: Sculpture, summary: Str, options: Options) {
  protect(options.front, folder)
  protect(options.side, folder)
  if options.top is some(top) { protect(top, folder) }

  stills = turntable.stills(options.top is not none, options.turn, options.pause)
  output.save(folder, render.Scene(finished), stills, options.size, summary)
}

// Whether the template's silhouette at this position is the one that was read from the file.
spec fn was_read(template: Template, position: Int, file: cli.File) -> Bool {
  any read_silhouette(from) returned drawing {
    from == file
      and template.placements.get(position) is some(placement)
      and placement.silhouette == drawing
  }
}

fn run(options: Options) {
  // The hedge that's reported is made from the drawings that were named, as the options say.
  claim before report.describe(finished, _) {
    was_read(finished.template, 0, options.front)
      and was_read(finished.template, 1, options.side)
      and if options.top is some(file) {
        was_read(finished.template, 2, file)
      } else {
        finished.template.placements.size == 2
      }
  }

  claim before report.describe(finished, _) {
    last search.best_template(_, reach, may_mirror, _) returned best
      and (reach == options.shift and may_mirror != options.no_mirror)
      and identical(finished.template, best)
      and finished.template.bounds.max_overhang == options.overhang
      and finished.template.bounds.max_height == options.height
      and search.is_allowed(finished.template.layout, options.shift, not options.no_mirror)
  }

  claim before report.describe(finished, _) {
    last sculpture.carve(_) returned carved
      and carved.template == finished.template
      and trimming.is_trim_of(carved.hedge, finished.hedge, finished.template)
      and trimming.keeps_thickness(
        carved.hedge, finished.hedge, finished.template, options.thickness,
      )
      and splits_no_piece(carved.hedge, finished.hedge)
  }

  // None of its cubes overhangs by more than the limit that was asked for.
  claim before report.describe(finished, _) {
    if options.overhang is some(max_overhang) { keeps_within(finished.hedge, max_overhang) }
  }

  // None is above the height that was asked for. The first layer has a z of 0.
  claim before report.describe(finished, _) {
    if options.height is some(layers) {
      every cube in finished.hedge.cubes() { cube.z < layers }
    }
  }

  // No more squares are missing from it than if the drawings had been carved as given, under the
  // same bounds.
  claim before report.describe(finished, _) {
    last search.best_template(drawings: drawings) returned _
      and is_template_for(finished.template, drawings)
      and finished.missing_count()
        <= sculpture.carve(Template(drawings, Layout {}, finished.template.bounds)).missing_count()
  }

  claim before report.describe(_, with_planting_plan) {
    with_planting_plan == options.planting_plan
  }

  // That same hedge is filmed, and its report is the one that's saved and printed.
  claim before render.Scene.new(filmed) {
    last report.describe(finished, _) returned _ and identical(filmed, finished)
  }

  claim before output.save(_, filmed, _, _, saved) {
    (last render.Scene.new(_) returned scene and identical(filmed, scene))
      and (last report.describe(_, _) returned summary and saved == summary)
  }

  // Nothing is saved until each drawing has been found to be safe from it.
  claim before output.save(folder, _, _, _, _) {
    is_out_of_reach(options.front, folder)
      and is_out_of_reach(options.side, folder)
      and (options.top is not some(top) or is_out_of_reach(top, folder))
  }

  claim if succeeds and options.out is some(folder) { output.save(path: folder.path()) returned _ }

  claim if succeeds {
    last report.describe(_, _) returned summary and io.printed() == summary.bytes
  }

  drawings = Drawings {
    front: read_silhouette(options.front),
    side: read_silhouette(options.side),
    top: if options.top is some(file) { read_silhouette(file) } else { none },
  }

  bounds = Bounds { max_overhang: options.overhang, max_height: options.height }
  chosen = search.best_template(drawings, options.shift, not options.no_mirror, bounds)
  var finished = sculpture.carve(chosen)
  finished.trim(options.thickness)
  summary = report.describe(finished, options.planting_plan)
  if options.out is some(folder) {
    save(folder.path(), finished, summary, options) catch failure {
      match failure {
        Failure(e) => fail e
        output.NotAReport(e) => fail Failure.bad_input(e.message())
        output.Disturbance(e) => fail Failure.write_failed(e.message())
        io.Error(e) => fail Failure.write_failed(e.unquoted())
      }
    }
  }

  io.with_stdout(add => add(summary)) catch e { fail Failure.write_failed(e.unquoted()) }
}

fn report_error(exit_code: u8, message: Str) -> u8 {
  io.report(exit_code, "hedge: {system.unquoted_line(message)}")
}

fn main() -> u8 {
  claim never uses files except [files.read, output.save]

  options = cli.read<Options>("hedge") catch e { return cli.report(e) }
  run(options) catch failure {
    return match failure {
      :bad_input(message) => report_error(2, message)
      :write_failed(message) => report_error(3, message)
    }
  }

  0
}
