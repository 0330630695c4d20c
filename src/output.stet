// The output folder, which holds one run's frames and its report.
import io
import ./render { Scene, Side }
import ./turntable { Still }

const report_name = "report.txt"

// Whether a file of this name is one that a run writes.
fn is_output(name: Str) -> Bool {
  if name == report_name { return true }
  number = name.strip_prefix("frame-")?.strip_suffix(".ppm") else return false
  number.size == 4 and number.bytes.all(byte => byte.is_digit())
}

// Whether saving in the folder would replace or remove this file.
pub fn would_replace(folder: Path, file: Path) -> Bool {
  names = io.list_names(folder) catch io.Error { reason: :missing, .. } { return false }
  names.any(name => is_output(name) and io.is_same_file("{folder}/{name}", file))
}

// An earlier run's files go first, so that none of its frames is left at the end of a shorter
// animation. The report comes last, so a folder that has one has all of its frames.
pub fn save(folder: Path, scene: Scene, stills: [Still], side: Side, report: Str) {
  io.make_folders(folder)
  _lock = io.lock("{folder}/")
  io.remove("{folder}/{report_name}")
  for name in io.list_names(folder) {
    if is_output(name) { io.remove("{folder}/{name}", durable: false) }
  }

  var number = 0
  for still in stills {
    picture = scene.picture(still.pose, side)
    for _ in 0..still.frames {
      io.save("{folder}/frame-{number.zero_pad(4)}.ppm", picture, durable: false)
      number += 1
    }
  }

  io.save("{folder}/{report_name}", report)
}
