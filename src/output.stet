// The output folder, which holds one run's frames and its report.
import io
import ./render { Scene, Side }
import ./turntable { Still }

const report_name = "report.txt"

// Whether a file of this name is one that a run writes.
fn is_output(name: Str) -> Bool {
  if name == report_name { return true }
  number = name.strip_prefix("frame-")?.strip_suffix(".ppm") else return false
  number.size == 4 and number.bytes.all(byte => byte.is_digit())
}

fn path_in(folder: Path, name: Str) -> Path { "{folder}/{name}" }

// The slash has `io.lock` lock the folder itself, and never make a file.
fn lock_path(folder: Path) -> Path { "{folder}/" }

spec fn has_locked(folder: Path) -> Bool {
  any io.lock(locked, _, is_shared) returned _ { locked == lock_path(folder) and not is_shared }
}

// Whether saving in the folder would replace or remove this file.
pub fn would_replace(folder: Path, file: Path) -> Bool {
  names = io.list_names(folder) catch io.Error { reason: :missing, .. } { return false }
  names.any(name => is_output(name) and io.is_same_file(path_in(folder, name), file))
}

// An earlier run's files go first, so that none of its frames is left at the end of a shorter
// animation. The report comes last, so a folder that has one has all of its frames.
pub fn save(folder: Path, scene: Scene, stills: [Still], side: Side, report: Str) {
  // It removes nothing but a run's files, and only once it's this run's turn.
  claim before io.remove(removed, _) {
    has_locked(folder) and any name: Text { is_output(name) and removed == path_in(folder, name) }
  }

  // Nor can it write over another file, since frames are only written to new ones.
  claim before io.create_new(_, _) { has_locked(folder) }
  claim before io.save(path, saved, _) {
    has_locked(folder) and path == path_in(folder, report_name) and saved == report.bytes
  }

  claim if succeeds { io.save returned _ }

  claim never uses files except [
    files.read,
    io.make_folders,
    io.lock,
    io.remove,
    io.create_new,
    io.File.add,
    io.save,
    io.sync,
    io.sync_all,
  ]

  io.make_folders(folder)
  _lock = io.lock(lock_path(folder))
  io.remove(path_in(folder, report_name))
  for name in io.list_names(folder) {
    if is_output(name) { io.remove(path_in(folder, name), durable: false) }
  }

  var frames = List<Path>()
  for still in stills {
    picture = scene.picture(still.pose, side)
    for _ in 0..still.frames {
      frame = path_in(folder, "frame-{frames.size.zero_pad(4)}.ppm")

      // A killed `io.save` would leave a hidden file, which the next run wouldn't know to remove.
      io.create_new(frame, replacing: none).add(picture)
      frames.push(frame)
    }
  }

  // Without these, a power cut could keep the report, and yet empty the frames or bring old ones
  // back.
  io.sync_all(frames)
  io.sync(folder)
  io.save(path_in(folder, report_name), report)
}
