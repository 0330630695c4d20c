// The output folder, which holds one run's frames and its report.
import io
import ./render { PictureSize, Scene }
import ./report
import ./turntable { Still }

const report_name = "report.txt"

// The folder has a report.txt that no run made.
pub data NotAReport { path: Text }

pub fn NotAReport.message(self) -> Text {
  "{@path}: the output would replace this file, which isn't a report"
}

// What someone else did while a run was saving. Each case holds the path that it happened to.
pub type Disturbance = folder_lost(Text) | frame_changed(Text)

pub fn Disturbance.message(self) -> Text {
  match self {
    :folder_lost(path) => "{path}: the folder was removed, renamed or replaced during this run"
    :frame_changed(path) => "{path}: the frame was removed, changed or added during this run"
  }
}

// Whether a file of this name is one that a run writes.
fn is_output(name: Str) -> Bool { name == report_name or is_frame(name) }

fn is_frame(name: Str) -> Bool {
  number = name.strip_prefix("frame-")?.strip_suffix(".ppm") else return false
  number.size == 4 and number.bytes.all(byte => byte.is_digit())
}

fn path_in(folder: Path, name: Str) -> Path { "{folder}/{name}" }

// Whether saving in the folder would replace or remove this file.
pub fn would_replace(folder: Path, file: Path) -> Bool {
  names = io.list_names(folder) catch io.Error { reason: :missing, .. } { return false }
  names.any(name => is_output(name) and io.is_same_file(path_in(folder, name), file))
}

// Whether this is the folder that was opened at the path, and it's this run's turn there.
spec fn has_locked(folder: io.Folder, path: Path) -> Bool {
  (any io.Folder.open_or_create(at) returned opened { at == path and identical(opened, folder) })
    and any io.Folder.lock(locked, _, is_shared) returned _ {
      identical(locked, folder) and not is_shared
    }
}

// An earlier run's files go first, so that none of its frames is left at the end of a shorter
// animation. The report comes last, so a folder that has one has all of its frames.
pub fn save(path: Path, scene: Scene, stills: [Still], size: PictureSize, summary: Str) {
  // It removes nothing but a run's files, and only once it's this run's turn.
  claim before io.Folder.remove(within, name, _) { has_locked(within, path) and is_output(name) }
  claim before io.Folder.remove(_, name, _) {
    name != report_name or last find_report(_) returned :replaceable
  }

  // Nor can it write over a file, since it only writes to new ones.
  claim before io.Folder.create_new(within, _, _, _, _) { has_locked(within, path) }
  claim before io.Folder.save_new(within, name, saved, _, _) {
    has_locked(within, path) and name == report_name and saved == summary.bytes
  }

  claim if succeeds { io.Folder.save_new returned _ }

  // Every change goes through one open folder, so none can reach a folder that takes its place.
  claim io.Folder.open_or_create.calls.size <= 1
  claim never uses files except [
    files.read,
    io.Folder.open_or_create,
    io.Folder.lock,
    io.Folder.remove,
    io.Folder.create_new,
    io.File.add,
    io.Folder.save_new,
    io.Folder.sync,
    io.Folder.sync_all,
  ]

  folder = io.Folder.open_or_create(path)
  _lock = folder.lock()
  check_in_place(folder, path)
  remove_report(folder)
  for name in folder.list_names() {
    if is_frame(name) { folder.remove(name, durable: false) }
  }

  var frames = Frames()
  for still in stills {
    picture = scene.picture(still.pose, size)
    for _ in 0..still.frames {
      check_in_place(folder, path)
      name = "frame-{frames.size.zero_pad(4)}.ppm"
      frames[name] = write_frame(folder, name, picture)
    }
  }

  // Without the syncs, a power cut could keep the report, and yet empty the frames or bring old
  // ones back.
  folder.sync_all(frames.keys())
  folder.sync()
  check_film(folder, path, frames)
  folder.save_new(report_name, summary)

  // The lock only holds back other runs, so the film may have been disturbed since that check.
  check_film(folder, path, frames) catch e {
    remove_report(folder) catch NotAReport(_) {}  // Notes that have taken its place are kept.
    fail e
  }
}

type Finding = absent | replaceable | not_a_report

fn find_report(folder: io.Folder) -> Finding {
  found = folder.stat(report_name) else return :absent
  if found.kind != :file { return :replaceable }
  start = folder.open(report_name).read_exact(0, report.opening.size) else return :not_a_report
  if start == report.opening.bytes { :replaceable } else { :not_a_report }
}

// Removes any report, durably. It fails, and changes nothing, if someone's own file has that name.
fn remove_report(folder: io.Folder) {
  match find_report(folder) {
    :not_a_report => fail NotAReport { path: folder.name_of(report_name) }
    :replaceable => folder.remove(report_name)
    :absent => folder.sync()  // A run may have been killed before it could sync the removal.
  }
}

// Each frame's name, and how its file looked once it was written.
type Frames = Map<Text, io.Stat>

fn write_frame(folder: io.Folder, name: Str, picture: [u8]) -> io.Stat {
  // A killed `save_new` would leave a hidden file, which the next run wouldn't know to remove.
  file = folder.create_new(name, replacing: none)
  file.add(picture)

  // Someone may already have cut the file short. With the size that it should have, and not the one
  // that it has, `check_film` notices that too.
  io.Stat { ..file.stat(), size: picture.size }
}

fn check_in_place(folder: io.Folder, path: Path) {
  if not (io.stat(path) is some(there)
      and folder.stat() is some(held)
      and there.is_same_file(held)) {
    fail Disturbance.folder_lost(folder.name)
  }
}

// Fails unless the folder is still at the path, with these frames and no others.
fn check_film(folder: io.Folder, path: Path, frames: Frames) {
  check_in_place(folder, path)
  strays = folder.list_names().filter(name => is_frame(name) and not frames.has(name))
  for name in frames.keys() + strays {
    if folder.stat(name) != frames.get(name) {
      fail Disturbance.frame_changed(folder.name_of(name))
    }
  }
}
