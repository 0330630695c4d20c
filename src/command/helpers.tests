// Helpers for the tests that run the real main on a simulated machine.
import io
import server/scenarios { CommandResult, read_file_bytes, run_command, write_file }
import ../main

// Options for the smallest film, which has four frames, or five with a top.
pub const tiny_film = "--size 16 --turn 1 --pause 1"

// Plays the scene on a machine that has two drawings, `ell` and `tee`.
pub fn with_drawings(scene: fn()) {
  scenarios.run(
    main.main,
    autostart: false,
    files: [("ell", "#.\n#.\n##\n"), ("tee", "###\n.#.\n.#.\n")],
    scene,
  )
}

// Saves the front, the side and perhaps the top, and returns their names for a command line.
pub fn write_drawings(texts: [Text]) -> Text {
  names = ["front.txt", "side.txt", "top.txt"][..texts.size].map(name => "{name}")
  for view, text in texts { write_file(names[view], text) }
  names.join(" ")
}

// A / separates a drawing's rows.
pub fn check_printed(drawings: [Str], options: Str, expected: Str) {
  with_drawings(() => {
    names = write_drawings(drawings.map(rows => rows.replace("/", "\n") + "\n"))
    expect run_command("{names} {options}") == CommandResult { stdout: expected }
  })
}

pub fn refusal(message: Str) -> CommandResult {
  CommandResult { exit_code: 2, stderr: "hedge: {message}\n" }
}

// A folder that isn't there has no names.
pub fn names_in(folder: Path) -> List<Text> {
  scenarios.main_host().run_function(() => {
    io.list_names(folder) catch e {
      if e.reason is :missing { List<Text>() } else { panic("{e}") }
    }
  })
}

// Returns every file in the folder, even a hidden one.
pub fn saved_in(folder: Str) -> List<(Text, List<u8>?)> {
  names_in("./{folder}").map(name => (name, read_file_bytes("{folder}/{name}")))
}
