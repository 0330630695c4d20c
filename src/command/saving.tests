// What a run saves in the output folder, and what it leaves alone there.
import file_details
import io
import server/scenarios { CommandResult, read_file, read_file_bytes, run_command, write_file }
import ./helpers { refusal, saved_in, tiny_film, with_drawings, write_drawings }

// Options for a film whose pauses can be told from its turns. It has 12 frames, or 16 with a top.
const short_film = "--size 16 --turn 2 --pause 3"

fn frame(number: Int) -> List<u8>? { read_file_bytes("a/b/frame-{number.zero_pad(4)}.ppm") }

test "the frames and the report are saved in the folder" with scenarios {
  with_drawings(() => {
    printed = run_command("ell tee --out a/b {short_film}").stdout
    expect read_file("a/b/report.txt") == printed
    expect frame(0) is some(ppm) and ppm.starts_with("P6\n16 16\n")
    expect frame(0) == frame(2) and frame(2) != frame(3)
    expect frame(3) != frame(4) and frame(4) == frame(6) and frame(6) != frame(7)
    expect frame(11) is not none and frame(12) is none
    expect run_command("ell tee --out ell").exit_code == 3
  })
}

test "the planting plan is saved at the end of the report, and changes nothing else"
    with scenarios {
  with_drawings(() => {
    plain = run_command("ell tee --out a/b {short_film}").stdout
    frames = List.filled_by(13, number => frame(number))
    printed = run_command("ell tee --plan --out a/b {short_film}").stdout
    expect printed.starts_with("{plain}\nPlan: ") and read_file("a/b/report.txt") == printed
    expect List.filled_by(13, number => frame(number)) == frames
  })
}

test "a shorter run removes the old frames, and nothing else" with scenarios {
  with_drawings(() => {
    expect run_command("ell tee tee --out a/b {short_film}").exit_code == 0
    expect frame(15) is not none
    others = ["frame-best.ppm", "frame-00012.ppm", "frame-0012.png", "notes.txt"]
    for name in others { write_file("a/b/{name}", "mine") }
    expect run_command("ell tee --out a/b {short_film}").exit_code == 0
    expect frame(11) is not none and frame(12) is none and frame(15) is none
    expect others.all(name => read_file("a/b/{name}") == "mine")
  })
}

test "a drawing is never replaced by the output" with scenarios {
  name = each("report.txt", "frame-0000.ppm", "frame-9999.ppm")
  drawings = each("{name} ell", "ell {name}", "ell tee {name}")
  with_drawings(() => {
    write_file(name, "#")
    expect run_command("{drawings} --out . {short_film}")
      == refusal("{name}: the output would replace this drawing")
    expect read_file(name) == "#"
  })
}

test "a drawing that's named like a frame is refused in a folder other than the working one"
    with scenarios {
  with_drawings(() => {
    write_file("front.txt", "#\n")
    write_file("frames/frame-0007.ppm", "#\n")
    expect run_command("front.txt frames/frame-0007.ppm --out frames --size 16")
      == refusal("frames/frame-0007.ppm: the output would replace this drawing")
    expect read_file("frames/frame-0007.ppm") == "#\n"
  })
}

test "if --out names a file, the run fails and leaves it alone" with scenarios {
  with_drawings(() => {
    names = write_drawings(["#\n", "#\n"])
    write_file("notes.txt", "my notes\n")
    failed = run_command("{names} --out notes.txt --size 16")
    expect failed.exit_code == 3 and failed.stdout == "" and failed.stderr.contains("notes.txt")
    expect read_file("notes.txt") == "my notes\n"
  })
}

test "the designer's own report.txt is refused, and survives" with scenarios {
  notes = each("my notes", "my notes\nThe hedge has to be yew.\n", "")
  with_drawings(() => {
    write_file("frames/report.txt", notes)
    expect run_command("ell tee --out frames --size 16")
      == refusal("frames/report.txt: the output would replace this file, which isn't a report")
    expect read_file("frames/report.txt") == notes
  })
}

test "drawings that are named like the report and a frame survive a run that doesn't use them"
    with scenarios {
  with_drawings(() => {
    write_file("report.txt", "##\n#.\n")
    write_file("frame-0000.ppm", "#\n#\n")
    refused = run_command("ell tee --out . --size 16")
    expect refused.exit_code == 2 and refused.stdout == "" and refused.stderr.contains("report.txt")
    expect run_command("report.txt frame-0000.ppm") == CommandResult {
      stdout: """
        The hedge has 3 cubes, in 1 piece.

        Front: 0 of 3 squares missing

        Side: 0 of 2 squares missing

        """,
    }
  })
}

type OpeningSize = Int where 0 <= it <= 14

test "report.txt is replaced just if it begins as a report does, and a refusal changes nothing" (
  before: List<u8>,
  kept: OpeningSize,
  after: List<u8>,
) with scenarios {
  opening = "The hedge has "
  contents = concat([before[..each(0, before.size)], opening[..each(kept, opening.size)], after])
  with_drawings(() => {
    expect run_command("tee tee --out a {tiny_film}").exit_code == 0
    write_file("a/report.txt", contents)
    earlier = saved_in("a")
    outcome = run_command("ell tee --out a {tiny_film}")
    if contents.starts_with(opening) {
      expect outcome.exit_code == 0 and read_file("a/report.txt") == outcome.stdout
    } else {
      expect outcome.exit_code == 2 and outcome.stdout == "" and saved_in("a") == earlier
      expect outcome.stderr.starts_with("hedge: a/report.txt: ")
    }
  })
}

test "a link or an empty folder named report.txt is replaced, but not what the link leads to"
    with scenarios {
  target: Path? = each(none, "notes.txt", "lost.txt")
  with_drawings(() => {
    write_file("a/notes.txt", "my notes")
    scenarios.main_host().run_function(() => {
      {
        if target is some(name) {
          file_details.make_symlink(name, "a/report.txt")
        } else {
          io.make_folders("a/report.txt")
        }
      } catch e {
        panic("{e}")
      }
    })

    outcome = run_command("ell tee --out a {tiny_film}")
    expect outcome.exit_code == 0 and read_file("a/report.txt") == outcome.stdout
    expect read_file("a/notes.txt") == "my notes"
  })
}
