// These tests run the real main on a simulated machine.
import server/scenarios { CommandResult, read_file, read_file_bytes, run_command }

fn with_drawings(scene: fn()) {
  scenarios.run(
    main,
    autostart: false,
    files: [("ell", "#.\n#.\n##\n"), ("tee", "###\n.#.\n.#.\n"), ("typo", "#o"), ("blank", "..")],
    scene,
  )
}

fn refusal(message: Str) -> CommandResult {
  CommandResult { exit_code: 2, stderr: "hedge: {message}\n" }
}

test "it reads two or three drawings" with scenarios {
  with_drawings(() => {
    expect run_command("ell tee") == CommandResult {
      stdout: """
        The hedge has 6 cubes, in 1 piece.

        Front: 0 of 4 squares missing

        Side: 0 of 5 squares missing

        """,
    }

    expect run_command("ell tee ell").exit_code == 0
    expect run_command("ell").exit_code == 2
    expect run_command("ell tee ell tee").exit_code == 2
  })
}

test "a drawing that can't be read is named" with scenarios {
  with_drawings(() => {
    expect run_command("ell lost") == refusal("lost: no such file or folder")
    expect run_command("typo ell") == refusal("typo: row 1, column 2: expected #, . or a space")
    expect run_command("ell ell blank") == refusal("blank: the drawing has no # squares")
  })
}

test "the frames and the report are saved in the folder" with scenarios {
  with_drawings(() => {
    printed = run_command("ell tee --out a/b --size 16").stdout
    expect read_file("a/b/report.txt") == printed
    expect read_file_bytes("a/b/frame-0001.ppm") is some(ppm) and ppm.starts_with("P6\n16 16\n")
    expect run_command("ell tee --out ell").exit_code == 3
  })
}
