// These tests run the real main on a simulated machine.
import server/scenarios { CommandResult, run_command }

fn with_drawings(scene: fn()) {
  scenarios.run(
    main,
    autostart: false,
    files: [("ell", "#.\n#.\n##\n"), ("tee", "###\n.#.\n.#.\n"), ("typo", "#o"), ("blank", "..")],
    scene,
  )
}

fn refusal(message: Str) -> CommandResult {
  CommandResult { exit_code: 2, stderr: "hedge: {message}\n" }
}

test "it reads two or three drawings" with scenarios {
  with_drawings(() => {
    expect run_command("ell tee") == CommandResult {
      stdout: """
        The hedge has 6 cubes, in 1 piece.

        Front: 0 of 4 squares missing

        Side: 0 of 5 squares missing

        """,
    }

    expect run_command("ell tee ell").exit_code == 0
    expect run_command("ell").exit_code == 2
    expect run_command("ell tee ell tee").exit_code == 2
  })
}

test "a drawing that can't be read is named" with scenarios {
  with_drawings(() => {
    expect run_command("ell lost") == refusal("lost: no such file or folder")
    expect run_command("typo ell") == refusal("typo: row 1, column 2: expected #, . or a space")
    expect run_command("ell ell blank") == refusal("blank: the drawing has no # squares")
  })
}
