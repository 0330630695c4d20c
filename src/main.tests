// How the command takes its drawings and options, and how it ends. The tests of what it prints and
// saves are in command/.
import server/scenarios { CommandResult, run_command, start_command, write_file }
import ./command/helpers { refusal, with_drawings, write_drawings }

test "the command reads two or three drawings" with scenarios {
  with_drawings(() => {
    expect run_command("ell tee") == CommandResult {
      stdout: """
        The hedge has 6 cubes, in 1 piece.

        Front: 0 of 4 squares missing

        Side: 0 of 5 squares missing

        """,
    }

    expect run_command("ell tee ell").exit_code == 0
    expect run_command("ell").exit_code == 2
    expect run_command("ell tee ell tee").exit_code == 2
  })
}

test "rows and columns count as in the file, whatever its margins, line ends and byte-order mark"
    with scenarios {
  with_drawings(() => {
    names = write_drawings(["\u{feff}\r\n.. #\r\n\r\n  ###..\r\n....\r\n", " #\n #\n #"])
    expect run_command(names) == CommandResult {
      stdout: """
        The hedge has 3 cubes, in 1 piece.

        Front: 1 of 4 squares missing
            .?.
            ...
            ###
          row 2, column 4: its cubes would float

        Side: 2 of 3 squares missing
            ?
            ?
            #
          row 1, column 2: its cubes would float
          row 2, column 2: its cubes would spoil another view

        """,
    }
  })
}

test "a drawing that can't be read is named" with scenarios {
  with_drawings(() => {
    write_file("typo", "#o")
    write_file("blank", "..")
    expect run_command("ell lost") == refusal("lost: no such file or folder")
    expect run_command("typo ell") == refusal("typo: row 1, column 2: expected #, . or a space")
    expect run_command("ell ell blank") == refusal("blank: the drawing has no # squares")
    expect run_command(write_drawings(["#\n#\n", "##\n#o\n"]))
      == refusal("side.txt: row 2, column 2: expected #, . or a space")
    expect run_command(write_drawings(["#\n", "#\n", ". .\n\n"]))
      == refusal("top.txt: the drawing has no # squares")
  })
}

test "an option is refused by name, unless it's given a whole number in its range" with scenarios {
  (option, value) = each(
    ("--size", "15"),
    ("--size", "4097"),
    ("--turn", "0"),
    ("--pause", "0"),
    ("--pause", "1001"),
    ("--shift", "-1"),
    ("--shift", "17"),
    ("--thickness", "0"),
    ("--overhang", "-1"),
    ("--overhang", "1.5"),
    ("--overhang", "far"),
    ("--overhang", ""),
    ("--height", "0"),
    ("--height", "-1"),
    ("--height", "1.5"),
    ("--height", "tall"),
    ("--height", ""),
    ("--height", "9223372036854775808"),
  )
  with_drawings(() => {
    refused = run_command("ell tee {option} {value}")
    expect refused.exit_code == 2 and refused.stdout == "" and refused.stderr.contains(option)
  })
}

test "a reader that goes away, as head does, ends the tool quietly" with scenarios {
  with_drawings(() => {
    process = start_command("ell tee")
    process.close_output()
    expect process.wait_for_exit(1m) == 141
  })
}
