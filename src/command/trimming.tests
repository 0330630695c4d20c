// What trimming leaves of the hedge.
import server/scenarios { run_command, write_file }
import ./helpers { check_printed, with_drawings }

test "surplus growth is trimmed to the thickness that's asked for" with scenarios {
  with_drawings(() => {
    write_file("bar", "##")
    expect run_command("bar bar").stdout.starts_with("The hedge has 3 cubes, in 1 piece.")
    expect run_command("bar bar --thickness 2").stdout.starts_with("The hedge has 4 cubes")
  })
}

test "a clipped hedge keeps its thickness" with scenarios {
  check_printed(
    ["##/##/##", "##/##/##"],
    "--height 2 --thickness 2",
    """
      The hedge has 8 cubes, in 1 piece.

      Front: 2 of 6 squares missing
          ??
          ##
          ##
        row 1, column 1: its cubes would be too high
        row 1, column 2: its cubes would be too high

      Side: 2 of 6 squares missing
          ??
          ##
          ##
        row 1, column 1: its cubes would be too high
        row 1, column 2: its cubes would be too high

      """,
  )
}

test "a solid house keeps its thickness under --overhang" with scenarios {
  check_printed(
    [".#./###/###", ".#./###/###"],
    "--overhang 2 --thickness 3 --plan",
    """
      The hedge has 19 cubes, in 1 piece.

      Front: 0 of 7 squares missing

      Side: 0 of 7 squares missing

      Plan: 3 wide, 3 deep, 3 high
        It needs 9 plants. Its longest overhang is 0.

      Layer 1: 9 cubes
          ###
          ###
          ###

      Layer 2: 9 cubes
          ###
          ###
          ###

      Layer 3: 1 cube
          ...
          .#.
          ...

      """,
  )
}

test "trimming keeps a cube without which another would overhang too far" with scenarios {
  check_printed(
    [".##/.##/#.#", "##/##/##", "..#/###"],
    "--overhang 1 --plan",
    """
      The hedge has 8 cubes, in 2 pieces.

      Front: 0 of 6 squares missing

      Side: 0 of 6 squares missing

      Top: 0 of 4 squares missing

      Plan: 3 wide, 2 deep, 3 high
        It needs 3 plants. Its longest overhang is 1.

      Layer 1: 3 cubes
          ..#
          #.#

      Layer 2: 3 cubes
          ..#
          .o#

      Layer 3: 2 cubes
          ..#
          .#.

      """,
  )
}
