// Which shifts and mirrorings a run chooses.
import server/scenarios { run_command, write_file }
import ./helpers { check_printed, with_drawings }

test "mirroring and shifting can be turned off" with scenarios {
  with_drawings(() => {
    write_file("corner", "##\n.#")
    expect run_command("ell ell corner").stdout.contains("It's mirrored.")
    expect not run_command("ell ell corner --no-mirror").stdout.contains("mirrored")
    write_file("post", "#\n#")
    expect run_command("tee post").stdout.contains("It's sunk 1 row")
    expect not run_command("tee post --shift 0").stdout.contains("sunk")
  })
}

test "the top may be shifted both sideways and to the front" with scenarios {
  check_printed(
    ["#.#./##.#", "#", "##/#."],
    "--shift 1 --no-mirror --plan",
    """
      The hedge has 2 cubes, in 1 piece.

      Front: 3 of 5 squares missing
          ?.?.
          ##.?
        row 1, column 1: its cubes would spoil another view
        row 1, column 3: its cubes would spoil another view
        row 2, column 4: its cubes would spoil another view

      Side: 0 of 1 square missing

      Top: 1 of 3 squares missing
        It's shifted 1 to the left and shifted 1 to the front.
          ##
          ?.
        row 2, column 1: its cubes would spoil another view

      Plan: 4 wide, 1 deep, 1 high
        It needs 2 plants. Its longest overhang is 0.

      Layer 1: 2 cubes
          ##..

      """,
  )
}

test "a drawing may be both mirrored and sunk" with scenarios {
  check_printed(
    ["####/.##.", "###/##./.#.", "##.#/..##/####"],
    "--shift 1 --plan",
    """
      The hedge has 11 cubes, in 2 pieces.

      Front: 0 of 6 squares missing

      Side: 1 of 6 squares missing
        It's mirrored and sunk 1 row into the ground.
          ###
          ##.
          .?.
        row 3, column 2: it's below the ground

      Top: 0 of 9 squares missing

      Plan: 4 wide, 3 deep, 2 high
        It needs 2 plants. Its longest overhang is 3.

      Layer 1: 2 cubes
          .#..
          ..#.
          ....

      Layer 2: 9 cubes
          o#.o
          ..#o
          oooo

      """,
  )
}

test "a floating roof is reported, and moves no drawing" with scenarios {
  check_printed(
    [".#./.../###/###", "#./##/##/##", "###/###"],
    "--thickness 4 --shift 2",
    """
      The hedge has 12 cubes, in 1 piece.

      Front: 1 of 7 squares missing
          .?.
          ...
          ###
          ###
        row 1, column 2: its cubes would float

      Side: 3 of 7 squares missing
          ?.
          ??
          ##
          ##
        row 1, column 1: its cubes would float
        row 2, column 1: its cubes would spoil another view
        row 2, column 2: its cubes would spoil another view

      Top: 0 of 6 squares missing

      """,
  )
}

test "the layout that loses the fewest squares within --overhang wins" with scenarios {
  check_printed(
    ["#####/#####/..#..", "#/#/#"],
    "--overhang 1",
    """
      The hedge has 10 cubes, in 1 piece.

      Front: 1 of 11 squares missing
        It's sunk 1 row into the ground.
          #####
          #####
          ..?..
        row 3, column 3: it's below the ground

      Side: 1 of 3 squares missing
          ?
          #
          #
        row 1, column 1: its cubes would spoil another view

      """,
  )
}

test "the layout that loses the fewest squares under --height wins" with scenarios {
  check_printed(
    ["###/.#./.#.", "#/#/#"],
    "--height 2 --plan",
    """
      The hedge has 4 cubes, in 1 piece.

      Front: 1 of 5 squares missing
        It's sunk 1 row into the ground.
          ###
          .#.
          .?.
        row 3, column 2: it's below the ground

      Side: 1 of 3 squares missing
          ?
          #
          #
        row 1, column 1: its cubes would spoil another view

      Plan: 3 wide, 1 deep, 2 high
        It needs 1 plant. Its longest overhang is 1.

      Layer 1: 1 cube
          .#.

      Layer 2: 3 cubes
          o#o

      """,
  )
}

test "the widest search sinks a crown under the height" with scenarios {
  check_printed(
    ["#####/#####/..#../..#../..#..", "#/#/#/#/#"],
    "--height 2 --shift 16",
    """
      The hedge has 10 cubes, in 1 piece.

      Front: 3 of 13 squares missing
        It's sunk 3 rows into the ground.
          #####
          #####
          ..?..
          ..?..
          ..?..
        row 3, column 3: it's below the ground
        row 4, column 3: it's below the ground
        row 5, column 3: it's below the ground

      Side: 3 of 5 squares missing
          ?
          ?
          ?
          #
          #
        row 1, column 1: its cubes would spoil another view
        row 2, column 1: its cubes would spoil another view
        row 3, column 1: its cubes would spoil another view

      """,
  )
}
