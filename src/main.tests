// These tests run the real main on a simulated machine.
import server/scenarios { CommandResult, run_command, start_command, write_file }
import ./model { Sketch, SmallLimit }
import ./samples { texts_of }
import ./command/helpers {
  check_printed, refusal, saved_in, tiny_film, with_drawings, write_drawings,
}

test "it reads two or three drawings" with scenarios {
  with_drawings(() => {
    expect run_command("ell tee") == CommandResult {
      stdout: """
        The hedge has 6 cubes, in 1 piece.

        Front: 0 of 4 squares missing

        Side: 0 of 5 squares missing

        """,
    }

    expect run_command("ell tee ell").exit_code == 0
    expect run_command("ell").exit_code == 2
    expect run_command("ell tee ell tee").exit_code == 2
  })
}

test "a drawing that can't be read is named" with scenarios {
  with_drawings(() => {
    write_file("typo", "#o")
    write_file("blank", "..")
    expect run_command("ell lost") == refusal("lost: no such file or folder")
    expect run_command("typo ell") == refusal("typo: row 1, column 2: expected #, . or a space")
    expect run_command("ell ell blank") == refusal("blank: the drawing has no # squares")
  })
}

test "surplus growth is trimmed to the thickness that's asked for" with scenarios {
  with_drawings(() => {
    write_file("bar", "##")
    expect run_command("bar bar").stdout.starts_with("The hedge has 3 cubes, in 1 piece.")
    expect run_command("bar bar --thickness 2").stdout.starts_with("The hedge has 4 cubes")
  })
}

test "the plan shows each layer from above" with scenarios {
  check_printed(
    ["###/#../#..", ".#/##/#."],
    "--plan",
    """
      The hedge has 6 cubes, in 1 piece.

      Front: 0 of 5 squares missing

      Side: 0 of 4 squares missing

      Plan: 3 wide, 2 deep, 3 high
        It needs 1 plant. Its longest overhang is 3.

      Layer 1: 1 cube
          ...
          #..

      Layer 2: 2 cubes
          o..
          #..

      Layer 3: 3 cubes
          #oo
          ...

      """,
  )
}

test "with no cubes, there's nothing to plant" with scenarios {
  check_printed(
    ["#./.#", "#./.#", "#./.#"],
    "--shift 0 --no-mirror --plan",
    """
      The hedge has 0 cubes, in 0 pieces.

      Front: 2 of 2 squares missing
          ?.
          .?
        row 1, column 1: its cubes would spoil another view
        row 2, column 2: its cubes would spoil another view

      Side: 2 of 2 squares missing
          ?.
          .?
        row 1, column 1: its cubes would spoil another view
        row 2, column 2: its cubes would spoil another view

      Top: 2 of 2 squares missing
          ?.
          .?
        row 1, column 1: its cubes would spoil another view
        row 2, column 2: its cubes would spoil another view

      Plan: nothing to plant

      """,
  )
}

test "a cube may overhang by exactly the limit, and a step down counts" with scenarios {
  check_printed(
    ["###.#/#.#../#..../#....", "#/#/#/#"],
    "--overhang 3 --shift 0 --plan",
    """
      The hedge has 7 cubes, in 1 piece.

      Front: 1 of 8 squares missing
          ###.?
          #.#..
          #....
          #....
        row 1, column 5: its cubes would float

      Side: 0 of 4 squares missing

      Plan: 5 wide, 1 deep, 4 high
        It needs 1 plant. Its longest overhang is 3.

      Layer 1: 1 cube
          #....

      Layer 2: 1 cube
          #....

      Layer 3: 2 cubes
          #.o..

      Layer 4: 3 cubes
          #o#..

      """,
  )
}

test "trimming keeps a cube without which another would exceed the limit" with scenarios {
  check_printed(
    [".##/.##/#.#", "##/##/##", "..#/###"],
    "--overhang 1 --plan",
    """
      The hedge has 8 cubes, in 2 pieces.

      Front: 0 of 6 squares missing

      Side: 0 of 6 squares missing

      Top: 0 of 4 squares missing

      Plan: 3 wide, 2 deep, 3 high
        It needs 3 plants. Its longest overhang is 1.

      Layer 1: 3 cubes
          ..#
          #.#

      Layer 2: 3 cubes
          ..#
          .o#

      Layer 3: 2 cubes
          ..#
          .#.

      """,
  )
}

test "with a limit of 0, every cube stands over the ground" with scenarios {
  check_printed(
    ["#.../#.##", ".#./###", "#.../##.#/...#"],
    "--overhang 0 --plan",
    """
      The hedge has 6 cubes, in 2 pieces.

      Front: 0 of 4 squares missing
        It's mirrored.

      Side: 0 of 4 squares missing

      Top: 0 of 5 squares missing

      Plan: 4 wide, 3 deep, 2 high
        It needs 5 plants. Its longest overhang is 0.

      Layer 1: 5 cubes
          #...
          ##.#
          ...#

      Layer 2: 1 cube
          ....
          ...#
          ....

      """,
  )
}

test "the height clips the hedge and its plan, and the lost squares have their own reason"
    with scenarios {
  check_printed(
    [".#./###/###", "#/#/#"],
    "--height 2 --plan",
    """
      The hedge has 6 cubes, in 1 piece.

      Front: 1 of 7 squares missing
          .?.
          ###
          ###
        row 1, column 2: its cubes would be too high

      Side: 1 of 3 squares missing
          ?
          #
          #
        row 1, column 1: its cubes would be too high

      Plan: 3 wide, 1 deep, 2 high
        It needs 3 plants. Its longest overhang is 0.

      Layer 1: 3 cubes
          ###

      Layer 2: 3 cubes
          ###

      """,
  )
}

test "a cube may be in the last layer that the height allows" with scenarios {
  check_printed(
    ["###/.#./.#.", "#/#/#"],
    "--height 3 --plan",
    """
      The hedge has 5 cubes, in 1 piece.

      Front: 0 of 5 squares missing

      Side: 0 of 3 squares missing

      Plan: 3 wide, 1 deep, 3 high
        It needs 1 plant. Its longest overhang is 1.

      Layer 1: 1 cube
          .#.

      Layer 2: 1 cube
          .#.

      Layer 3: 3 cubes
          o#o

      """,
  )
}

test "a clipped hedge keeps its thickness" with scenarios {
  check_printed(
    ["##/##/##", "##/##/##"],
    "--height 2 --thickness 2",
    """
      The hedge has 8 cubes, in 1 piece.

      Front: 2 of 6 squares missing
          ??
          ##
          ##
        row 1, column 1: its cubes would be too high
        row 1, column 2: its cubes would be too high

      Side: 2 of 6 squares missing
          ??
          ##
          ##
        row 1, column 1: its cubes would be too high
        row 1, column 2: its cubes would be too high

      """,
  )
}

test "a solid house keeps its thickness under a limit" with scenarios {
  check_printed(
    [".#./###/###", ".#./###/###"],
    "--overhang 2 --thickness 3 --plan",
    """
      The hedge has 19 cubes, in 1 piece.

      Front: 0 of 7 squares missing

      Side: 0 of 7 squares missing

      Plan: 3 wide, 3 deep, 3 high
        It needs 9 plants. Its longest overhang is 0.

      Layer 1: 9 cubes
          ###
          ###
          ###

      Layer 2: 9 cubes
          ###
          ###
          ###

      Layer 3: 1 cube
          ...
          .#.
          ...

      """,
  )
}

test "an option is refused by name, unless it's given a whole number in its range" with scenarios {
  (option, value) = each(
    ("--size", "15"),
    ("--size", "4097"),
    ("--turn", "0"),
    ("--pause", "0"),
    ("--pause", "1001"),
    ("--shift", "-1"),
    ("--shift", "17"),
    ("--thickness", "0"),
    ("--overhang", "-1"),
    ("--overhang", "1.5"),
    ("--overhang", "far"),
    ("--overhang", ""),
    ("--height", "0"),
    ("--height", "-1"),
    ("--height", "1.5"),
    ("--height", "tall"),
    ("--height", ""),
    ("--height", "9223372036854775808"),
  )
  with_drawings(() => {
    refused = run_command("ell tee {option} {value}")
    expect refused.exit_code == 2 and refused.stdout == "" and refused.stderr.contains(option)
  })
}

test "a limit that no cube comes near changes nothing, if no cube is spare" with scenarios {
  with_drawings(() => {
    expect run_command("ell tee --plan --overhang {Int.max_value()}")
      == run_command("ell tee --plan")
  })
}

test "a height that's as tall as the front and the side changes no report, plan or frame" (
  front: Sketch,
  side: Sketch,
  top: Sketch?,
  limit: SmallLimit?,
) with scenarios {
  texts = texts_of(front, side, top) else return
  tallest = max(samples.drawn(texts[0]).height(), samples.drawn(texts[1]).height())
  with_drawings(() => {
    var command = "{write_drawings(texts)} --plan {tiny_film}"
    if limit is some(most) { command += " --overhang {most}" }
    plain = run_command("{command} --out plain")
    expect plain.exit_code == 0
    for layers in [tallest, Int.max_value()] {
      expect run_command("{command} --out tall --height {layers}") == plain
      expect saved_in("tall") == saved_in("plain")
    }
  })
}

test "a reader that goes away, as head does, ends the tool quietly" with scenarios {
  with_drawings(() => {
    process = start_command("ell tee")
    process.close_output()
    expect process.wait_for_exit(1m) == 141
  })
}
