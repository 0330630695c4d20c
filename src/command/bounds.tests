// How far `--overhang` and `--height` let the hedge grow.
import server/scenarios { run_command }
import ../model { Sketch, SmallOverhang }
import ../samples { texts_of }
import ./helpers { check_printed, saved_in, tiny_film, with_drawings, write_drawings }

test "with --overhang 0, every cube stands over the ground" with scenarios {
  check_printed(
    ["#.../#.##", ".#./###", "#.../##.#/...#"],
    "--overhang 0 --plan",
    """
      The hedge has 6 cubes, in 2 pieces.

      Front: 0 of 4 squares missing
        It's mirrored.

      Side: 0 of 4 squares missing

      Top: 0 of 5 squares missing

      Plan: 4 wide, 3 deep, 2 high
        It needs 5 plants. Its longest overhang is 0.

      Layer 1: 5 cubes
          #...
          ##.#
          ...#

      Layer 2: 1 cube
          ....
          ...#
          ....

      """,
  )
}

test "a cube may overhang by exactly the limit, and a step down counts" with scenarios {
  check_printed(
    ["###.#/#.#../#..../#....", "#/#/#/#"],
    "--overhang 3 --shift 0 --plan",
    """
      The hedge has 7 cubes, in 1 piece.

      Front: 1 of 8 squares missing
          ###.?
          #.#..
          #....
          #....
        row 1, column 5: its cubes would float

      Side: 0 of 4 squares missing

      Plan: 5 wide, 1 deep, 4 high
        It needs 1 plant. Its longest overhang is 3.

      Layer 1: 1 cube
          #....

      Layer 2: 1 cube
          #....

      Layer 3: 2 cubes
          #.o..

      Layer 4: 3 cubes
          #o#..

      """,
  )
}

test "--overhang counts the steps down from above the 64th layer" with scenarios {
  check_printed(
    ["###/" + "#.#/".repeat(5) + "#../".repeat(60) + ".#.", "#/".repeat(65) + "#"],
    "--overhang 6 --shift 1",
    """
      The hedge has 72 cubes, in 1 piece.

      Front: 2 of 74 squares missing
        It's sunk 1 row into the ground.
          ###
          #.#
          #.#
          #.#
          #.#
          #.?{"\n    #..".repeat(60)}
          .?.
        row 6, column 3: its cubes would overhang too far
        row 67, column 2: it's below the ground

      Side: 0 of 66 squares missing

      """,
  )
}

test "an --overhang that no cube comes near changes nothing, if no cube is spare" with scenarios {
  with_drawings(() => {
    expect run_command("ell tee --plan --overhang {Int.max_value()}")
      == run_command("ell tee --plan")
  })
}

test "the height clips the hedge and its plan, and the lost squares have their own reason"
    with scenarios {
  check_printed(
    [".#./###/###", "#/#/#"],
    "--height 2 --plan",
    """
      The hedge has 6 cubes, in 1 piece.

      Front: 1 of 7 squares missing
          .?.
          ###
          ###
        row 1, column 2: its cubes would be too high

      Side: 1 of 3 squares missing
          ?
          #
          #
        row 1, column 1: its cubes would be too high

      Plan: 3 wide, 1 deep, 2 high
        It needs 3 plants. Its longest overhang is 0.

      Layer 1: 3 cubes
          ###

      Layer 2: 3 cubes
          ###

      """,
  )
}

test "a cube may be in the last layer that the height allows" with scenarios {
  check_printed(
    ["###/.#./.#.", "#/#/#"],
    "--height 3 --plan",
    """
      The hedge has 5 cubes, in 1 piece.

      Front: 0 of 5 squares missing

      Side: 0 of 3 squares missing

      Plan: 3 wide, 1 deep, 3 high
        It needs 1 plant. Its longest overhang is 1.

      Layer 1: 1 cube
          .#.

      Layer 2: 1 cube
          .#.

      Layer 3: 3 cubes
          o#o

      """,
  )
}

test "a height that's as tall as the front and the side changes no report, plan or frame" (
  front: Sketch,
  side: Sketch,
  top: Sketch?,
  max_overhang: SmallOverhang?,
) with scenarios {
  texts = texts_of(front, side, top) else return
  tallest = max(samples.drawn(texts[0]).height(), samples.drawn(texts[1]).height())
  with_drawings(() => {
    var command = "{write_drawings(texts)} --plan {tiny_film}"
    if max_overhang is some(most) { command += " --overhang {most}" }
    plain = run_command("{command} --out plain")
    expect plain.exit_code == 0
    for layers in [tallest, Int.max_value()] {
      expect run_command("{command} --out tall --height {layers}") == plain
      expect saved_in("tall") == saved_in("plain")
    }
  })
}
