// What `--plan` adds to the report.
import server/scenarios
import ./helpers { check_printed }

test "the planting plan shows each layer from above" with scenarios {
  check_printed(
    ["###/#../#..", ".#/##/#."],
    "--plan",
    """
      The hedge has 6 cubes, in 1 piece.

      Front: 0 of 5 squares missing

      Side: 0 of 4 squares missing

      Plan: 3 wide, 2 deep, 3 high
        It needs 1 plant. Its longest overhang is 3.

      Layer 1: 1 cube
          ...
          #..

      Layer 2: 2 cubes
          o..
          #..

      Layer 3: 3 cubes
          #oo
          ...

      """,
  )
}

test "with no cubes, there's nothing to plant" with scenarios {
  check_printed(
    ["#./.#", "#./.#", "#./.#"],
    "--shift 0 --no-mirror --plan",
    """
      The hedge has 0 cubes, in 0 pieces.

      Front: 2 of 2 squares missing
          ?.
          .?
        row 1, column 1: its cubes would spoil another view
        row 2, column 2: its cubes would spoil another view

      Side: 2 of 2 squares missing
          ?.
          .?
        row 1, column 1: its cubes would spoil another view
        row 2, column 2: its cubes would spoil another view

      Top: 2 of 2 squares missing
          ?.
          .?
        row 1, column 1: its cubes would spoil another view
        row 2, column 2: its cubes would spoil another view

      Plan: nothing to plant

      """,
  )
}
