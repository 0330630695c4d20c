import ./samples { three, two }
import ./sculpture { carve }

test "each missing square is marked and listed, with its reason" {
  expect describe(carve(Plan(two("/..#/..#/.../.##", "#/#/#")))) == """
    The hedge has 2 cubes, in 1 piece.

    Front: 2 of 4 squares missing
        .?
        .?
        ..
        ##
      row 2, column 3: its cubes would spoil another view
      row 3, column 3: its cubes would float

    Side: 2 of 3 squares missing
        ?
        ?
        #
      row 1, column 1: its cubes would float
      row 2, column 1: its cubes would spoil another view

    """
}

test "if nothing can stand, every square is missing" {
  report = describe(carve(Plan(three("##/#.", "#", ".#/#./.#"))))
  expect report.contains("Top: 2 of 3 squares missing")
  bare = describe(carve(Plan(three("##/#.", "#", "#./.#/#."))))
  expect bare.starts_with("The hedge has 0 cubes, in 0 pieces.")
  expect bare.count("  row ") == 7
}
