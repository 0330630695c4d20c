import ./bounds { Bounds }
import ./samples { three, two }
import ./sculpture { carve }
import ./template { Layout }

test "each missing square is marked and listed, with its reason" {
  expect describe(carve(Template(two("/..#/..#/.../.##", "#/#/#")))) == """
    The hedge has 2 cubes, in 1 piece.

    Front: 2 of 4 squares missing
        .?
        .?
        ..
        ##
      row 2, column 3: its cubes would spoil another view
      row 3, column 3: its cubes would float

    Side: 2 of 3 squares missing
        ?
        ?
        #
      row 1, column 1: its cubes would float
      row 2, column 1: its cubes would spoil another view

    """
}

test "if nothing can stand, every square is missing" {
  report = describe(carve(Template(three("##/#.", "#", ".#/#./.#"))))
  expect report.contains("Top: 2 of 3 squares missing")
  bare = describe(carve(Template(three("##/#.", "#", "#./.#/#."))))
  expect bare.starts_with("The hedge has 0 cubes, in 0 pieces.")
  expect bare.count("  row ") == 7
}

test "a cube that hung from above the height floats, with or without an overhang limit" {
  bounds = Bounds { max_overhang: each(none, 0, 9), max_height: 2 }
  hook = Template(two("###/#.#/#..", "#/#/#"), Layout {}, bounds)
  expect describe(carve(hook)).contains("row 2, column 3: its cubes would float")
}

test "a cube overhangs too far if its only short way went above the height" {
  arch = two("###..../#.#####/#.....#", "#/#/#")
  expect carve(Template(arch, bounds: Bounds { max_overhang: 3 })).missing_count() == 0
  expect describe(carve(Template(arch, bounds: Bounds { max_overhang: 3, max_height: 2 })))
    .contains("row 2, column 3: its cubes would overhang too far")
}

test "a square of the top is only too high if all of its cubes are" {
  (front, why) = each(
    ("##/#./#./#./#.", "be too high"),
    ("##/#./##/#./#.", "overhang too far"),
    ("##/../.#/../#.", "float"),
  )
  template =
    Template(three(front, "#/#/#/#/#", "##"), bounds: Bounds { max_overhang: 0, max_height: 3 })
  expect describe(carve(template)).ends_with("    #?\n  row 1, column 2: its cubes would {why}\n")
}

test "the cubes and the pieces are counted" {
  expect describe(carve(Template(two("##.#", "#.#"))))
    .starts_with("The hedge has 6 cubes, in 4 pieces.")
}

test "moves are described, and squares keep the positions that they have in the file" {
  layout = Layout { is_front_mirrored: true, front_sink: 1, top_shift: Spot { across: 1, up: -1 } }
  expect describe(carve(Template(three("###/#..", "###", "#"), layout))) == """
    The hedge has 1 cube, in 1 piece.

    Front: 3 of 4 squares missing
      It's mirrored and sunk 1 row into the ground.
        #??
        ?..
      row 1, column 2: its cubes would spoil another view
      row 1, column 3: its cubes would spoil another view
      row 2, column 1: it's below the ground

    Side: 2 of 3 squares missing
        #??
      row 1, column 2: its cubes would spoil another view
      row 1, column 3: its cubes would spoil another view

    Top: 0 of 1 square missing
      It's shifted 1 to the right and shifted 1 to the front.

    """
}

test Move.text {
  :sunk(2)           => "sunk 2 rows into the ground"
  :shifted_right(2)  => "shifted 2 to the right"
  :shifted_right(-2) => "shifted 2 to the left"
  :shifted_back(3)   => "shifted 3 to the back"
  :shifted_back(-3)  => "shifted 3 to the front"
}
