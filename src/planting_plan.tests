import ./samples { three, two }
import ./sculpture { carve }
import ./template { Layout, Template }

test "the planting plan is as wide and deep as the drawings, and as high as the highest cube" {
  expect describe(carve(Template(three(".###./...../.###.", "####/####/####", "#")))) == """
    Plan: 3 wide, 4 deep, 1 high
      It needs 1 plant. Its longest overhang is 0.

    Layer 1: 1 cube
        ...
        ...
        .#.
        ...

    """
}

test "the hedge is shown as it stands after its moves" {
  layout = Layout { is_front_mirrored: true, is_side_mirrored: true, front_sink: 1 }
  expect describe(carve(Template(two("##./#../###", "#./##"), layout))) == """
    Plan: 3 wide, 2 deep, 2 high
      It needs 2 plants. Its longest overhang is 1.

    Layer 1: 2 cubes
        ..#
        ..#

    Layer 2: 2 cubes
        .o#
        ...

    """
}

test "an amount in the thousands has a comma, and a layer's number, like a row's, has none" {
  long = "#".repeat(1001)
  expect describe(carve(Template(two("{long}/#", "#/#")))).starts_with(
    "Plan: 1,001 wide, 1 deep, 2 high\n  It needs 1 plant. Its longest overhang is 1,000.\n"
  )

  deep = describe(carve(Template(two("#", long))))
  expect deep.starts_with("Plan: 1 wide, 1,001 deep, 1 high\n  It needs 1,001 plants.")
  expect deep.contains("\nLayer 1: 1,001 cubes\n")

  tall = describe(carve(Template(two("#/".repeat(1001), "#/".repeat(1001)))))
  expect tall.starts_with("Plan: 1 wide, 1 deep, 1,001 high\n")
  expect tall.ends_with("\n\nLayer 1001: 1 cube\n    #\n")
}
