// The squares that the report lists as missing, and the reason that it gives for each.
import server/scenarios { run_command }
import ../model { Limits, Moves, Sketch, SmallHeight, SmallOverhang }
import ../samples { texts_of }
import ./helpers { check_printed, with_drawings, write_drawings }

// Reads the line of a view's section that says how its drawing was moved.
fn moves_in(section: Str) -> Moves {
  var moves = Moves {}
  said = section.lines().get(1)?.strip_prefix("  It's ")?.strip_suffix(".") else return moves
  for move in said.split_text(" and ") {
    words = move.words().list()
    by = words.get(1)?.to_int() else 0
    match words {
      ["mirrored"] => moves.is_mirrored = true
      ["shifted", _, "to", "the", "right"] => moves.right += by
      ["shifted", _, "to", "the", "left"] => moves.right -= by
      ["shifted", _, "to", "the", "back"] => moves.up += by
      ["shifted", _, "to", "the", "front"] | ["sunk", _, _, "into", "the", "ground"] =>
        moves.up -= by
      else => panic("the report has an unknown move")
    }
  }

  moves
}

fn check_report(texts: [Text], reach: Int, may_mirror: Bool, limits: Limits) {
  with_drawings(() => {
    titles = ["Front", "Side", "Top"]
    var options = "--shift {reach}" + if may_mirror { "" } else { " --no-mirror" }
    if limits.overhang is some(most) { options += " --overhang {most}" }
    if limits.height is some(layers) { options += " --height {layers}" }
    printed = run_command("{write_drawings(texts)} {options}").stdout
    sections = printed.split_text("\n\n").list()[1..].map(section => "{section}")
    expect sections.size == texts.size

    moves = sections.map(section => moves_in(section))
    stencils = model.moved(texts, moves)
    for view, section in sections {
      expect max(moves[view].right.abs(), moves[view].up.abs()) <= reach
      expect may_mirror or not moves[view].is_mirrored

      (findings, lost) = model.findings(stencils, view, limits)
      total = model.marks(texts[view]).size.with_noun("square", "squares")
      lines = section.lines().map(line => "{line}")
      expect lines[0] == "{titles[view]}: {lost} of {total} missing"
      expect lines[1 + Int(moves[view] != Moves {})..] == findings
    }
  })
}

type SmallReach = Int where 0 <= it <= 2

test "whoever makes the report's moves by hand finds just the squares that it lists" (
  front: Sketch,
  side: Sketch,
  top: Sketch?,
  reach: SmallReach,
  may_mirror: Bool,
  most: SmallOverhang,
  layers: SmallHeight,
) with scenarios {
  texts = texts_of(front, side, top) else return
  limits = Limits { overhang: each(none, most), height: each(none, layers) }
  check_report(texts, reach, may_mirror, limits)
}

test "the report lists every missing square, even if there are hundreds" with scenarios {
  row = "#".repeat(18) + "\n"
  check_report([row.repeat(14) + "\n" + row, row.repeat(16)], 0, false, Limits {})
}

test "a square that only --overhang rules out has its own reason" with scenarios {
  check_printed(
    ["###.#/#.#../#..../#....", "#/#/#/#"],
    "--overhang 2 --shift 0",
    """
      The hedge has 6 cubes, in 1 piece.

      Front: 2 of 8 squares missing
          ###.?
          #.?..
          #....
          #....
        row 1, column 5: its cubes would float
        row 2, column 3: its cubes would overhang too far

      Side: 0 of 4 squares missing

      """,
  )
}

test "a square of the top can be too high" with scenarios {
  check_printed(
    ["###/.#./.#.", "#/#/#", "###"],
    "--height 2 --shift 0",
    """
      The hedge has 2 cubes, in 1 piece.

      Front: 3 of 5 squares missing
          ???
          .#.
          .#.
        row 1, column 1: its cubes would be too high
        row 1, column 2: its cubes would be too high
        row 1, column 3: its cubes would be too high

      Side: 1 of 3 squares missing
          ?
          #
          #
        row 1, column 1: its cubes would be too high

      Top: 2 of 3 squares missing
          ?#?
        row 1, column 1: its cubes would be too high
        row 1, column 3: its cubes would be too high

      """,
  )
}

test "as a reason, too high comes after spoiling a view, and ahead of floating" with scenarios {
  check_printed(
    ["#../..#/#../###", "#/#/#"],
    "--height 1 --shift 0",
    """
      The hedge has 3 cubes, in 1 piece.

      Front: 3 of 6 squares missing
          ?..
          ..?
          ?..
          ###
        row 1, column 1: its cubes would spoil another view
        row 2, column 3: its cubes would be too high
        row 3, column 1: its cubes would be too high

      Side: 2 of 3 squares missing
          ?
          ?
          #
        row 1, column 1: its cubes would be too high
        row 2, column 1: its cubes would be too high

      """,
  )
}

test "as a reason, too high comes ahead of overhanging" with scenarios {
  check_printed(
    ["####/###./#...", "#/#/#"],
    "--height 2 --overhang 1 --shift 0 --plan",
    """
      The hedge has 3 cubes, in 1 piece.

      Front: 5 of 8 squares missing
          ????
          ##?.
          #...
        row 1, column 1: its cubes would be too high
        row 1, column 2: its cubes would be too high
        row 1, column 3: its cubes would be too high
        row 1, column 4: its cubes would be too high
        row 2, column 3: its cubes would overhang too far

      Side: 1 of 3 squares missing
          ?
          #
          #
        row 1, column 1: its cubes would be too high

      Plan: 4 wide, 1 deep, 2 high
        It needs 1 plant. Its longest overhang is 1.

      Layer 1: 1 cube
          #...

      Layer 2: 2 cubes
          #o..

      """,
  )
}
