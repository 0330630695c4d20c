// The report that tells the designer which squares the hedge doesn't show, and why.
import ./bounds { is_too_high }
import ./cubes { Cube, Spot, View }
import ./hedge { Hedge }
import ./planting_plan
import ./sculpture { Sculpture, carve, could_reach_ground, could_supply, missing_squares }
import ./silhouette { Silhouette, Square }
import ./template { Placement, Template, fits, is_moved_by, lines_up, suits_every_view }

// Every report begins with this, which is how a later run tells it from the designer's own file.
pub const opening = "The hedge has "

table title(view: View) -> Str {
  :front => "Front"
  :side  => "Side"
  :top   => "Top"
}

pub fn describe(sculpture: Sculpture, with_planting_plan: Bool = false) -> Text {
  // It ends with this very hedge's planting plan, if that's wanted.
  claim before planting_plan.describe(planted) {
    with_planting_plan and identical(planted, sculpture)
  }

  claim if with_planting_plan {
    last planting_plan.describe(_) returned ending and result.ends_with(ending)
  }

  hedge = sculpture.hedge
  size = hedge.size().with_noun("cube", "cubes")
  var report = "{opening}{size}, in {hedge.piece_count().with_noun("piece", "pieces")}.\n"
  unlimited = hedge_at_any_overhang(sculpture.template)
  for placement in sculpture.template.placements {
    missing = missing_squares(hedge, placement)
    total = placement.silhouette.squares().size.with_noun("square", "squares")
    report += "\n{title(placement.view)}: {missing.size.with_commas()} of {total} missing\n"
    moves = moves_of(sculpture.template, placement).map(move => move.text())
    if not moves.is_empty() { report += "  It's {moves.join(" and ")}.\n" }
    if not missing.is_empty() {
      report += marked_drawing(placement.silhouette, Set.of(missing))
    }

    missing_anyway =
      Set.of(if unlimited is some(full) { missing_squares(full, placement) } else { missing })
    for square in missing {
      why = reason(sculpture.template, placement, square, missing_anyway.has(square)).text
      report += "  row {square.row}, column {square.column}: {why}\n"
    }
  }

  if with_planting_plan { report += "\n" + planting_plan.describe(sculpture) }
  report
}

// A negative shift goes the other way.
type Move = mirrored | sunk(Int) | shifted_right(Int) | shifted_back(Int)

// How far a move takes a silhouette, to the right and upward in its view.
spec fn Move.offset(self) -> (Int, Int) {
  match self {
    :mirrored => (0, 0)
    :sunk(rows) => (0, -rows)
    :shifted_right(squares) => (squares, 0)
    :shifted_back(squares) => (0, squares)
  }
}

fn moves_of(template: Template, placement: Placement) -> List<Move> {
  proved require template.placements.has(placement)

  // These moves, each made once, take the drawing to where it was carved.
  claim result.count(move => move is :mirrored) == Int(placement.is_mirrored)
  claim is_moved_by(
    template.placements,
    placement,
    result.sum(move => move.offset().0),
    result.sum(move => move.offset().1),
  )

  // None is idle, and only the top is said to slide.
  claim every move in result {
    match move {
      :mirrored => true
      :sunk(rows) => rows > 0 and placement.view != :top
      :shifted_right(squares) | :shifted_back(squares) => squares != 0 and placement.view == :top
    }
  }

  var moves = List<Move>()
  if placement.is_mirrored { moves.push(:mirrored) }
  if placement.view == :top {
    Spot { across, up } = template.layout.top_shift
    if across != 0 { moves.push(:shifted_right(across)) }
    if up != 0 { moves.push(:shifted_back(up)) }
  } else if placement.corner.up < 0 {
    moves.push(:sunk(-placement.corner.up))
  }

  moves
}

fn Move.text(self) -> Text {
  match self {
    :mirrored => "mirrored"
    :sunk(rows) => "sunk {rows.with_noun("row", "rows")} into the ground"
    :shifted_right(squares) => shift_text(squares, "to the right", "to the left")
    :shifted_back(squares) => shift_text(squares, "to the back", "to the front")
  }
}

fn shift_text(shift: Int, positive: Str, negative: Str) -> Text {
  "shifted {shift.abs()} {if shift > 0 { positive } else { negative }}"
}

// Draws the silhouette as it is in its file, with ? for each missing square.
fn marked_drawing(silhouette: Silhouette, missing: Set<Square>) -> Text {
  var drawing = ""
  for row in silhouette.top..=silhouette.bottom {
    drawing += "    "
    for column in silhouette.left..=silhouette.right {
      square = Square { row, column }
      drawing += if missing.has(square) { "?" } else if silhouette.has(square) { "#" } else { "." }
    }

    drawing += "\n"
  }

  drawing
}

table Reason  | text: Str {
  buried      | "it's below the ground"
  conflict    | "its cubes would spoil another view"
  too_high    | "its cubes would be too high"
  floating    | "its cubes would float"
  overhanging | "its cubes would overhang too far"
}

spec fn could_supply_at_any_overhang(
  template: Template,
  placement: Placement,
  square: Square,
) -> Bool {
  any cube: Cube {
    lines_up(placement, cube, square) and could_reach_ground(template, cube)
  }
}

// Returns what would stand at the same height with no limit on overhangs, or none if there's no
// limit to lift.
fn hedge_at_any_overhang(template: Template) -> Hedge? {
  claim (result is none) == (template.bounds.max_overhang is none)
  claim if result is some(full) {
    every cube: Cube { full.has(cube) == could_reach_ground(template, cube) }
  }

  if template.bounds.max_overhang is none { return none }
  carve(template.with_any_overhang()).hedge
}

fn reason(
  template: Template,
  placement: Placement,
  square: Square,
  is_missing_at_any_overhang: Bool,
) -> Reason {
  // Only a square that no cube could supply is given a reason.
  proved require not could_supply(template, placement, square)
  proved require is_missing_at_any_overhang
    != could_supply_at_any_overhang(template, placement, square)

  // Some cubes could show it without spoiling another view, and all of those are above the height.
  claim (result == :too_high)
    == ((any cube: Cube {
      lines_up(placement, cube, square) and suits_every_view(template, cube)
    })
      and every cube: Cube {
        if lines_up(placement, cube, square) and suits_every_view(template, cube) {
          is_too_high(cube, template.bounds)
        }
      })

  // Since no cube can supply it, one that fits is beyond the limit or has no way to the ground.
  claim (result == :overhanging) == could_supply_at_any_overhang(template, placement, square)
  claim (result is :floating | :overhanging)
    == any cube: Cube { lines_up(placement, cube, square) and fits(template, cube) }

  claim if result == :buried {
    every cube: Cube {
      if lines_up(placement, cube, square) { cube.z < 0 }
    }
  }

  claim if result == :conflict {
    any cube: Cube { lines_up(placement, cube, square) and cube.z >= 0 }
  }

  if not is_missing_at_any_overhang { return :overhanging }
  spot = placement.spot_of(square)
  if placement.view != :top and spot.up < 0 { return :buried }
  if template.has_conflict(placement, square) { return :conflict }
  if not template.has_room_for(placement, square) { return :too_high }
  :floating
}
