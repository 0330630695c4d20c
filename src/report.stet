// The report that tells the designer which squares the hedge doesn't show, and why.
import ./cubes { Spot, View }
import ./plan { Placement, Plan }
import ./sculpture { Sculpture, missing_squares }
import ./silhouette { Silhouette, Square }

table title(view: View) -> Str {
  :front => "Front"
  :side  => "Side"
  :top   => "Top"
}

pub fn describe(sculpture: Sculpture) -> Text {
  hedge = sculpture.hedge
  size = hedge.size().with_noun("cube", "cubes")
  var report = "The hedge has {size}, in {hedge.piece_count().with_noun("piece", "pieces")}.\n"
  for placement in sculpture.plan.placements {
    missing = missing_squares(hedge, placement)
    total = placement.silhouette.squares().size.with_noun("square", "squares")
    report += "\n{title(placement.view)}: {missing.size.with_commas()} of {total} missing\n"
    moves = moves_of(sculpture.plan, placement)
    if not moves.is_empty() { report += "  It's {moves.join(" and ")}.\n" }
    if not missing.is_empty() {
      report += marked_drawing(placement.silhouette, Set.of(missing))
    }

    for square in missing {
      why = reason(sculpture.plan, placement, square)
      report += "  row {square.row}, column {square.column}: {why}\n"
    }
  }

  report
}

fn moves_of(plan: Plan, placement: Placement) -> List<Text> {
  var moves = List<Text>()
  if placement.is_mirrored { moves.push("mirrored") }
  if placement.view == :top {
    Spot { across, up } = plan.layout.top_shift
    if across != 0 {
      moves.push(shift_text(across, "to the right", "to the left"))
    }

    if up != 0 { moves.push(shift_text(up, "to the back", "to the front")) }
  } else if placement.corner.up < 0 {
    moves.push("sunk {(-placement.corner.up).with_noun("row", "rows")} into the ground")
  }

  moves
}

fn shift_text(shift: Int, positive: Str, negative: Str) -> Text {
  "shifted {shift.abs()} {if shift > 0 { positive } else { negative }}"
}

// Draws the silhouette as it is in its file, with ? for each missing square.
fn marked_drawing(silhouette: Silhouette, missing: Set<Square>) -> Text {
  var drawing = ""
  for row in silhouette.top..=silhouette.bottom {
    drawing += "    "
    for column in silhouette.left..=silhouette.right {
      square = Square { row, column }
      drawing += if missing.has(square) { "?" } else if silhouette.has(square) { "#" } else { "." }
    }

    drawing += "\n"
  }

  drawing
}

fn reason(plan: Plan, placement: Placement, square: Square) -> Str {
  if placement.view != :top and placement.spot_of(square).up < 0 { return "it's below the ground" }
  if plan.has_conflict(placement, square) { return "its cubes would spoil another view" }
  "its cubes would float"
}
