// The report that tells the designer which squares the hedge doesn't show, and why.
import ./cubes { Spot, View }
import ./plan { Placement, Plan, is_moved_by }
import ./sculpture { Sculpture, missing_squares }
import ./silhouette { Silhouette, Square }

table title(view: View) -> Str {
  :front => "Front"
  :side  => "Side"
  :top   => "Top"
}

pub fn describe(sculpture: Sculpture) -> Text {
  hedge = sculpture.hedge
  size = hedge.size().with_noun("cube", "cubes")
  var report = "The hedge has {size}, in {hedge.piece_count().with_noun("piece", "pieces")}.\n"
  for placement in sculpture.plan.placements {
    missing = missing_squares(hedge, placement)
    total = placement.silhouette.squares().size.with_noun("square", "squares")
    report += "\n{title(placement.view)}: {missing.size.with_commas()} of {total} missing\n"
    moves = moves_of(sculpture.plan, placement).map(move => move.text())
    if not moves.is_empty() { report += "  It's {moves.join(" and ")}.\n" }
    if not missing.is_empty() {
      report += marked_drawing(placement.silhouette, Set.of(missing))
    }

    for square in missing {
      why = reason(sculpture.plan, placement, square)
      report += "  row {square.row}, column {square.column}: {why}\n"
    }
  }

  report
}

// A negative shift goes the other way.
type Move = mirrored | sunk(Int) | shifted_right(Int) | shifted_back(Int)

// How far a move takes a silhouette, to the right and upward in its view.
spec fn Move.offset(self) -> (Int, Int) {
  match self {
    :mirrored => (0, 0)
    :sunk(rows) => (0, -rows)
    :shifted_right(squares) => (squares, 0)
    :shifted_back(squares) => (0, squares)
  }
}

fn moves_of(plan: Plan, placement: Placement) -> List<Move> {
  proved require plan.placements.has(placement)

  // These moves, each made once, take the drawing to where it was carved.
  claim result.count(move => move is :mirrored) == Int(placement.is_mirrored)
  claim is_moved_by(
    plan.placements,
    placement,
    result.sum(move => move.offset().0),
    result.sum(move => move.offset().1),
  )

  // None is idle, and only the top is said to slide.
  claim every move in result {
    match move {
      :mirrored => true
      :sunk(rows) => rows > 0 and placement.view != :top
      :shifted_right(squares) | :shifted_back(squares) => squares != 0 and placement.view == :top
    }
  }

  var moves = List<Move>()
  if placement.is_mirrored { moves.push(:mirrored) }
  if placement.view == :top {
    Spot { across, up } = plan.layout.top_shift
    if across != 0 { moves.push(:shifted_right(across)) }
    if up != 0 { moves.push(:shifted_back(up)) }
  } else if placement.corner.up < 0 {
    moves.push(:sunk(-placement.corner.up))
  }

  moves
}

fn Move.text(self) -> Text {
  match self {
    :mirrored => "mirrored"
    :sunk(rows) => "sunk {rows.with_noun("row", "rows")} into the ground"
    :shifted_right(squares) => shift_text(squares, "to the right", "to the left")
    :shifted_back(squares) => shift_text(squares, "to the back", "to the front")
  }
}

fn shift_text(shift: Int, positive: Str, negative: Str) -> Text {
  "shifted {shift.abs()} {if shift > 0 { positive } else { negative }}"
}

// Draws the silhouette as it is in its file, with ? for each missing square.
fn marked_drawing(silhouette: Silhouette, missing: Set<Square>) -> Text {
  var drawing = ""
  for row in silhouette.top..=silhouette.bottom {
    drawing += "    "
    for column in silhouette.left..=silhouette.right {
      square = Square { row, column }
      drawing += if missing.has(square) { "?" } else if silhouette.has(square) { "#" } else { "." }
    }

    drawing += "\n"
  }

  drawing
}

fn reason(plan: Plan, placement: Placement, square: Square) -> Str {
  if placement.view != :top and placement.spot_of(square).up < 0 { return "it's below the ground" }
  if plan.has_conflict(placement, square) { return "its cubes would spoil another view" }
  "its cubes would float"
}
