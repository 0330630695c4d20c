// The report that tells the designer which squares the hedge doesn't show, and why.
import ./cubes { Spot, View }
import ./losses { Loss, Reason, losses_by_view }
import ./planting_plan
import ./sculpture { Sculpture }
import ./silhouette { Silhouette, Square }
import ./template { Placement, Template, is_moved_by }

// Every report begins with this, which is how a later run tells it from the designer's own file.
pub const opening = "The hedge has "

table title(view: View) -> Str {
  :front => "Front"
  :side  => "Side"
  :top   => "Top"
}

pub fn describe(sculpture: Sculpture, with_planting_plan: Bool = false) -> Text {
  // It ends with this very hedge's planting plan, if that's wanted.
  claim before planting_plan.describe(planted) {
    with_planting_plan and identical(planted, sculpture)
  }

  claim if with_planting_plan {
    last planting_plan.describe(_) returned ending and result.ends_with(ending)
  }

  hedge = sculpture.hedge
  size = hedge.size().with_noun("cube", "cubes")
  var report = "{opening}{size}, in {hedge.piece_count().with_noun("piece", "pieces")}.\n"
  for view, lost in losses_by_view(sculpture) {
    placement = sculpture.template.placements[view]
    report += "\n" + describe_view(placement, moves_of(sculpture.template, placement), lost)
  }

  if with_planting_plan { report += "\n" + planting_plan.describe(sculpture) }
  report
}

fn describe_view(placement: Placement, moves: [Move], lost: [Loss]) -> Text {
  total = placement.silhouette.squares().size.with_noun("square", "squares")
  var text = "{title(placement.view)}: {lost.size.with_commas()} of {total} missing\n"
  if not moves.is_empty() {
    text += "  It's {moves.map(move => move.text()).join(" and ")}.\n"
  }

  if not lost.is_empty() {
    text += marked_drawing(placement.silhouette, Set.of(lost.map(loss => loss.square)))
  }

  for loss in lost {
    text += "  row {loss.square.row}, column {loss.square.column}: {reason_text(loss.reason)}\n"
  }

  text
}

// A negative shift goes the other way.
type Move = mirrored | sunk(Int) | shifted_right(Int) | shifted_back(Int)

// How far a move takes a silhouette, to the right and upward in its view.
spec fn Move.offset(self) -> (Int, Int) {
  match self {
    :mirrored => (0, 0)
    :sunk(rows) => (0, -rows)
    :shifted_right(squares) => (squares, 0)
    :shifted_back(squares) => (0, squares)
  }
}

fn moves_of(template: Template, placement: Placement) -> List<Move> {
  proved require template.placements.has(placement)

  // These moves, each made once, take the drawing to where it was carved.
  claim result.count(move => move is :mirrored) == Int(placement.is_mirrored)
  claim is_moved_by(
    template.placements,
    placement,
    result.sum(move => move.offset().0),
    result.sum(move => move.offset().1),
  )

  // None is idle, and only the top is said to slide.
  claim every move in result {
    match move {
      :mirrored => true
      :sunk(rows) => rows > 0 and placement.view != :top
      :shifted_right(squares) | :shifted_back(squares) => squares != 0 and placement.view == :top
    }
  }

  var moves = List<Move>()
  if placement.is_mirrored { moves.push(:mirrored) }
  if placement.view == :top {
    Spot { across, up } = template.layout.top_shift
    if across != 0 { moves.push(:shifted_right(across)) }
    if up != 0 { moves.push(:shifted_back(up)) }
  } else if placement.corner.up < 0 {
    moves.push(:sunk(-placement.corner.up))
  }

  moves
}

fn Move.text(self) -> Text {
  match self {
    :mirrored => "mirrored"
    :sunk(rows) => "sunk {rows.with_noun("row", "rows")} into the ground"
    :shifted_right(squares) => shift_text(squares, "to the right", "to the left")
    :shifted_back(squares) => shift_text(squares, "to the back", "to the front")
  }
}

fn shift_text(shift: Int, positive: Str, negative: Str) -> Text {
  "shifted {shift.abs()} {if shift > 0 { positive } else { negative }}"
}

// Draws the silhouette as it is in its file, with ? for each missing square.
fn marked_drawing(silhouette: Silhouette, missing: Set<Square>) -> Text {
  var drawing = ""
  for row in silhouette.top..=silhouette.bottom {
    drawing += "    "
    for column in silhouette.left..=silhouette.right {
      square = Square { row, column }
      drawing += if missing.has(square) { "?" } else if silhouette.has(square) { "#" } else { "." }
    }

    drawing += "\n"
  }

  drawing
}

table reason_text(reason: Reason) -> Str {
  :buried      => "it's below the ground"
  :conflict    => "its cubes would spoil another view"
  :too_high    => "its cubes would be too high"
  :floating    => "its cubes would float"
  :overhanging => "its cubes would overhang too far"
}
