// A silhouette is drawn as text, with # for a filled square, and . or a space for an empty one.
part proofs/edges

// A place in a drawing. Rows and columns count from 1 at the top left of the file, as in an editor.
pub data Square { row: Int, column: Int }

// The four edges are those of the filled squares, so blank margins make no difference.
pub type Silhouette {
  lines: List<List<Bool>>,
  pub readonly top: Size,
  pub readonly bottom: Size,
  pub readonly left: Size,
  pub readonly right: Size,
} where 1 <= top <= bottom <= lines.size and 1 <= left <= right

pub type DrawingError = bad_character(Square) | blank

pub fn DrawingError.message(self) -> Text {
  match self {
    :bad_character(at) => "row {at.row}, column {at.column}: expected #, . or a space"
    :blank => "the drawing has no # squares"
  }
}

spec fn is_drawing(rows: [Str]) -> Bool {
  rows.any(row => row.has('#')) and every row in rows {
    every byte in row.bytes { byte is '#' | '.' | ' ' }
  }
}

// Whether the drawing has a # in this square.
spec fn is_marked(rows: [Str], square: Square) -> Bool {
  rows.get(square.row - 1) is some(row) and row.bytes.get(square.column - 1) == '#'
}

// Whether the silhouette's squares are exactly the drawing's #s.
pub spec fn is_drawn_in(silhouette: Silhouette, drawing: Str) -> Bool {
  rows = drawing.trim_prefix("\u{feff}").lines()
  every square: Square { silhouette.has(square) == is_marked(rows, square) }
}

// Whether a filled square lies on each of the four edges.
spec fn has_no_margin(silhouette: Silhouette) -> Bool {
  uses_row(silhouette, silhouette.top)
    and uses_row(silhouette, silhouette.bottom)
    and uses_column(silhouette, silhouette.left)
    and uses_column(silhouette, silhouette.right)
}

spec fn uses_row(silhouette: Silhouette, row: Int) -> Bool {
  any square: Square { silhouette.has(square) and square.row == row }
}

spec fn uses_column(silhouette: Silhouette, column: Int) -> Bool {
  any square: Square { silhouette.has(square) and square.column == column }
}

// Lines may differ in length. What's past the end of a line is empty.
pub fn parse(drawing: Str) -> Silhouette {
  spec rows = drawing.trim_prefix("\u{feff}").lines()
  claim if succeeds { is_drawn_in(result, drawing) }
  claim if succeeds { has_no_margin(result) }
  claim succeeds == is_drawing(rows)

  var lines = List<List<Bool>>()
  for index, line in drawing.trim_prefix("\u{feff}").lines() {
    invariant lines.size == index
    invariant every row, filled in lines { filled == rows[row].bytes.map(byte => byte == '#') }

    if line.bytes.find_where(byte => byte is not '#' | '.' | ' ') is some(at) {
      fail DrawingError.bad_character(Square { row: index + 1, column: at + 1 })
    }

    lines.push(line.bytes.map(byte => byte == '#'))
  }

  top = lines.find_where(line => line.has(true)) else fail DrawingError.blank
  bottom = lines.find_last_where(line => line.has(true)) else panic("the top row has a #")
  left = lines.filter_map(line => line.find(true)).min() else panic("the top row has a #")
  right = lines.filter_map(line => line.find_last_where(is_filled => is_filled)).max()
    else panic("the top row has a #")
  silhouette = Silhouette {
    lines,
    top: top + 1,
    bottom: bottom + 1,
    left: left + 1,
    right: right + 1,
  }

  proof edges_are_filled(silhouette)
  silhouette
}

pub fn Silhouette.width(self) -> Size { @right - @left + 1 }
pub fn Silhouette.height(self) -> Size { @bottom - @top + 1 }

pub fn Silhouette.has(self, square: Square) -> Bool {
  @top <= square.row <= @bottom
    and @left <= square.column <= @right
    and @lines[square.row - 1].get(square.column - 1) == true
}

// Whether each square comes after those before it, so that none is there twice.
pub spec fn is_in_reading_order(squares: [Square]) -> Bool {
  every j in 0..squares.size {
    every i in 0..j {
      (squares[i].row, squares[i].column) < (squares[j].row, squares[j].column)
    }
  }
}

// Returns the filled squares.
pub fn Silhouette.squares(self) -> List<Square> {
  claim every square: Square { result.has(square) == @has(square) }
  claim is_in_reading_order(result)

  var squares = List<Square>()
  for row in @top..@bottom + 1 {
    for column in @left..@right + 1 {
      if @has(Square { row, column }) { squares.push(Square { row, column }) }
    }
  }

  squares
}
