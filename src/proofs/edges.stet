// Lemmas about a silhouette's edges.
part of silhouette

proof fn edges_are_filled(silhouette: Silhouette) {
  spec lines = silhouette.lines

  require every row, line in lines {
    every column, is_filled in line {
      if is_filled {
        silhouette.top <= row + 1 <= silhouette.bottom
          and silhouette.left <= column + 1 <= silhouette.right
      }
    }
  }

  require lines[silhouette.top - 1].has(true) and lines[silhouette.bottom - 1].has(true)
  require any line in lines { line.get(silhouette.left - 1) == true }
  require any line in lines { line.get(silhouette.right - 1) == true }

  claim has_no_margin(silhouette)

  spec on_top = lines[silhouette.top - 1].find(true) else 0
  spec on_bottom = lines[silhouette.bottom - 1].find(true) else 0
  spec on_left = lines.find_where(line => line.get(silhouette.left - 1) == true) else 0
  spec on_right = lines.find_where(line => line.get(silhouette.right - 1) == true) else 0
  is_example(silhouette, Square { row: silhouette.top, column: on_top + 1 })
  is_example(silhouette, Square { row: silhouette.bottom, column: on_bottom + 1 })
  is_example(silhouette, Square { row: on_left + 1, column: silhouette.left })
  is_example(silhouette, Square { row: on_right + 1, column: silhouette.right })
}

proof fn is_example(silhouette: Silhouette, filled: Square) {
  require silhouette.has(filled)
  claim uses_row(silhouette, filled.row) and uses_column(silhouette, filled.column)
}
