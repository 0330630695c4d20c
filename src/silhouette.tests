test "margins are left out of the size, but count in a square's position" {
  silhouette = parse("....\n..#\n ##...\n\n")
  expect (silhouette.width(), silhouette.height()) == (2, 2)
  expect silhouette.squares().map(square => (square.row, square.column)) == [(2, 3), (3, 2), (3, 3)]
}

test "a file from Windows reads the same" {
  expect parse("\u{feff}#.\r\n##\r\n") == parse("#.\n##")
}

test "a drawing with no squares or with other characters is refused" {
  expect parse(each("", "\n", ". .\n..")) fails DrawingError.blank
  expect parse("##\n#é#") fails DrawingError.bad_character(Square { row: 2, column: 2 })
  expect parse("\t#") fails DrawingError.bad_character(Square { row: 1, column: 1 })
}

test "the squares are the ones that were drawn" (grid: List<List<Bool>>) {
  var drawn = List<Square>()
  for row, line in grid {
    for column, is_filled in line {
      if is_filled { drawn.push(Square { row: row + 1, column: column + 1 }) }
    }
  }

  drawing = grid.map(line => line.map(is_filled => if is_filled { "#" } else { "." }).join(""))
  if drawn.is_empty() {
    expect parse(drawing.join("\n")) fails DrawingError.blank
  } else {
    expect parse(drawing.join("\n")).squares() == drawn
  }
}
