// A slow model of carving, written from the spec's words. It shares no code with the program.

pub type Grid = [[Bool; 4]; 4]
pub type Place = (Int, Int, Int)

// A picture is a set of (across, up) pairs.
pub type Picture = Set<(Int, Int)>

// A square is filled if it's filled in either grid, since sparse drawings leave little to carve.
pub data Sketch { first: Grid, second: Grid }

pub fn Sketch.text(self) -> Text {
  var text = ""
  for row in 0..4 {
    for column in 0..4 {
      text += if @first[row][column] or @second[row][column] { "#" } else { "." }
    }

    text += "\n"
  }

  text
}

// Returns the (row, column) of each # in a drawing.
pub fn marks(drawing: Str) -> List<(Int, Int)> {
  var found = List<(Int, Int)>()
  for row, line in drawing.lines() {
    for column, byte in line.bytes {
      if byte == '#' { found.push((row + 1, column + 1)) }
    }
  }

  found
}

// A drawing, and where its bottom left corner is held.
pub data Stencil { drawing: Text, across: Int, up: Int, is_mirrored: Bool }

pub fn Stencil.position(self, mark: (Int, Int)) -> (Int, Int) {
  all = marks(@drawing)
  left = all.map(each_mark => each_mark.1).min() else panic("a drawing has a mark")
  bottom = all.map(each_mark => each_mark.0).max() else panic("a drawing has a mark")
  right = all.map(each_mark => each_mark.1).max() else panic("a drawing has a mark")
  column = if @is_mirrored { left + right - mark.1 } else { mark.1 }
  (@across + column - left, @up + bottom - mark.0)
}

// The stencils are for the front, the side and perhaps the top, in that order.
pub fn seen_from(view: Int, place: Place) -> (Int, Int) {
  (x, y, z) = place
  [(x, z), (y, z), (x, y)][view]
}

fn around(place: Place) -> [Place; 6] {
  (x, y, z) = place
  [(x - 1, y, z), (x + 1, y, z), (x, y - 1, z), (x, y + 1, z), (x, y, z - 1), (x, y, z + 1)]
}

pub fn without_floating(places: Set<Place>) -> Set<Place> {
  var held = Set<Place>()
  loop {
    before = held.size
    for place in places {
      if place.2 == 0 or around(place).any(other => held.has(other)) { held.add(place) }
    }

    if held.size == before { return held }
  }
}

pub fn carved(stencils: [Stencil]) -> Set<Place> {
  pictures: List<Picture> =
    stencils.map(stencil => Set.of(marks(stencil.drawing).map(mark => stencil.position(mark))))
  var places = Set<Place>()
  for (x, z) in pictures[0] {
    for (y, other_z) in pictures[1] {
      is_under_top = pictures.size == 2 or pictures[2].has((x, y))
      if z == other_z and z >= 0 and is_under_top { places.add((x, y, z)) }
    }
  }

  without_floating(places)
}

// Returns the (row, column) of each mark that no cube is seen in.
pub fn missing(places: Set<Place>, view: Int, stencil: Stencil) -> List<(Int, Int)> {
  seen = Set.of(places.map(place => seen_from(view, place)))
  marks(stencil.drawing).filter(mark => not seen.has(stencil.position(mark)))
}

// Gives each cube the lowest place in its piece, so that two are joined if they get the same one.
pub fn piece_labels(places: Set<Place>) -> Map<Place, Place> {
  var labels = Map.of(places.keys(), place => (place, place))
  loop {
    before = copy labels
    for place in places {
      for other in around(place) {
        if before.get(other) is some(label) and label < labels[place] { labels[place] = label }
      }
    }

    if labels == before { return labels }
  }
}

pub fn piece_count(places: Set<Place>) -> Int { Set.of(piece_labels(places).values()).size }

pub fn count_in_line(places: Set<Place>, view: Int, place: Place) -> Int {
  places.count(other => seen_from(view, other) == seen_from(view, place))
}
