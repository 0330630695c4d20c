// A slow model of carving, written from the spec's words. It shares no code with the program.

pub type Grid = [[Bool; 4]; 4]
pub type Place = (Int, Int, Int)

// A picture is a set of (across, up) pairs.
pub type Picture = Set<(Int, Int)>

// A square is filled if it's filled in either grid, since sparse drawings leave little to carve.
pub data Sketch { first: Grid, second: Grid }

pub fn Sketch.text(self) -> Text {
  var text = ""
  for row in 0..4 {
    for column in 0..4 {
      text += if @first[row][column] or @second[row][column] { "#" } else { "." }
    }

    text += "\n"
  }

  text
}

// Returns the (row, column) of each # in a drawing.
pub fn marks(drawing: Str) -> List<(Int, Int)> {
  var found = List<(Int, Int)>()
  for row, line in drawing.lines() {
    for column, byte in line.bytes {
      if byte == '#' { found.push((row + 1, column + 1)) }
    }
  }

  found
}

// A drawing, and where its bottom left corner is held.
pub data Stencil { drawing: Text, across: Int, up: Int, is_mirrored: Bool }

pub fn Stencil.position(self, mark: (Int, Int)) -> (Int, Int) {
  all = marks(@drawing)
  left = all.map(each_mark => each_mark.1).min() else panic("a drawing has a mark")
  bottom = all.map(each_mark => each_mark.0).max() else panic("a drawing has a mark")
  right = all.map(each_mark => each_mark.1).max() else panic("a drawing has a mark")
  column = if @is_mirrored { left + right - mark.1 } else { mark.1 }
  (@across + column - left, @up + bottom - mark.0)
}

// What's been done to one drawing. Sinking it is a move down.
pub data Moves { is_mirrored: Bool = false, right: Int = 0, up: Int = 0 }

// Returns a drawing's width and height, without its margins.
fn size_of(drawing: Str) -> (Int, Int) {
  stencil = Stencil { drawing, across: 0, up: 0, is_mirrored: false }
  spots = marks(drawing).map(mark => stencil.position(mark))
  width = spots.map(spot => spot.0 + 1).max() else panic("a drawing has a mark")
  height = spots.map(spot => spot.1 + 1).max() else panic("a drawing has a mark")
  (width, height)
}

// Stands the front and the side on the ground, centers the top over them, and makes the moves.
pub fn moved(drawings: [Text], moves: [Moves]) -> List<Stencil> {
  sizes = drawings.map(drawing => size_of(drawing))
  List.filled_by(drawings.size, view => Stencil {
    drawing: drawings[view],
    across: moves[view].right + if view == 2 { (sizes[0].0 - sizes[2].0) / 2 } else { 0 },
    up: moves[view].up + if view == 2 { (sizes[1].0 - sizes[2].1) / 2 } else { 0 },
    is_mirrored: moves[view].is_mirrored,
  })
}

// The stencils are for the front, the side and perhaps the top, in that order.
pub fn seen_from(view: Int, place: Place) -> (Int, Int) {
  (x, y, z) = place
  [(x, z), (y, z), (x, y)][view]
}

fn around(place: Place) -> [Place; 6] {
  (x, y, z) = place
  [(x - 1, y, z), (x + 1, y, z), (x, y - 1, z), (x, y + 1, z), (x, y, z - 1), (x, y, z + 1)]
}

pub fn without_floating(places: Set<Place>) -> Set<Place> {
  var held = Set<Place>()
  loop {
    before = held.size
    for place in places {
      if place.2 == 0 or around(place).any(other => held.has(other)) { held.add(place) }
    }

    if held.size == before { return held }
  }
}

// Gives each cube that doesn't float the lowest count of any way to it from the ground.
pub fn overhangs(places: Set<Place>) -> Map<Place, Int> {
  var lowest = Map.of(places.keys().filter(place => place.2 == 0), place => (place, 0))
  loop {
    before = copy lowest
    for (x, y, z), so_far in before {
      for next in around((x, y, z)) {
        count = if next == (x, y, z + 1) { so_far } else { so_far + 1 }
        if places.has(next) { lowest[next] = min(count, lowest.get(next) else count) }
      }
    }

    if lowest == before { return lowest }
  }
}

// Overhangs that small drawings can reach.
pub type SmallOverhang = Int where 0 <= it <= 4

// Returns the cubes that neither float nor overhang by more than the limit.
pub fn standing(places: Set<Place>, max_overhang: Int?) -> Set<Place> {
  most = max_overhang else return without_floating(places)
  Set.of(overhangs(places).filter((_, count) => count <= most).keys())
}

// Returns the cubes that show outside no stencil, even if they float.
pub fn fitting(stencils: [Stencil]) -> Set<Place> {
  pictures: List<Picture> =
    stencils.map(stencil => Set.of(marks(stencil.drawing).map(mark => stencil.position(mark))))
  var places = Set<Place>()
  for (x, z) in pictures[0] {
    for (y, other_z) in pictures[1] {
      is_under_top = pictures.size == 2 or pictures[2].has((x, y))
      if z == other_z and z >= 0 and is_under_top { places.add((x, y, z)) }
    }
  }

  places
}

// Heights that can clip a sketch.
pub type SmallHeight = Int where 1 <= it <= 3

// Keeps that many layers above the ground.
fn clipped(places: Set<Place>, max_height: Int?) -> Set<Place> {
  places.filter(place => max_height is not some(layers) or place.2 + 1 <= layers)
}

// The values of `--overhang` and `--height`, where they're given.
pub data Limits { overhang: Int? = none, height: Int? = none }

pub fn carved(stencils: [Stencil], limits: Limits) -> Set<Place> {
  standing(clipped(fitting(stencils), limits.height), limits.overhang)
}

// Returns the (row, column) of each mark that no cube is seen in.
pub fn missing(places: Set<Place>, view: Int, stencil: Stencil) -> List<(Int, Int)> {
  seen = Set.of(places.map(place => seen_from(view, place)))
  marks(stencil.drawing).filter(mark => not seen.has(stencil.position(mark)))
}

// Returns what the report should say of one view after its moves, and how many squares it lacks.
pub fn findings(stencils: [Stencil], view: Int, limits: Limits) -> (List<Text>, Int) {
  stencil = stencils[view]
  drawn = marks(stencil.drawing)
  lost = missing(carved(stencils, limits), view, stencil)
  if lost.is_empty() { return ([], 0) }

  var lines = List<Text>()
  (width, height) = size_of(stencil.drawing)
  left = drawn.map(mark => mark.1).min() else panic("a drawing has a mark")
  for row in drawn[0].0..drawn[0].0 + height {
    picture = List.filled_by(width, inset => {
      mark = (row, left + inset)
      if lost.has(mark) { "?" } else if drawn.has(mark) { "#" } else { "." }
    })

    lines.push("    {picture.join("")}")
  }

  blocked = missing(fitting(stencils), view, stencil)
  too_high = missing(clipped(fitting(stencils), limits.height), view, stencil)
  floating = missing(carved(stencils, Limits { height: limits.height }), view, stencil)
  for mark in lost {
    why = if view < 2 and stencil.position(mark).1 < 0 {
      "it's below the ground"
    } else if blocked.has(mark) {
      "its cubes would spoil another view"
    } else if too_high.has(mark) {
      "its cubes would be too high"
    } else if floating.has(mark) {
      "its cubes would float"
    } else {
      "its cubes would overhang too far"
    }

    lines.push("  row {mark.0}, column {mark.1}: {why}")
  }

  (lines, lost.size)
}

// Gives each cube the lowest place in its piece, so that two are joined if they get the same one.
pub fn piece_labels(places: Set<Place>) -> Map<Place, Place> {
  var labels = Map.of(places.keys(), place => (place, place))
  loop {
    before = copy labels
    for place in places {
      for other in around(place) {
        if before.get(other) is some(label) and label < labels[place] { labels[place] = label }
      }
    }

    if labels == before { return labels }
  }
}

pub fn piece_count(places: Set<Place>) -> Int { Set.of(piece_labels(places).values()).size }

pub fn count_in_line(places: Set<Place>, view: Int, place: Place) -> Int {
  places.count(other => seen_from(view, other) == seen_from(view, place))
}
