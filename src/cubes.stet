// The space that the hedge grows in, and how it looks from each viewing direction.

// Seen from the front, x runs to the right, y runs away and z runs up. A cube with z of 0 stands on
// the ground.
pub data Cube { x: Int, y: Int, z: Int }

// Whether the two meet face to face. An edge or a corner can't hold anything up.
pub spec fn touches(a: Cube, b: Cube) -> Bool {
  (a.x - b.x).abs() + (a.y - b.y).abs() + (a.z - b.z).abs() == 1
}

pub fn Cube.neighbors(self) -> [Cube; 6] {
  claim every other: Cube { result.has(other) == touches(self, other) }

  [
    Cube { ..self, z: @z - 1 },
    Cube { ..self, x: @x - 1 },
    Cube { ..self, x: @x + 1 },
    Cube { ..self, y: @y - 1 },
    Cube { ..self, y: @y + 1 },
    Cube { ..self, z: @z + 1 },
  ]
}

// The side is the right-hand one. From the top, the front is at the bottom of the picture.
pub type View = front | side | top

// Where something appears in a view, measured in cubes to the right and upward.
pub data Spot { across: Int, up: Int }

pub fn View.spot_of(self, cube: Cube) -> Spot {
  match self {
    :front => Spot { across: cube.x, up: cube.z }
    :side => Spot { across: cube.y, up: cube.z }
    :top => Spot { across: cube.x, up: cube.y }
  }
}

// Returns the coordinate that the view hides.
pub fn View.along_of(self, cube: Cube) -> Int {
  match self {
    :front => cube.y
    :side => cube.x
    :top => cube.z
  }
}

pub fn View.cube_at(self, spot: Spot, along: Int) -> Cube {
  claim @spot_of(result) == spot and @along_of(result) == along

  match self {
    :front => Cube { x: spot.across, y: along, z: spot.up }
    :side => Cube { x: along, y: spot.across, z: spot.up }
    :top => Cube { x: spot.across, y: spot.up, z: along }
  }
}

// The uncarved block, which has a corner at the origin.
pub data Block { width: Size, depth: Size, height: Size }

pub fn Block.has(self, cube: Cube) -> Bool {
  0 <= cube.x < @width and 0 <= cube.y < @depth and 0 <= cube.z < @height
}

// The block's cubes in order, starting from these coordinates.
pub spec fn Block.cubes_from(self, x: Int, y: Int, z: Int) -> [Cube] {
  require x >= 0 and y >= 0 and z >= 0
  claim every cube: Cube {
    result.has(cube) == (@has(cube) and (cube.x, cube.y, cube.z) >= (x, y, z))
  }

  decreases (@width - x, @depth - y, @height - z)

  if x >= @width { return [] }
  if y >= @depth { return @cubes_from(x + 1, 0, 0) }
  if z >= @height { return @cubes_from(x, y + 1, 0) }
  [Cube { x, y, z }] + @cubes_from(x, y, z + 1)
}

pub fn Block.length_along(self, view: View) -> Size {
  match view {
    :front => @depth
    :side => @width
    :top => @height
  }
}
