// A plan holds the silhouettes up against the block, and so says which cubes may stay.
import ./cubes { Block, Cube, Spot, View }
import ./silhouette { Silhouette, Square }

pub data Drawings { front: Silhouette, side: Silhouette, top: Silhouette? }

// A silhouette in position. `corner` is where its bottom left corner appears in the view.
pub data Placement { view: View, silhouette: Silhouette, corner: Spot }

// Whether someone who looks from this direction sees the cube in this square of the drawing.
pub spec fn lines_up(placement: Placement, cube: Cube, square: Square) -> Bool {
  across = placement.corner.across + square.column - placement.silhouette.left
  up = placement.corner.up + placement.silhouette.bottom - square.row
  match placement.view {
    :front => cube.x == across and cube.z == up
    :side => cube.y == across and cube.z == up
    :top => cube.x == across and cube.y == up
  }
}

// Returns the square of the drawing that the cube appears in, which may be an empty one.
pub fn Placement.square_of(self, cube: Cube) -> Square {
  claim every square: Square { lines_up(self, cube, square) == (square == result) }

  spot = @view.spot_of(cube)
  Square {
    row: @silhouette.bottom - (spot.up - @corner.up),
    column: @silhouette.left + (spot.across - @corner.across),
  }
}

// Returns where a square of the drawing appears in the view.
pub fn Placement.spot_of(self, square: Square) -> Spot {
  Spot {
    across: @corner.across + (square.column - @silhouette.left),
    up: @corner.up + (@silhouette.bottom - square.row),
  }
}

pub spec fn is_inside(placement: Placement, cube: Cube) -> Bool {
  any square: Square {
    lines_up(placement, cube, square) and placement.silhouette.has(square)
  }
}

pub fn Placement.covers(self, cube: Cube) -> Bool {
  claim result == is_inside(self, cube)

  @silhouette.has(@square_of(cube))
}

pub data Plan { block: Block, placements: List<Placement> }

// The front and the side stand on the ground and give the block its size. The top is centered.
pub fn Plan.new(drawings: Drawings) -> Plan {
  block = Block {
    width: drawings.front.width(),
    depth: drawings.side.width(),
    height: min(drawings.front.height(), drawings.side.height()),
  }

  origin = Spot { across: 0, up: 0 }
  var placements: List<Placement> = [
    Placement { view: :front, silhouette: drawings.front, corner: origin },
    Placement { view: :side, silhouette: drawings.side, corner: origin },
  ]

  if drawings.top is some(top) {
    corner = Spot { across: (block.width - top.width()) / 2, up: (block.depth - top.height()) / 2 }
    placements.push(Placement { view: :top, silhouette: top, corner })
  }

  Plan { block, placements }
}

// Whether the cube is part of the block, and shows outside no silhouette.
pub spec fn fits(plan: Plan, cube: Cube) -> Bool {
  plan.block.has(cube) and every placement in plan.placements { is_inside(placement, cube) }
}

pub fn Plan.allows(self, cube: Cube) -> Bool {
  claim result == fits(self, cube)

  @block.has(cube) and @placements.all(placement => placement.covers(cube))
}

// Whether the other silhouettes rule out every cube that could supply this square.
pub fn Plan.has_conflict(self, placement: Placement, square: Square) -> Bool {
  claim result == not any cube: Cube { fits(self, cube) and lines_up(placement, cube, square) }

  spot = placement.spot_of(square)
  for along in 0..@block.length_along(placement.view) {
    invariant every cube: Cube {
      if fits(self, cube) and lines_up(placement, cube, square) {
        placement.view.along_of(cube) >= along
      }
    }

    if @allows(placement.view.cube_at(spot, along)) { return false }
  }

  true
}

// Returns what's left of the block once each silhouette has been cut through it. Some of it may
// float.
pub fn Plan.allowed_cubes(self) -> Set<Cube> {
  claim every cube: Cube { result.has(cube) == fits(self, cube) }

  var allowed = Set<Cube>()
  for z in 0..@block.height {
    invariant every cube: Cube { allowed.has(cube) == (fits(self, cube) and cube.z < z) }

    for y in 0..@block.depth {
      invariant every cube: Cube {
        allowed.has(cube) == (fits(self, cube) and (cube.z, cube.y) < (z, y))
      }

      for x in 0..@block.width {
        invariant every cube: Cube {
          allowed.has(cube) == (fits(self, cube) and (cube.z, cube.y, cube.x) < (z, y, x))
        }

        if @allows(Cube { x, y, z }) { allowed.add(Cube { x, y, z }) }
      }
    }
  }

  allowed
}
