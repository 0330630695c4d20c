// A template holds the silhouettes up against the block, and so says which cubes may stay.
import ./bounds { Bounds, MaxHeight, is_too_high }
import ./cubes { Block, Cube, Spot, View }
import ./silhouette { Silhouette, Square }

pub data Drawings { front: Silhouette, side: Silhouette, top: Silhouette? }

// A silhouette in position. `corner` is the bottom left corner of the area that it takes up in the
// view.
pub data Placement { view: View, silhouette: Silhouette, corner: Spot, is_mirrored: Bool }

// Whether someone who looks from this direction sees the cube in this square of the drawing.
pub spec fn lines_up(placement: Placement, cube: Cube, square: Square) -> Bool {
  from_left = square.column - placement.silhouette.left
  from_right = placement.silhouette.right - square.column
  across = placement.corner.across + if placement.is_mirrored { from_right } else { from_left }
  up = placement.corner.up + placement.silhouette.bottom - square.row
  match placement.view {
    :front => cube.x == across and cube.z == up
    :side => cube.y == across and cube.z == up
    :top => cube.x == across and cube.y == up
  }
}

// Returns the square of the drawing that the cube appears in, which may be an empty one.
pub fn Placement.square_of(self, cube: Cube) -> Square {
  claim every square: Square { lines_up(self, cube, square) == (square == result) }

  spot = @view.spot_of(cube)
  inset = spot.across - @corner.across
  Square {
    row: @silhouette.bottom - (spot.up - @corner.up),
    column: if @is_mirrored { @silhouette.right - inset } else { @silhouette.left + inset },
  }
}

// Returns where a square of the drawing appears in the view.
pub fn Placement.spot_of(self, square: Square) -> Spot {
  inset = if @is_mirrored {
    @silhouette.right - square.column
  } else {
    square.column - @silhouette.left
  }

  Spot { across: @corner.across + inset, up: @corner.up + (@silhouette.bottom - square.row) }
}

pub spec fn is_inside(placement: Placement, cube: Cube) -> Bool {
  any square: Square {
    lines_up(placement, cube, square) and placement.silhouette.has(square)
  }
}

pub fn Placement.covers(self, cube: Cube) -> Bool {
  claim result == is_inside(self, cube)

  @silhouette.has(@square_of(cube))
}

// How the silhouettes are moved. By default none is mirrored, the front and the side stand on the
// ground, and the top is centered.
//
// Other moves would add nothing. To slide the front or the side sideways is the same as to slide
// the top the other way, and to mirror the top is the same as to mirror the front, give or take the
// one square by which centering rounds.
pub data Layout {
  is_front_mirrored: Bool = false,
  is_side_mirrored: Bool = false,
  front_sink: Size = 0,
  side_sink: Size = 0,
  top_shift: Spot = Spot { across: 0, up: 0 },
}

pub type Template {
  pub readonly layout: Layout,
  pub readonly block: Block,
  pub readonly placements: List<Placement>,
  pub readonly bounds: Bounds,
}
  // The silhouettes are where the layout says.
  claim follows(@placements, @layout)

  // Above the ground, the block cuts off just what's too high.
  claim every cube: Cube {
    if cube.z >= 0 and is_inside(@placements[0], cube) and is_inside(@placements[1], cube) {
      @block.has(cube) == not is_too_high(cube, @bounds)
    }
  }

// Whether these are a front, a side and perhaps a top, with the layout's moves and no others.
spec fn follows(placed: [Placement], layout: Layout) -> Bool {
  2 <= placed.size <= 3
    and (placed[0].view == :front and placed[1].view == :side)
    and placed[0].is_mirrored == layout.is_front_mirrored
    and placed[1].is_mirrored == layout.is_side_mirrored
    and is_moved_by(placed, placed[0], 0, -layout.front_sink)
    and is_moved_by(placed, placed[1], 0, -layout.side_sink)
    and (placed.size == 2
      or (placed[2].view == :top
        and not placed[2].is_mirrored
        and is_moved_by(placed, placed[2], layout.top_shift.across, layout.top_shift.up)))
}

// Whether one of the placed silhouettes is this far from where it starts out in its view. The front
// and the side start on the ground, and the top is centered over them.
pub spec fn is_moved_by(placed: [Placement], placement: Placement, across: Int, up: Int) -> Bool {
  (left, bottom) = (placement.corner.across - across, placement.corner.up - up)
  if placement.view != :top { return left == 0 and bottom == 0 }
  [front, side, ..] = placed else return false
  is_centered(left, placement.silhouette.width(), front.silhouette.width())
    and is_centered(bottom, placement.silhouette.height(), side.silhouette.width())
}

// If the two margins or overhangs can't be equal, the first is the smaller.
spec fn is_centered(margin: Int, length: Int, room: Int) -> Bool {
  far_margin = room - length - margin
  (far_margin - margin).abs() <= 1 and margin.abs() <= far_margin.abs()
}

// Whether the template has each drawing in its own view.
pub spec fn is_template_for(template: Template, drawings: Drawings) -> Bool {
  placed = template.placements
  placed.size == (if drawings.top is none { 2 } else { 3 })
    and placed[0].silhouette == drawings.front
    and placed[1].silhouette == drawings.side
    and (drawings.top is none or drawings.top == placed[2].silhouette)
}

pub fn Template.new(
  drawings: Drawings,
  layout: Layout = Layout {},
  bounds: Bounds = Bounds {},
) -> Template {
  claim is_template_for(result, drawings) and result.layout == layout
  claim result.bounds == bounds

  Drawings { front, side, top } = drawings
  var block = unclipped_block(front, side, layout)
  if bounds.max_height is some(layers) { block.height = min(block.height, layers) }

  var placements: List<Placement> = [
    upright(:front, front, layout.front_sink, layout.is_front_mirrored),
    upright(:side, side, layout.side_sink, layout.is_side_mirrored),
  ]

  if top is some(silhouette) {
    corner = Spot {
      across: (block.width - silhouette.width()) / 2 + layout.top_shift.across,
      up: (block.depth - silhouette.height()) / 2 + layout.top_shift.up,
    }

    placements.push(Placement { view: :top, silhouette, corner, is_mirrored: false })
  }

  Template { layout, block, placements, bounds }
}

fn unclipped_block(front: Silhouette, side: Silhouette, layout: Layout) -> Block {
  Block {
    width: front.width(),
    depth: side.width(),
    height: max(min(front.height() - layout.front_sink, side.height() - layout.side_sink), 0),
  }
}

pub fn Template.with_any_overhang(self) -> Template {
  Template { ..self, bounds: Bounds { ..@bounds, max_overhang: none } }
}

fn upright(view: View, take silhouette: Silhouette, sink: Size, is_mirrored: Bool) -> Placement {
  Placement { view, silhouette, corner: Spot { across: 0, up: -sink }, is_mirrored }
}

// Whether the cube is above the ground, and shows outside no silhouette.
pub spec fn suits_every_view(template: Template, cube: Cube) -> Bool {
  cube.z >= 0 and every placement in template.placements { is_inside(placement, cube) }
}

pub spec fn fits(template: Template, cube: Cube) -> Bool {
  suits_every_view(template, cube) and not is_too_high(cube, template.bounds)
}

// In any layout, a height that's as tall as both the front and the side takes nothing away.
pub proof fn tall_height_clips_nothing(
  drawings: Drawings,
  layout: Layout,
  bounds: Bounds,
  layers: MaxHeight,
) {
  require layers >= drawings.front.height() and layers >= drawings.side.height()

  spec capped = Template(drawings, layout, Bounds { ..bounds, max_height: layers })
  spec plain = Template(drawings, layout, Bounds { ..bounds, max_height: none })
  claim capped.block == plain.block
  claim every cube: Cube { fits(capped, cube) == fits(plain, cube) }
}

// The cubes that fit, as a list for claims.
pub spec fn fitting(template: Template) -> [Cube] {
  opaque

  claim every cube: Cube { result.has(cube) == fits(template, cube) }

  template.block.cubes_from(0, 0, 0).filter(cube => fits(template, cube))
}

pub fn Template.allows(self, cube: Cube) -> Bool {
  claim result == fits(self, cube)

  @block.has(cube) and @placements.all(placement => placement.covers(cube))
}

// Whether some cube that fits would show this square, even if it couldn't stand.
pub fn Template.has_room_for(self, placement: Placement, square: Square) -> Bool {
  claim result == any cube: Cube { fits(self, cube) and lines_up(placement, cube, square) }

  @can_show_within(@block, placement, square)
}

// Whether the other silhouettes or the ground rule out every cube that would show this square. The
// bounds make no difference.
pub fn Template.has_conflict(self, placement: Placement, square: Square) -> Bool {
  claim result == not any cube: Cube {
    suits_every_view(self, cube) and lines_up(placement, cube, square)
  }

  unclipped = unclipped_block(@placements[0].silhouette, @placements[1].silhouette, @layout)
  not @can_show_within(unclipped, placement, square)
}

// Whether one of the block's cubes would show the square without spoiling another view.
fn Template.can_show_within(self, block: Block, placement: Placement, square: Square) -> Bool {
  claim result == any cube: Cube {
    block.has(cube) and suits_every_view(self, cube) and lines_up(placement, cube, square)
  }

  // Under a low height, most squares miss the block altogether, and need no walk through it.
  spot = placement.spot_of(square)
  if not block.has(placement.view.cube_at(spot, 0)) { return false }

  for along in 0..block.length_along(placement.view) {
    invariant every cube: Cube {
      if block.has(cube) and suits_every_view(self, cube) and lines_up(placement, cube, square) {
        placement.view.along_of(cube) >= along
      }
    }

    cube = placement.view.cube_at(spot, along)
    if @placements.all(other => other.covers(cube)) { return true }
  }

  false
}

// Returns what's left of the block once each silhouette has been cut through it. Some of it may
// float.
pub fn Template.allowed_cubes(self) -> Set<Cube> {
  claim every cube: Cube { result.has(cube) == fits(self, cube) }

  var allowed = Set<Cube>()
  for z in 0..@block.height {
    for y in 0..@block.depth {
      for x in 0..@block.width {
        invariant every cube: Cube {
          allowed.has(cube) == (fits(self, cube) and (cube.z, cube.y, cube.x) < (z, y, x))
        }

        if @allows(Cube { x, y, z }) { allowed.add(Cube { x, y, z }) }
      }
    }
  }

  allowed
}
