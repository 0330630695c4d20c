// The squares that a sculpture doesn't show, and why each is missing.
import ./bounds { is_too_high }
import ./cubes { Cube }
import ./hedge { Hedge }
import ./sculpture {
  Sculpture, carve, could_reach_ground, could_supply, missing_squares, supplied_squares,
}
import ./silhouette { Square }
import ./template { Placement, Template, fits, lines_up, suits_every_view }

pub type Reason = buried | conflict | too_high | floating | overhanging

pub data Loss { square: Square, reason: Reason }

// What each reason says of a square that no cube could supply.
spec fn Reason.explains(self, template: Template, placement: Placement, square: Square) -> Bool {
  is_above_ground = any cube: Cube { lines_up(placement, cube, square) and cube.z >= 0 }
  suits = any cube: Cube {
    lines_up(placement, cube, square) and suits_every_view(template, cube)
  }

  has_room = any cube: Cube { lines_up(placement, cube, square) and fits(template, cube) }
  match self {
    :buried => not is_above_ground
    :conflict => is_above_ground and not suits
    :too_high => suits and every cube: Cube {
      if lines_up(placement, cube, square) and suits_every_view(template, cube) {
        is_too_high(cube, template.bounds)
      }
    }
    :floating => has_room and not could_supply_at_any_overhang(template, placement, square)
    :overhanging => could_supply_at_any_overhang(template, placement, square)
  }
}

spec fn could_supply_at_any_overhang(
  template: Template,
  placement: Placement,
  square: Square,
) -> Bool {
  any cube: Cube {
    lines_up(placement, cube, square) and could_reach_ground(template, cube)
  }
}

// Returns the losses of each of the template's placements, in their order.
pub fn losses_by_view(sculpture: Sculpture) -> List<List<Loss>> {
  claim result.size == sculpture.template.placements.size
  claim every view, placement in sculpture.template.placements {
    result[view].map(loss => loss.square) == missing_squares(sculpture.hedge, placement)
  }

  claim every view, placement in sculpture.template.placements {
    every loss in result[view] {
      loss.reason.explains(sculpture.template, placement, loss.square)
    }
  }

  template = sculpture.template
  sprawling = hedge_at_any_overhang(template)
  template.placements.map(placement => {
    regained = if sprawling is some(full) {
      supplied_squares(full, placement)
    } else {
      Set<Square>()
    }

    missing_squares(sculpture.hedge, placement)
      .map(square => Loss { square, reason: reason_for(template, placement, square, regained) })
  })
}

// Returns what would stand at the same height with no limit on overhangs, or none if there's no
// limit to lift.
fn hedge_at_any_overhang(template: Template) -> Hedge? {
  claim (result is none) == (template.bounds.max_overhang is none)
  claim if result is some(full) {
    every cube: Cube { full.has(cube) == could_reach_ground(template, cube) }
  }

  if template.bounds.max_overhang is none { return none }
  carve(template.with_any_overhang()).hedge
}

// Of the missing squares, `regained` has those that lifting the overhang limit would bring back.
fn reason_for(
  template: Template,
  placement: Placement,
  square: Square,
  regained: Set<Square>,
) -> Reason {
  proved require not could_supply(template, placement, square)
  proved require regained.has(square) == could_supply_at_any_overhang(template, placement, square)

  // This reason is true, and no other is.
  claim every reason: Reason {
    reason.explains(template, placement, square) == (reason == result)
  }

  if regained.has(square) { return :overhanging }
  if placement.view != :top and placement.spot_of(square).up < 0 { return :buried }
  if template.has_conflict(placement, square) { return :conflict }
  if not template.has_room_for(placement, square) { return :too_high }
  :floating
}
