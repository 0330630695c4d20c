// A hedge together with the template that it was carved to, and the squares that it fails to show.
part proofs/standing

import ./cubes { Cube, touches }
import ./hedge { Hedge, can_hold, keeps_within, splits_no_piece }
import ./silhouette { Square, is_in_reading_order }
import ./template { Placement, Template, fits, fitting, lines_up }
import ./trimming { Thickness, is_trim_of, keeps_thickness }
import ./ways { Way, overhangs_at_most }

pub type Sculpture { pub readonly template: Template, pub readonly hedge: Hedge }
  // No cube shows outside any silhouette, or is too high.
  claim every cube: Cube {
    if @hedge.has(cube) { fits(@template, cube) }
  }

  // No cube overhangs by more than the limit.
  claim @hedge.max_overhang() == @template.bounds.max_overhang
  claim if @template.bounds.max_overhang is some(max_overhang) {
    keeps_within(@hedge, max_overhang)
  }

  // A square is missing just if no cube could supply it. This holds after trimming too.
  claim every placement in @template.placements {
    every square: Square {
      supplies(@hedge, placement, square) == could_supply(@template, placement, square)
    }
  }

pub spec fn could_supply(template: Template, placement: Placement, square: Square) -> Bool {
  any cube: Cube {
    lines_up(placement, cube, square) and could_stand(template, cube)
  }
}

// Whether the cube has a way to the ground through cubes that fit, within the overhang limit.
pub spec fn could_stand(template: Template, cube: Cube) -> Bool {
  max_overhang = template.bounds.max_overhang else return could_reach_ground(template, cube)
  overhangs_at_most(fitting(template), cube, max_overhang)
}

// Whether any way at all leads from the cube to the ground through cubes that fit.
pub spec fn could_reach_ground(template: Template, cube: Cube) -> Bool {
  any way: Way {
    way.grounds(cube) and every step in way.steps { fits(template, step) }
  }
}

// The number of the template's squares that no cube could supply.
pub spec fn fewest_missing(template: Template) -> Int {
  template.placements.sum(placement => fewest_missing_from(template, placement))
}

pub spec fn fewest_missing_from(template: Template, placement: Placement) -> Int {
  placement.silhouette.squares().count(square => not could_supply(template, placement, square))
}

pub fn carve(take template: Template) -> Sculpture {
  claim result.template == old template

  // Nothing is cut away unless it doesn't fit, or would float or overhang too far.
  claim every cube: Cube { result.hedge.has(cube) == could_stand(old template, cube) }
  claim if (old template).bounds.max_overhang is none {
    every cube: Cube {
      if fits(old template, cube) and can_hold(result.hedge, cube) { result.hedge.has(cube) }
    }
  }

  room = template.allowed_cubes()
  grown = if template.bounds.max_overhang is some(max_overhang) {
    Hedge.grow_within(room, max_overhang)
  } else {
    Hedge.grow(room)
  }

  prove every cube: Cube { grown.has(cube) == could_stand(template, cube) } by {
    if template.bounds.max_overhang is some(max_overhang) {
      if grown.has(cube) {
        ways.borne_among_more(room.keys(), fitting(template), cube, max_overhang, max_overhang)
      }

      if could_stand(template, cube) {
        ways.borne_among_more(fitting(template), room.keys(), cube, max_overhang, max_overhang)
      }
    } else {
      has_all_that_could_stand(grown, template, cube)
    }
  }

  proof hedge.keeps_its_max_overhang(grown)
  Sculpture { hedge: grown, template: template }
}

pub spec fn supplies(hedge: Hedge, placement: Placement, square: Square) -> Bool {
  any cube: Cube { hedge.has(cube) and lines_up(placement, cube, square) }
}

pub spec fn unsupplied_count(hedge: Hedge, placement: Placement) -> Int {
  placement.silhouette.squares().count(square => not supplies(hedge, placement, square))
}

pub fn supplied_squares(hedge: Hedge, placement: Placement) -> Set<Square> {
  claim every square: Square { result.has(square) == supplies(hedge, placement, square) }

  Set.of(hedge.cubes().map(cube => placement.square_of(cube)))
}

// Returns the squares of one silhouette that no cube supplies.
pub fn missing_squares(hedge: Hedge, placement: Placement) -> List<Square> {
  claim every square: Square {
    result.has(square)
      == (placement.silhouette.has(square) and not supplies(hedge, placement, square))
  }

  // None is listed twice, so the list's size is the number that are missing.
  claim is_in_reading_order(result)
  claim result.size == unsupplied_count(hedge, placement)

  shown = supplied_squares(hedge, placement)
  placement.silhouette.squares().filter(square => not shown.has(square))
}

pub fn Sculpture.missing_count(self) -> Int {
  claim result == @template.placements.sum(placement => unsupplied_count(@hedge, placement))
  claim result == fewest_missing(@template)

  @template.placements.sum(placement => missing_squares(@hedge, placement).size)
}

pub fn Sculpture.trim(edit self, thickness: Thickness) {
  claim @template == old @template

  // Trimming never removes the last cube supplying a square.
  claim every placement in @template.placements {
    every square: Square {
      supplies(@hedge, placement, square) == supplies(old @hedge, placement, square)
    }
  }

  claim @missing_count() == (old self).missing_count()
  claim is_trim_of(old @hedge, @hedge, @template)
  claim keeps_thickness(old @hedge, @hedge, @template, thickness)
  claim splits_no_piece(old @hedge, @hedge)

  trimming.trim(edit @hedge, @template, thickness)
  proof hedge.keeps_its_max_overhang(@hedge)
}
