// Cuts away the growth that no view needs.
import random
import ./cubes { Block, Cube, Spot, View }
import ./hedge { Hedge }
import ./plan { Plan }

// How many cubes to leave behind each square, where there are that many.
pub type Thickness = Int where it >= 1

spec fn shows(hedge: Hedge, view: View, spot: Spot) -> Bool {
  any cube: Cube { hedge.has(cube) and view.spot_of(cube) == spot }
}

// Whether `after` has no new cubes, and looks the same as `before` in each of the plan's views.
pub spec fn is_trim_of(before: Hedge, after: Hedge, plan: Plan) -> Bool {
  (every cube: Cube {
    if after.has(cube) { before.has(cube) }
  })
    and every placement in plan.placements {
      every cube: Cube {
        if before.has(cube) { shows(after, placement.view, placement.view.spot_of(cube)) }
      }
    }
}

// Cuts spare cubes until each one that's left holds the hedge together.
pub fn trim(edit hedge: Hedge, plan: Plan, thickness: Thickness) {
  claim is_trim_of(old hedge, hedge, plan)

  // Cutting at random leaves a bush that gives nothing away between reveals, where cutting from the
  // outside in would leave crossed cut-outs. The seed is fixed, so that a run can be repeated.
  var order = hedge.cubes(), rng = random.new(1)
  rng.shuffle(edit order)

  // Quick cuts do nearly all of the work, which leaves a small hedge for the thorough ones.
  for is_thorough in [false, true] {
    loop {
      size = hedge.size()
      for cube in order { cut_if_spare(edit hedge, cube, plan, thickness, is_thorough) }
      if hedge.size() == size { break }
    }
  }
}

fn cut_if_spare(
  edit hedge: Hedge,
  cube: Cube,
  plan: Plan,
  thickness: Thickness,
  is_thorough: Bool,
) {
  claim is_trim_of(old hedge, hedge, plan)

  if not hedge.has(cube) { return }
  is_spare = plan.placements.all(
    placement => has_others_in_line(hedge, plan.block, placement.view, cube, thickness)
  )
  if is_spare and not hedge.cut_if_loose(cube) and is_thorough {
    _ = hedge.cut_if_rest_stands(cube)
  }
}

fn has_others_in_line(
  hedge: Hedge,
  block: Block,
  view: View,
  cube: Cube,
  wanted: Thickness,
) -> Bool {
  claim if result {
    any other: Cube {
      hedge.has(other) and other != cube and view.spot_of(other) == view.spot_of(cube)
    }
  }

  var found = 0
  for along in 0..block.length_along(view) {
    other = view.cube_at(view.spot_of(cube), along)
    if other != cube and hedge.has(other) {
      found += 1
      if found >= wanted { return true }
    }
  }

  false
}
