// Cuts away the growth that no view needs.
import random
import ./cubes { Block, Cube, Spot, View }
import ./hedge { Hedge, splits_no_piece }
import ./template { Template }

// How many cubes to leave behind each square, where there are that many.
pub type Thickness = Int where it >= 1

spec fn shows(hedge: Hedge, view: View, spot: Spot) -> Bool {
  any cube: Cube { hedge.has(cube) and view.spot_of(cube) == spot }
}

// Whether `after` has no new cubes, and looks the same as `before` in each of the template's views.
pub spec fn is_trim_of(before: Hedge, after: Hedge, template: Template) -> Bool {
  (every cube: Cube {
    if after.has(cube) { before.has(cube) }
  })
    and every placement in template.placements {
      every cube: Cube {
        if before.has(cube) { shows(after, placement.view, placement.view.spot_of(cube)) }
      }
    }
}

// The cubes that appear in one spot of a view.
pub spec fn cubes_behind(hedge: Hedge, view: View, spot: Spot) -> [Cube] {
  claim result.all_distinct(cube => cube)
  claim every cube: Cube {
    result.has(cube) == (hedge.has(cube) and view.spot_of(cube) == spot)
  }

  hedge.cubes().filter(cube => view.spot_of(cube) == spot)
}

// Whether each spot of each view still has `thickness` cubes behind it, or else all that it had.
pub spec fn keeps_thickness(
  before: Hedge,
  after: Hedge,
  template: Template,
  thickness: Int,
) -> Bool {
  every placement in template.placements {
    every spot: Spot {
      cubes_behind(after, placement.view, spot).size
        >= min(thickness, cubes_behind(before, placement.view, spot).size)
    }
  }
}

// Cuts spare cubes until each one that's left holds the hedge together, or within its overhang
// limit.
pub fn trim(edit hedge: Hedge, template: Template, thickness: Thickness) {
  claim is_trim_of(old hedge, hedge, template) and splits_no_piece(old hedge, hedge)
  claim keeps_thickness(old hedge, hedge, template, thickness)
  claim hedge.max_overhang() == (old hedge).max_overhang()

  // Cutting at random leaves a bush that gives nothing away between reveals, where cutting from the
  // outside in would leave crossed cut-outs. The seed is fixed, so that a run can be repeated.
  var order = hedge.cubes(), rng = random.new(1)
  rng.shuffle(edit order)

  // Under an overhang limit, a cut has to recount all that the cube held up. That's little if the
  // layers above it are already thin, so they go first, each in its random order.
  if hedge.max_overhang() is not none { order.sort_by_int(cube => -cube.z) }

  // Quick cuts do nearly all of the work, which leaves a small hedge for the thorough ones.
  sweep(edit hedge, order, template, thickness, is_thorough: false)
  loop {
    size = hedge.size()
    sweep(edit hedge, order, template, thickness, is_thorough: true)

    // Under an overhang limit, a cube may have stayed to hold up a distant one that has since gone.
    if hedge.max_overhang() is none or hedge.size() == size { return }
  }
}

// Tries to cut each cube, and tries it again whenever one of its neighbors has gone.
fn sweep(
  edit hedge: Hedge,
  order: [Cube],
  template: Template,
  thickness: Thickness,
  is_thorough: Bool,
) {
  claim is_trim_of(old hedge, hedge, template) and splits_no_piece(old hedge, hedge)
  claim keeps_thickness(old hedge, hedge, template, thickness)
  claim hedge.max_overhang() == (old hedge).max_overhang()

  var untried = Set.of(hedge.cubes())
  while not untried.is_empty() {
    for cube in order {
      if not untried.swap_remove(cube) { continue }
      cut_if_spare(edit hedge, cube, template, thickness, is_thorough)
      if not hedge.has(cube) {
        untried.extend(cube.neighbors().filter(other => hedge.has(other)))
      }
    }
  }
}

fn cut_if_spare(
  edit hedge: Hedge,
  cube: Cube,
  template: Template,
  thickness: Thickness,
  is_thorough: Bool,
) {
  claim is_trim_of(old hedge, hedge, template) and splits_no_piece(old hedge, hedge)
  claim keeps_thickness(old hedge, hedge, template, thickness)
  claim hedge.max_overhang() == (old hedge).max_overhang()

  if not hedge.has(cube) { return }
  is_spare = template.placements.all(
    placement => has_others_in_line(hedge, template.block, placement.view, cube, thickness)
  )
  if is_spare and not hedge.cut_if_loose(cube) and is_thorough {
    _ = hedge.cut_if_rest_stands(cube)
  }

  prove every view: View {
    every spot: Spot {
      cubes_behind(hedge, view, spot).size + Int(is_spare and view.spot_of(cube) == spot)
        >= cubes_behind(old hedge, view, spot).size
    }
  } by {
    loses_one_at_most(old hedge, hedge, cube, view, spot)
  }
}

proof fn loses_one_at_most(before: Hedge, after: Hedge, cut: Cube, view: View, spot: Spot) {
  require every cube: Cube {
    if before.has(cube) { after.has(cube) or cube == cut }
  }

  spec is_lost = view.spot_of(cut) == spot and not after.has(cut)
  spec had = cubes_behind(before, view, spot)
  spec kept = cubes_behind(after, view, spot)
  claim had.size <= kept.size + Int(is_lost)

  if view.spot_of(cut) == spot and not after.has(cut) {
    pigeonhole(had, cube => cube, kept + [cut])
  } else {
    pigeonhole(had, cube => cube, kept)
  }
}

fn has_others_in_line(
  hedge: Hedge,
  block: Block,
  view: View,
  cube: Cube,
  wanted: Thickness,
) -> Bool {
  proved require hedge.has(cube)

  claim if result {
    any other: Cube {
      hedge.has(other) and other != cube and view.spot_of(other) == view.spot_of(cube)
    }
  }

  claim if result { cubes_behind(hedge, view, view.spot_of(cube)).size > wanted }

  spec var seen: [Cube] = [cube]
  var found = 0
  for along in 0..block.length_along(view) {
    invariant seen.size == found + 1 and seen.all_distinct(each => each)
    invariant every each in seen {
      cubes_behind(hedge, view, view.spot_of(cube)).has(each)
        and (each == cube or view.along_of(each) < along)
    }

    other = view.cube_at(view.spot_of(cube), along)
    if other != cube and hedge.has(other) {
      found += 1
      spec seen = seen + [other]
      proof pigeonhole(seen, each => each, cubes_behind(hedge, view, view.spot_of(cube)))
      if found >= wanted { return true }
    }
  }

  false
}
