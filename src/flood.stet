// Scores a plan for the search, by flooding a dense grid from the ground up.
part proofs/rounds

import ./cubes { Cube, touches }
import ./overhang { permits }
import ./plan { Placement, Plan, fits, fitting, lines_up }
import ./sculpture { could_stand, could_supply, fewest_missing }
import ./silhouette { Square }
import ./ways { is_directly_on, overhangs_at_most }

// Gives what `carve(plan).missing_count()` does, many times faster, since it builds no hedge.
pub fn quick_missing_count(plan: Plan) -> Int {
  claim result == fewest_missing(plan)

  is_reached = flood(plan)
  plan.placements.sum(placement => {
    placement.silhouette.squares()
      .count(square => not is_supplied(plan, is_reached, placement, square))
  })
}

spec fn has_reached(plan: Plan, is_reached: [Bool], cube: Cube) -> Bool {
  plan.block.has(cube) and is_reached.get(plan.block.number_of(cube)) == true
}

spec fn is_flooded(plan: Plan, is_reached: [Bool]) -> Bool {
  every cube: Cube {
    has_reached(plan, is_reached, cube) == could_stand(plan, cube)
  }
}

inline fn is_supplied(
  plan: Plan,
  is_reached: [Bool],
  placement: Placement,
  square: Square,
) -> Bool {
  proved require is_flooded(plan, is_reached)
  claim result == could_supply(plan, placement, square)

  spot = placement.spot_of(square)
  for along in 0..plan.block.length_along(placement.view) {
    invariant every cube: Cube {
      if has_reached(plan, is_reached, cube) and lines_up(placement, cube, square) {
        placement.view.along_of(cube) >= along
      }
    }

    cube = placement.view.cube_at(spot, along)
    if plan.block.has(cube) and is_reached[plan.block.index_of(cube)] { return true }
  }

  false
}

// Whether all that's reached overhangs by no more than this, and the tips have been reached.
spec fn is_sound(plan: Plan, is_reached: [Bool], tips: [Cube], overhang: Int) -> Bool {
  (every cube: Cube {
    if has_reached(plan, is_reached, cube) { overhangs_at_most(fitting(plan), cube, overhang) }
  }) and every tip in tips { has_reached(plan, is_reached, tip) }
}

spec fn has_spread(plan: Plan, is_reached: [Bool], cube: Cube) -> Bool {
  every other: Cube {
    if touches(cube, other) and fits(plan, other) { has_reached(plan, is_reached, other) }
  }
}

// Whether the cube has been reached, if it fits directly on one that has.
spec fn has_climbed_to(plan: Plan, is_reached: [Bool], cube: Cube) -> Bool {
  every below: Cube {
    if is_directly_on(cube, below) and has_reached(plan, is_reached, below) and fits(plan, cube) {
      has_reached(plan, is_reached, cube)
    }
  }
}

spec fn has_climbed(plan: Plan, is_reached: [Bool]) -> Bool {
  every cube: Cube { has_climbed_to(plan, is_reached, cube) }
}

// Whether all that overhangs by no more than this has been reached.
spec fn is_complete(plan: Plan, is_reached: [Bool], overhang: Int) -> Bool {
  every cube: Cube {
    if overhangs_at_most(fitting(plan), cube, overhang) { has_reached(plan, is_reached, cube) }
  }
}

spec fn has_every_foot(plan: Plan, is_reached: [Bool]) -> Bool {
  every cube: Cube {
    if fits(plan, cube) and cube.z == 0 { has_reached(plan, is_reached, cube) }
  }
}

// Whether just the cubes within this overhang have been reached, and only the tips have yet to
// spread.
spec fn is_flooded_to(plan: Plan, is_reached: [Bool], tips: [Cube], overhang: Int) -> Bool {
  is_sound(plan, is_reached, tips, overhang)
    and is_complete(plan, is_reached, overhang)
    and has_every_foot(plan, is_reached)
    and has_climbed(plan, is_reached)
    and every cube: Cube {
      if has_reached(plan, is_reached, cube) {
        tips.has(cube) or has_spread(plan, is_reached, cube)
      }
    }
}

// Marks the cubes of the block that could stand.
fn flood(plan: Plan) -> List<Bool> {
  claim is_flooded(plan, result)

  block = plan.block
  var is_reached = List.filled(block.volume(), false), tips = List<Cube>()
  for y in 0..block.depth {
    for x in 0..block.width {
      invariant is_sound(plan, is_reached, tips, 0) and has_climbed(plan, is_reached)
      invariant every cube: Cube {
        if has_reached(plan, is_reached, cube) { tips.has(cube) }
      }

      invariant every cube: Cube {
        if fits(plan, cube) and cube.z == 0 and (cube.y, cube.x) < (y, x) {
          has_reached(plan, is_reached, cube)
        }
      }

      foot = Cube { x, y, z: 0 }
      prove if fits(plan, foot) { overhangs_at_most(fitting(plan), foot, 0) } by {
        ways.borne_by_ground(fitting(plan), foot, 0)
      }

      climb_from(foot, plan, edit is_reached, edit tips, 0)
    }
  }

  proof round_is_complete(plan, is_reached, 0)
  var overhang = 0
  while not tips.is_empty() and plan.limit != overhang {
    // Each round reaches the cubes of the next overhang, so the flood can stop at the limit.
    invariant is_flooded_to(plan, is_reached, tips, overhang)

    overhang += 1
    widen(plan, edit is_reached, edit tips, overhang)
  }

  proof flood_is_over(plan, is_reached, tips, overhang)
  is_reached
}

// Reaches the cubes that overhang by just this much, which become the tips.
inline fn widen(plan: Plan, edit is_reached: [Bool], edit tips: List<Cube>, overhang: Int) {
  proved require is_flooded_to(plan, is_reached, tips, overhang - 1)
  claim is_flooded_to(plan, is_reached, tips, overhang)

  prove every cube: Cube {
    if has_reached(plan, is_reached, cube) { overhangs_at_most(fitting(plan), cube, overhang) }
  }

  edge = replace(edit tips, [])
  for done, tip in edge {
    invariant has_advanced(plan, old is_reached, [], is_reached, tips)
    invariant every cube in edge[..done] { has_spread(plan, is_reached, cube) }

    spread(tip, plan, edit is_reached, edit tips, overhang)
  }

  proof round_is_complete(plan, is_reached, overhang)
}

// Whether no mark or tip is lost, and each cube that's newly reached is a tip.
spec fn has_advanced(
  plan: Plan,
  was_reached: [Bool],
  old_tips: [Cube],
  is_reached: [Bool],
  tips: [Cube],
) -> Bool {
  (every tip in old_tips { tips.has(tip) }) and every cube: Cube {
    if has_reached(plan, was_reached, cube) {
      has_reached(plan, is_reached, cube)
    } else {
      not has_reached(plan, is_reached, cube) or tips.has(cube)
    }
  }
}

inline fn spread(
  tip: Cube,
  plan: Plan,
  edit is_reached: [Bool],
  edit tips: List<Cube>,
  overhang: Int,
) {
  proved require is_sound(plan, is_reached, tips, overhang)
    and has_climbed(plan, is_reached)
    and overhangs_at_most(fitting(plan), tip, overhang - 1)
  claim is_sound(plan, is_reached, tips, overhang)
    and has_climbed(plan, is_reached)
    and has_spread(plan, is_reached, tip)
  claim has_advanced(plan, old is_reached, old tips, is_reached, tips)

  neighbors = tip.neighbors()
  for done, cube in neighbors {
    invariant every other in neighbors[..done] {
      if fits(plan, other) { has_reached(plan, is_reached, other) }
    }

    prove if fits(plan, cube) { overhangs_at_most(fitting(plan), cube, overhang) } by {
      ways.borne_by(fitting(plan), tip, cube, overhang)
    }

    climb_from(cube, plan, edit is_reached, edit tips, overhang)
  }
}

// Reaches the cube and those straight above it, which overhang by no more than it does.
inline fn climb_from(
  start: Cube,
  plan: Plan,
  edit is_reached: [Bool],
  edit tips: List<Cube>,
  overhang: Int,
) {
  proved require is_sound(plan, is_reached, tips, overhang)
    and has_climbed(plan, is_reached)
    and (not fits(plan, start) or overhangs_at_most(fitting(plan), start, overhang))
  claim is_sound(plan, is_reached, tips, overhang)
    and has_climbed(plan, is_reached)
    and has_advanced(plan, old is_reached, old tips, is_reached, tips)
  claim if fits(plan, start) { has_reached(plan, is_reached, start) }

  var cube = start
  while plan.block.has(cube) and not is_reached[plan.block.index_of(cube)] and plan.allows(cube) {
    invariant cube == start or has_reached(plan, is_reached, start)
    invariant if fits(plan, cube) { overhangs_at_most(fitting(plan), cube, overhang) }
    invariant every other: Cube { other == cube or has_climbed_to(plan, is_reached, other) }

    is_reached[plan.block.index_of(cube)] = true
    tips.push(cube)

    // That marks no other cube.
    prove every other: Cube {
      if plan.block.has(other) and plan.block.number_of(other) == plan.block.number_of(cube) {
        other == cube
      }
    } by {
      cubes.numbers_differ(plan.block, other, cube)
    }

    spec below = cube
    cube.z += 1
    prove if fits(plan, cube) { overhangs_at_most(fitting(plan), cube, overhang) } by {
      ways.borne_by(fitting(plan), below, cube, overhang)
    }
  }
}
