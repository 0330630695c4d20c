// Scores a plan for the search, by flooding a dense grid from the ground up.
import ./cubes { Cube, touches }
import ./plan { Placement, Plan, fits, lines_up }
import ./sculpture { could_stand, could_supply, fewest_missing }
import ./silhouette { Square }

// Gives what `carve(plan).missing_count()` does, many times faster, since it builds no hedge.
pub fn quick_missing_count(plan: Plan) -> Int {
  claim result == fewest_missing(plan)

  is_reached = flood(plan)
  plan.placements.sum(placement => {
    placement.silhouette.squares()
      .count(square => not is_supplied(plan, is_reached, placement, square))
  })
}

spec fn has_reached(plan: Plan, is_reached: [Bool], cube: Cube) -> Bool {
  plan.block.has(cube) and is_reached.get(plan.block.number_of(cube)) == true
}

spec fn is_flooded(plan: Plan, is_reached: [Bool]) -> Bool {
  every cube: Cube {
    has_reached(plan, is_reached, cube) == could_stand(plan, cube)
  }
}

inline fn is_supplied(
  plan: Plan,
  is_reached: [Bool],
  placement: Placement,
  square: Square,
) -> Bool {
  proved require is_flooded(plan, is_reached)
  claim result == could_supply(plan, placement, square)

  spot = placement.spot_of(square)
  for along in 0..plan.block.length_along(placement.view) {
    invariant every cube: Cube {
      if has_reached(plan, is_reached, cube) and lines_up(placement, cube, square) {
        placement.view.along_of(cube) >= along
      }
    }

    cube = placement.view.cube_at(spot, along)
    if plan.block.has(cube) and is_reached[plan.block.index_of(cube)] { return true }
  }

  false
}

// Whether all that's reached could stand, and the tips have been reached.
spec fn is_sound(plan: Plan, is_reached: [Bool], tips: [Cube]) -> Bool {
  (every cube: Cube {
    if has_reached(plan, is_reached, cube) { could_stand(plan, cube) }
  }) and every tip in tips { has_reached(plan, is_reached, tip) }
}

spec fn has_spread(plan: Plan, is_reached: [Bool], cube: Cube) -> Bool {
  every other: Cube {
    if touches(cube, other) and fits(plan, other) { has_reached(plan, is_reached, other) }
  }
}

// Marks the cubes of the block that could stand.
fn flood(plan: Plan) -> List<Bool> {
  claim is_flooded(plan, result)

  block = plan.block
  var is_reached = List.filled(block.volume(), false), tips = List<Cube>()
  for y in 0..block.depth {
    for x in 0..block.width {
      invariant is_sound(plan, is_reached, tips)
      invariant every cube: Cube {
        if fits(plan, cube) and cube.z == 0 and (cube.y, cube.x) < (y, x) {
          has_reached(plan, is_reached, cube)
        }
      }

      foot = Cube { x, y, z: 0 }
      prove if fits(plan, foot) { could_stand(plan, foot) } by {
        sculpture.stands_on(plan, foot, foot)
      }

      climb_from(foot, plan, edit is_reached, edit tips)
    }
  }

  // Each round reaches the cubes that overhang by one more than the last round's.
  var overhang = 0
  while not tips.is_empty() and plan.limit != overhang {
    for tip in replace(edit tips, []) { spread(tip, plan, edit is_reached, edit tips) }
    overhang += 1
  }

  prove every cube: Cube {
    if could_stand(plan, cube) { has_reached(plan, is_reached, cube) }
  } by {
    sculpture.is_grown_into(plan, cube, other => has_reached(plan, is_reached, other))
  }

  is_reached
}

// Whether no mark or tip is lost, and each cube that's newly reached is a tip.
spec fn has_advanced(
  plan: Plan,
  was_reached: [Bool],
  old_tips: [Cube],
  is_reached: [Bool],
  tips: [Cube],
) -> Bool {
  (every tip in old_tips { tips.has(tip) }) and every cube: Cube {
    if has_reached(plan, was_reached, cube) {
      has_reached(plan, is_reached, cube)
    } else {
      not has_reached(plan, is_reached, cube) or tips.has(cube)
    }
  }
}

inline fn spread(tip: Cube, plan: Plan, edit is_reached: [Bool], edit tips: List<Cube>) {
  proved require is_sound(plan, is_reached, tips) and could_stand(plan, tip)
  claim is_sound(plan, is_reached, tips) and has_spread(plan, is_reached, tip)
  claim has_advanced(plan, old is_reached, old tips, is_reached, tips)

  neighbors = tip.neighbors()
  for done, cube in neighbors {
    invariant every other in neighbors[..done] {
      if fits(plan, other) { has_reached(plan, is_reached, other) }
    }

    prove if fits(plan, cube) { could_stand(plan, cube) } by {
      sculpture.stands_on(plan, cube, tip)
    }

    climb_from(cube, plan, edit is_reached, edit tips)
  }
}

// Reaches the cube and those straight above it, which overhang by no more than it does.
inline fn climb_from(start: Cube, plan: Plan, edit is_reached: [Bool], edit tips: List<Cube>) {
  proved require is_sound(plan, is_reached, tips)
    and (not fits(plan, start) or could_stand(plan, start))
  claim is_sound(plan, is_reached, tips)
    and has_advanced(plan, old is_reached, old tips, is_reached, tips)
  claim if fits(plan, start) { has_reached(plan, is_reached, start) }

  var cube = start
  while plan.block.has(cube) and not is_reached[plan.block.index_of(cube)] and plan.allows(cube) {
    is_reached[plan.block.index_of(cube)] = true
    tips.push(cube)

    // That marks no other cube.
    prove every other: Cube {
      if plan.block.has(other) and plan.block.number_of(other) == plan.block.number_of(cube) {
        other == cube
      }
    } by {
      cubes.numbers_differ(plan.block, other, cube)
    }

    cube.z += 1
  }
}
